import ./limbs { Ability }

fn dealt(seed: Int) -> Crowd {
  var rng = random.new(seed)
  Crowd.deal(edit rng)
}

test "visitors start able to do everything, and the locals have every kind of limb" (seed: Int) {
  crowd = dealt(seed)
  for number in 1..=6 {
    expect Ability.all.all(ability => crowd.body(:visitor(number)).can(ability))
  }

  for kind in Kind.all {
    expect Local.all.any(local => crowd.body(:local(local)).limbs.has(kind))
  }
}

test "an exchange swaps the named sockets, and a second one undoes it" {
  var start = Crowd { bodies: [Body { limbs: [:eye; 6] }; 11] }
  start.bodies[5] = Body { limbs: [:sail, :whip, :hook, :comb, :glow, :glow] }

  var crowd = copy start
  crowd.exchange(:visitor(1), :local(:ixie), [:right, :crown])
  expect crowd.body(:visitor(1)).limbs == [:eye, :whip, :eye, :comb, :glow, :glow]
  expect crowd.body(:local(:ixie)).limbs == [:sail, :eye, :hook, :eye, :eye, :eye]

  crowd.exchange(:local(:ixie), :visitor(1), [:crown, :right])
  expect crowd == start

  crowd.rearrange(:visitor(1), :crown, :tail)
  expect crowd.body(:visitor(1)).limbs == [:glow, :whip, :hook, :comb, :glow, :sail]
}

test "in a joint exchange, each body swaps only its own sockets" {
  var crowd = Crowd { bodies: [Body { limbs: [:eye; 6] }; 11] }
  crowd.bodies[5] = Body { limbs: [:sail; 6] }
  crowd.bodies[10] = Body { limbs: [:hook; 6] }

  (given, returned) = crowd.exchange_jointly(Cast { givers: [6, 1, none, 6, none, none] }, :ixie)
  expect given.limbs == [:hook, :sail, none, :hook, none, none]
  expect returned.limbs == [:eye, :eye, none, :eye, none, none]
  expect crowd.body(:visitor(1)).limbs == [:sail, :eye, :sail, :sail, :sail, :sail]
  expect crowd.body(:visitor(6)).limbs == [:eye, :hook, :hook, :eye, :hook, :hook]
  expect crowd.body(:local(:ixie)).limbs == [:hook, :sail, :eye, :hook, :eye, :eye]
}
