fn abilities(limbs: [Kind; 6]) -> List<Ability> {
  Ability.all.filter(ability => Body { limbs }.can(ability))
}

expect abilities([:sail, :whip, :hook, :comb, :eye, :glow]) == [:swim, :grip, :lift, :see, :peer]
expect abilities([:sail, :hook, :hook, :hook, :hook, :eye]) == [:grip, :lift, :see]
expect abilities([:whip; 6]) == [:swim]

test "a bundle has the limbs in the named sockets" {
  body = Body { limbs: [:sail, :whip, :hook, :comb, :eye, :glow] }
  expect body.bundle([:tail, :left]).limbs == [none, :whip, none, none, none, :glow]
}
