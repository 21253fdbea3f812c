const sample = Language {
  sockets: [:tail, :crown, :left, :back, :right, :chest],
  words: [:moon, :fire, :water, :song, :kelp, :stone],
}

test "the kind of limb gives the word, and the socket gives the role" {
  said = sample.meaning(Bundle { limbs: [:whip, none, none, none, :glow, :hook] })
  expect said.words == [:water, :fire, none, :stone, none, none]
  expect said.size() == 3
  expect said.requested_deed() == :water
}

test "a request needs both a deed and a thing" {
  no_thing = Bundle { limbs: [none, :eye, :eye, :eye, :eye, :eye] }
  no_deed = Bundle { limbs: [:eye, :eye, :eye, :eye, :eye, none] }
  expect sample.meaning(each(no_thing, no_deed)).requested_deed() is none
}

test "different seeds give different languages" {
  var seen = List<Language>()
  for seed in 0..50 {
    var rng = random.new(seed)
    seen.push_unique(Language.invent(edit rng))
  }

  expect seen.size == 50
}
