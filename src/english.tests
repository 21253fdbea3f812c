const sample = Sentence { words: [:water, :fire, none, :stone, none, none] }

expect translation(sample) == "wash the lamps in the quarry"
expect gloss(sample) == "deed: water, thing: fire, place: stone"
expect series(["ann", "bob"]) == "ann and bob"
expect series(["ann", "bob", "cat"]) == "ann, bob and cat"

test "each phrase is worded for its role" {
  [deed, thing, tool, place, friend, time] = phrases(each(Word.all))
  expect not deed.contains(" ") and thing.starts_with("the ")
  expect tool.starts_with("with ") and friend.starts_with("for ")
  expect ["at the ", "in the ", "on the "].any(start => place.starts_with(start))
  expect time == "in the rain" or (time.starts_with("at ") and not time.contains("the "))
}

test "no phrase stands for two things" {
  var seen = Set<Text>()
  for word in Word.all {
    for phrase in phrases(word) { expect seen.add(phrase) }
  }
}
