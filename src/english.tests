const sample = Sentence { words: [:water, :fire, none, :stone, none, none] }

expect translation(sample) == "wash the lamps in the quarry"
expect gloss(sample) == "deed: water, thing: fire, place: stone"

test "no phrase stands for two things" {
  var seen = Set<Text>()
  for word in Word.all {
    for phrase in phrases(word) { expect seen.add(phrase) }
  }
}
