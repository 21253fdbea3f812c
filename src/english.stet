// Puts the locals' sentences into English.
import ./language { Role, Sentence, Word }

// A word's phrase for each role, in the order of Role.
fn phrases(word: Word) -> [Str; 6] {
  match word {
    :water => ["wash", "the jars", "with brine", "at the spring", "for the divers", "in the rain"]
    :kelp => ["wrap", "the nets", "with twine", "in the shallows", "for the weavers", "at harvest"]
    :fire => ["toast", "the lamps", "with embers", "at the vent", "for the cooks", "at noon"]
    :stone => ["bury", "the statues", "with gravel", "in the quarry", "for the masons", "at dusk"]
    :song => ["tune", "the bells", "with a flute", "in the choir", "for the singers", "at evensong"]
    :moon => ["count", "the eggs", "with a mirror", "on the tower", "for the owls", "at midnight"]
  }
}

// As in "wash the lamps in the quarry".
pub fn translation(sentence: Sentence) -> Text {
  Role.all.filter_map(role => phrases(try sentence.word(role))[Int(role)]).join(" ")
}

// The same sentence word for word, as in "deed: water, thing: fire, place: stone".
pub fn gloss(sentence: Sentence) -> Text {
  Role.all.filter_map(role => "{role.name}: {(try sentence.word(role)).name}").join(", ")
}

// As in "ann, bob and cat".
pub fn series(items: [Text]) -> Text {
  if items.size < 2 { return items.join("") }
  "{items[..items.size - 1].join(", ")} and {items[items.size - 1]}"
}
