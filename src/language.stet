// A village's language. The kind of a limb is a word, and its socket is that word's role.
import random
import ./limbs { Ability, Bundle, Kind, Socket }

// `takes` is what a local must be able to do when the word is the deed.
pub table Word | takes: Ability {
  water        | :swim
  kelp         | :swim
  fire         | :see
  stone        | :lift
  song         | :grip
  moon         | :peer
}

pub type Role = deed | thing | tool | place | friend | time

pub const optional_roles: [Role; 4] = [:tool, :place, :friend, :time]

// The word, if any, in each role.
pub data Sentence { words: [Word?; 6] }

pub fn Sentence.word(self, role: Role) -> Word? { @words[Int(role)] }

pub fn Sentence.size(self) -> Int { @words.count(word => word is not none) }

// A sentence asks for something if it has a deed and a thing. Anything else is small talk.
pub fn Sentence.requested_deed(self) -> Word? {
  if @word(:thing) is none { none } else { @word(:deed) }
}

pub type Language { sockets: [Socket; 6], words: [Word; 6] }
  // Every socket has a role, and no two kinds of limb are the same word.
  where (every socket in Socket.all { sockets.has(socket) }) and every i in 0..6 {
    every j in 0..i { words[i] != words[j] }
  }

pub fn Language.invent(edit rng: random.Rng) -> Language {
  var sockets = copy Socket.all, words = copy Word.all
  rng.shuffle(edit sockets)
  rng.shuffle(edit words)

  // allow(slow-guard): it runs once for each village, over six items
  Language { sockets, words }
}

pub fn Language.socket_for(self, role: Role) -> Socket { @sockets[Int(role)] }

pub fn Language.word_for(self, kind: Kind) -> Word { @words[Int(kind)] }

// What it means to hand over these limbs. It can't depend on who speaks, to whom, or when.
pub fn Language.meaning(self, given: Bundle) -> Sentence {
  claim every role: Role {
    match given.at(@socket_for(role)) {
      some(kind) => result.word(role) == @word_for(kind)
      none => result.word(role) is none
    }
  }

  var sentence = Sentence { words: [none; 6] }
  for role in Role.all {
    if given.at(@socket_for(role)) is some(kind) { sentence.words[Int(role)] = @word_for(kind) }
  }

  sentence
}

// Every limb that's handed over matters, so a sentence can be said in only one way.
pub proof fn no_two_bundles_mean_the_same(language: Language, one: Bundle, other: Bundle) {
  require language.meaning(one) == language.meaning(other)

  claim one == other
}

pub proof fn each_limb_is_one_word(language: Language, given: Bundle) {
  claim language.meaning(given).size() == Socket.all.count(socket => given.at(socket) is not none)
}
