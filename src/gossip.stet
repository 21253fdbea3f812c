// Chooses what the locals say to each other while a guest watches. They favor the words and roles
// that they've used least, so that a few conversations give the whole language away.
import random
import ./chores { Board }
import ./crowd { Crowd, Local }
import ./language { Language, Role, Sentence, Word }
import ./limbs { Body, Socket }

// How often each role and each word has come up.
pub type Gossip { roles: [Int; 6] = [0; 6], words: [Int; 6] = [0; 6] }

pub fn Gossip.new() -> Gossip { Gossip {} }

// If there's a `move`, the speaker first swaps those two of its own limbs.
pub data Remark {
  speaker: Local,
  listener: Local,
  move: (Socket, Socket)?,
  sockets: List<Socket>,
  meaning: Sentence,
} where speaker != listener

// Whether a speaker with this body can make the remark, and it's the request that it says it is.
pub spec fn Remark.is_possible(self, tongue: Language, body: Body) -> Bool {
  speaking = if @move is some((from, to)) { body.rearranged(from, to) } else { body }
  (@move is none or body.can(:grip))
    and @meaning == tongue.meaning(speaking.bundle(@sockets))
    and @meaning.requested_deed() is not none
}

// A remark is a request of three words, and never one that would take a chore from the visitors.
pub fn Gossip.next(
  edit self,
  edit rng: random.Rng,
  tongue: Language,
  crowd: Crowd,
  board: Board,
) -> Remark {
  claim result.is_possible(tongue, crowd.body(:local(result.speaker)))
  claim not board.wants(result.meaning)

  var remarks = List<Remark>()
  for speaker in Local.all {
    listener =
      rng.choice(Local.all.filter(local => local != speaker)) else panic("there are several locals")
    remarks.append(possible_remarks(tongue, crowd.body(:local(speaker)), speaker, listener))
  }

  remarks.retain(remark => not board.wants(remark.meaning))
  rng.shuffle(edit remarks)
  remark = remarks.min_by(remark => @staleness(remark.meaning))
    else panic("each local has four remarks or more, and only two chores have three words")
  @record(remark.meaning)
  remark
}

// A speaker with a claw may bring any limb to the deed's socket. Otherwise each deed would stay
// with the same thing as the two were passed around, and nobody could tell which socket was which.
fn possible_remarks(tongue: Language, body: Body, speaker: Local, listener: Local) -> List<Remark> {
  claim every remark in result {
    remark.speaker == speaker and remark.is_possible(tongue, body)
  }

  deed = tongue.socket_for(:deed)
  var remarks = List<Remark>()
  for from in Socket.all {
    if from != deed and not body.can(:grip) { continue }
    move = if from == deed { none } else { some((from, deed)) }
    for extra in language.optional_roles {
      sockets = [deed, tongue.socket_for(:thing), tongue.socket_for(extra)]
      meaning = tongue.meaning(body.rearranged(from, deed).bundle(sockets))
      remarks.push(Remark { speaker, listener, move, sockets, meaning })
    }
  }

  remarks
}

fn Gossip.staleness(self, sentence: Sentence) -> (Int, Int) {
  roles = Role.all.sum(role => if sentence.word(role) is none { 0 } else { @roles[Int(role)] })

  // If the deed and the thing are one word, the remark doesn't show which socket is which.
  echo = if sentence.word(:deed) == sentence.word(:thing) { 2 } else { 0 }
  words =
    Role.all.sum(role => if sentence.word(role) is some(word) { @words[Int(word)] } else { 0 })
  (roles, words + echo)
}

fn Gossip.record(edit self, sentence: Sentence) {
  for role in Role.all {
    word = sentence.word(role) else continue
    @roles[Int(role)] += 1
    @words[Int(word)] += 1
  }
}
