// Speaking to a local, alone or together, and being paid for a chore.
part of village

// What a local does about what it has been told.
pub type Response = small_talk | obeys | unable(Ability)

pub data Conversation {
  listener: Local,
  given: Bundle,
  returned: Bundle,
  meaning: Sentence,
  response: Response,
  chore: Chore? = none,  // the chore that this got done
}

// Whether this conversation is the one that changed `before` into the village as it is now. The
// speaker's body was `speaking` when it spoke.
spec fn Village.took_place(
  self,
  talk: Conversation,
  before: Crowd,
  speaker: Creature,
  speaking: Body,
) -> Bool {
  listener = Creature.local(talk.listener)
  is_whole = every socket: Socket {
    (own, other) = (speaking.at(socket), before.body(listener).at(socket))
    (kept, received) = (@crowd.body(speaker).at(socket), @crowd.body(listener).at(socket))
    if talk.given.at(socket) is none {
      talk.returned.at(socket) is none and kept == own and received == other
    } else {
      talk.given.at(socket) == own
        and talk.returned.at(socket) == other
        and kept == other
        and received == own
    }
  }

  are_the_rest_alone = every other: Creature {
    other == speaker or other == listener or @crowd.body(other) == before.body(other)
  }

  speaker != listener
    and is_whole
    and are_the_rest_alone
    and talk.meaning == @language.meaning(talk.given)
    and talk.response == respond(@crowd.body(listener), talk.meaning)
}

pub fn Village.ask(edit self, name: Name, listener: Local, sockets: [Socket]) -> Conversation {
  claim succeeds == ((old self).worn_by(name) is not none)
  claim if fails { identical(self, old self) } else { @water == old @water + 1 }
  claim if succeeds {
    (old self).worn_by(name) is some(number)
      and crowd.is_exchange(old @crowd, @crowd, :visitor(number), :local(listener), sockets)
  }

  claim if succeeds {
    result.listener == listener
      and result.given == (old self).body(name).bundle(sockets)
      and @took_place(result, old @crowd, @creature(name), (old self).body(name))
  }

  // **A chore pays only when it was asked for and done,** and then an ordinary one always does.
  claim if succeeds {
    (result.chore is not none)
      == (result.response is :obeys and (old @board).would_pay(result.meaning, 1))
  }

  // **Nobody does a great chore alone.**
  claim if succeeds and result.chore is some(chore) { chore.request.size() < 6 }

  // **The same request can't be paid for again,** and the other chores stay as they were.
  claim if succeeds {
    match result.chore {
      some(chore) => {
        chore.request == result.meaning and every request: Sentence {
          @board.wants(request) == (request != result.meaning and (old @board).wants(request))
        }
      }
      none => @board == old @board
    }
  }

  // Pearls only move from the board to a pouch, so a chore can't pay twice.
  claim @pouches.sum() + @board.unpaid() == (old @pouches).sum() + (old @board).unpaid()

  claim every number: BodyNumber {
    earned = if succeeds and @worn_by(name) == number { result.chore?.pearls() else 0 } else { 0 }
    @pearls(number) == (old self).pearls(number) + earned
  }

  number = @worn_by(name) else fail Refusal.no_body
  var talk = @converse(:visitor(number), listener, sockets)
  talk.chore = @pay_for(talk, Cast.solo(number, sockets))

  // Nobody else gave a word, so the whole price is the speaker's.
  prove every other: BodyNumber {
    other == number or @pearls(other) == (old self).pearls(other)
  }

  talk
}

// Waits for one local to speak to another, and returns the speaker too.
pub fn Village.watch(edit self, name: Name) -> (Local, Conversation) {
  claim if fails { identical(self, old self) } else { @water == old @water + 1 }
  claim succeeds == (old self).can(name, :see)

  // **The conversation is the one that took place.** Before it, a speaker with a claw may swap two
  // of its own limbs, and no other limb moves.
  claim if succeeds {
    (speaker, talk) = result
    body = (old @crowd).body(:local(speaker))
    any from: Socket {
      any to: Socket {
        (from == to or body.can(:grip))
          and @took_place(talk, old @crowd, :local(speaker), body.rearranged(from, to))
      }
    }
  }

  // The locals make a request, but never take a chore from the visitors.
  claim if succeeds {
    (_, talk) = result
    talk.response is not :small_talk and talk.chore is none and not @board.wants(talk.meaning)
  }

  @check_can(name, :see)
  remark = @gossip.next(edit @rng, @language, @crowd, @board)
  if remark.move is some((from, to)) { @crowd.rearrange(:local(remark.speaker), from, to) }
  (remark.speaker, @converse(:local(remark.speaker), remark.listener, remark.sockets))
}

fn Village.converse(
  edit self,
  speaker: Creature,
  listener: Local,
  sockets: [Socket],
) -> Conversation {
  require speaker != :local(listener)
  proved require if speaker is :visitor(number) { @place(number) is :worn(_) }

  claim crowd.is_exchange(old @crowd, @crowd, speaker, :local(listener), sockets)
  claim result.listener == listener and result.chore is none
  claim @water == old @water + 1
  claim result.given == (old @crowd).body(speaker).bundle(sockets)
  claim @took_place(result, old @crowd, speaker, (old @crowd).body(speaker))

  given = @crowd.body(speaker).bundle(sockets)
  returned = @crowd.body(:local(listener)).bundle(sockets)
  @crowd.exchange(speaker, :local(listener), sockets)
  @water += 1
  @hear(listener, given, returned)
}

// Whether the cast's conversation is the one that changed `before` into the village as it is now.
spec fn Village.was_spoken(self, before: Village, cast: Cast, talk: Conversation) -> Bool {
  crowd.is_joint_exchange(before.crowd, @crowd, cast, talk.listener)
    and before.crowd.would_swap(cast, talk.listener, talk.given, talk.returned)
    and talk.meaning == @language.meaning(talk.given)
    and talk.response == respond(@crowd.body(:local(talk.listener)), talk.meaning)
    and @water == before.water + 2
}

fn Village.speak_together(edit self, cast: Cast, listener: Local) -> Conversation {
  proved require every socket: Socket {
    if cast.giver(socket) is some(number) { @place(number) is :worn(_) }
  }

  claim result.listener == listener and @was_spoken(old self, cast, result)
  claim @was_paid_for(old self, cast, result)

  (given, returned) = @crowd.exchange_jointly(cast, listener)
  @water += chorus_exchanges
  var talk = @hear(listener, given, returned)
  talk.chore = @pay_for(talk, cast)
  talk
}

// What a local makes of the limbs that it has just been given, however many gave them.
fn Village.hear(edit self, listener: Local, given: Bundle, returned: Bundle) -> Conversation {
  meaning = @language.meaning(given)

  // It goes by the limbs that it has after the exchange, so a speaker can lend it what it needs.
  response = respond(@crowd.body(:local(listener)), meaning)
  if response is not :small_talk { @take_notes(Note { given, meaning }) }
  Conversation { listener, given, returned, meaning, response }
}

fn respond(listener: Body, meaning: Sentence) -> Response {
  claim if meaning.word(:deed) is some(deed) and meaning.word(:thing) is not none {
    needed: Ability = match deed {
      :water | :kelp => :swim
      :song => :grip
      :stone => :lift
      :fire => :see
      :moon => :peer
    }

    result == if listener.can(needed) { Response.obeys } else { :unable(needed) }
  } else {
    result is :small_talk
  }

  deed = meaning.requested_deed() else return :small_talk
  if listener.can(deed.takes) { :obeys } else { :unable(deed.takes) }
}

// **A chore pays once, and a great one only with enough voices. The shares add up to its price.**
spec fn Village.was_paid_for(self, before: Village, cast: Cast, talk: Conversation) -> Bool {
  is_due = talk.response is :obeys and before.board.would_pay(talk.meaning, cast.voices())
  chore =
    talk.chore else return not is_due and @board == before.board and @pouches == before.pouches
  rate = if talk.meaning.size() == 6 { 2 } else { 1 }
  is_due
    and chore.request == talk.meaning
    and (every request: Sentence {
      @board.wants(request) == (request != talk.meaning and before.board.wants(request))
    })
    and (every number: BodyNumber {
      @pearls(number)
        == before.pearls(number) + rate * Socket.all.count(socket => cast.giver(socket) == number)
    })
    and @pouches.sum() == before.pouches.sum() + chore.pearls()
}

// Returns the chore that the cast's request gets done, if any, and pays each of them their share.
fn Village.pay_for(edit self, talk: Conversation, cast: Cast) -> Chore? {
  proved require talk.meaning == @language.meaning(talk.given)
  proved require every socket: Socket {
    (talk.given.at(socket) is none) == (cast.giver(socket) is none)
  }

  claim @was_paid_for(old self, cast, Conversation { ..talk, chore: result })
  claim @pouches.sum() + @board.unpaid() == (old @pouches).sum() + (old @board).unpaid()

  if talk.response is not :obeys { return none }
  chore = try @board.complete(talk.meaning, cast.voices())
  spec before = @pouches
  for at, number in body_numbers {
    invariant every other: BodyNumber {
      @pouches[other - 1]
        == before[other - 1] + if other <= at { chore.share(cast.words(other)) } else { 0 }
    }

    @pouches[number - 1] += chore.share(cast.words(number))
  }

  // Each word is one limb, from one giver, so the shares add up to the price.
  prove talk.meaning.size() == Socket.all.count(socket => cast.giver(socket) is not none) by {
    language.each_limb_is_one_word(@language, talk.given)
  }

  prove @pouches.sum() == before.sum() + chore.share(talk.meaning.size())
  chore
}
