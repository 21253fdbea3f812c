// One village and the rules of a visit. Nothing here waits, or words anything for a player.
//
// The claims spell out the rules' numbers, where the code names a constant. That's on purpose: if a
// constant is changed by mistake, its claims fail.
import random
import sha256
import ./chores { Board, Chore }
import ./crowd { BodyNumber, Cast, Creature, Crowd, Local, body_numbers }
import ./gossip { Gossip }
import ./language { Language, Sentence }
import ./limbs { Ability, Body, Bundle, Kind, Socket }
import ./names { Name }
import ./offers { Chorus, Offer, OpenOffers, Parts, Terms, Trade, Voice }
import ./refusal { Refusal }
import ./tide { Fate, GreatCount, Report, chorus_exchanges, high_water }

const max_guests = 12
const max_notes = 30

// A request that a guest has seen, and what it turned out to mean.
pub data Note { given: Bundle, meaning: Sentence }

pub data Guest { name: Name, notes: List<Note> = [] }

// What a local does about what it has been told.
pub type Response = small_talk | obeys | unable(Ability)

pub data Conversation {
  listener: Local,
  given: Bundle,
  returned: Bundle,
  meaning: Sentence,
  response: Response,
  chore: Chore? = none,  // the chore that this got done
}

// What came of accepting an offer.
pub type Outcome =
  | traded(from: Name, trade: Trade)
  | pending(Offer)  // It's a chorus, and other voices have yet to accept.
  | spoken(Chorus, Conversation)

// Where one of the visitors' bodies is.
pub type Place =
  | beach
  | worn(Name)
  | abandoned   // Its wearer disconnected, and anyone may carry on in it.
  | home(Name)  // It has swum to the boat, and stays there until the tide turns.

const all_on_the_beach: [Place; 6] = [:beach, :beach, :beach, :beach, :beach, :beach]

pub type Village {
  pub readonly name: Name,
  pub readonly language: Language,
  pub readonly crowd: Crowd,
  pub readonly board: Board,
  rng: random.Rng,
  great_rng: random.Rng,  // Great chores have their own, so posting them changes nothing else.
  gossip: Gossip = Gossip(),
  pub readonly guests: List<Guest> = [],
  pub readonly water: Int = 0,
  offers: OpenOffers = OpenOffers(),
  tides_ended: Int = 0,
  best_haul: Int = 0,
  great_chores: GreatCount = 1,  // how many are posted in a tide that has any
  places: [Place; 6] = all_on_the_beach,
  pouches: [Int; 6] = [0; 6],  // the pearls that each of the visitors' bodies carries
}
  // **No limb is ever created or lost.**
  claim every method {
    every kind: Kind { @crowd.census(kind) == (old @crowd).census(kind) }
  }

  // **An exchange always means the same,** since a village never changes its language.
  claim every method { @language == old @language }

  // **Nobody is home without the fins to swim.**
  claim every number: BodyNumber {
    if @places[number - 1] is :home(_) { @crowd.body(:visitor(number)).can(:swim) }
  }

  // **A visitor's limbs only move in these three ways,** and each says whose.
  claim every pub method except [rearrange, ask, accept] {
    every number: BodyNumber {
      @crowd.body(:visitor(number)) == (old @crowd).body(:visitor(number))
    }
  }

  // A local's limbs only move when it's in a conversation.
  claim every pub method except [ask, watch, accept] {
    every local: Local {
      @crowd.body(:local(local)) == (old @crowd).body(:local(local))
    }
  }

  // **No two guests have one name,** since a name is what gives a guest their body and offers.
  claim every i in 0..@guests.size {
    every j in 0..i { @guests[i].name != @guests[j].name }
  }

  // Nobody wears two bodies.
  claim every one: BodyNumber {
    every other: BodyNumber {
      if @places[one - 1] is :worn(_) and @places[one - 1] == @places[other - 1] { one == other }
    }
  }

  // **A body only changes hands in these four ways,** and none takes it from another guest.
  claim every method except [wear, depart, swim_home, turn_tide_if_due] { @places == old @places }

  // **Only a request earns pearls,** from one speaker or a chorus. The tide clears them.
  claim every method except [ask, accept, join_in, speak_together, pay_for, turn_tide_if_due] {
    @pouches == old @pouches
  }

  // **Only a request gets a chore done.** Taking a body may add some, and the tide posts new ones.
  claim every method except [
    wear,
    ask,
    accept,
    join_in,
    speak_together,
    pay_for,
    turn_tide_if_due,
  ] { @board == old @board }

  // **A great chore takes everyone who is ashore,** and that number only falls with the tide.
  claim @board.voices >= @places.count(place => place is :worn(_))
  claim every method except [wear, turn_tide_if_due] { @board.voices == old @board.voices }
  claim every method except [turn_tide_if_due] { @great_chores == old @great_chores }

  // Only an exchange raises the water.
  claim every pub method except [ask, watch, accept, turn_tide_if_due] { @water == old @water }

  // **A guest who can't see learns nothing for their notes.**
  claim every method except [arrive, depart] {
    @guests.size == (old @guests).size and every i in 0..@guests.size {
      @guests[i] == (old @guests)[i] or @can((old @guests)[i].name, :see)
    }
  }

  // The best haul never falls, and only the end of a tide raises it.
  claim every method { @best_haul >= old @best_haul }
  claim every method except [turn_tide_if_due] { @best_haul == old @best_haul }

  // Nobody makes or accepts an offer in another guest's name.
  claim every method except [offer, propose, renew, accept, join_in] {
    every offer in @offers.list { (old @offers.list).has(offer) }
  }

  // **An offer stands until one of these ends it,** and each says which offers it ends.
  claim every pub method except [
    offer,
    propose,
    renew,
    withdraw,
    decline,
    accept,
    depart,
    swim_home,
    turn_tide_if_due,
  ] { @offers == old @offers }

  // **No offer's number is used again,** even in a later tide.
  claim every method { @offers.follows(old @offers) }

  // An offer ends when any party leaves their body, so it can't bind the next of that name.
  claim every offer in @offers.list { are_parties_worn(@places, offer.from, offer.terms) }

spec fn is_worn(places: [Place; 6], name: Name) -> Bool {
  any number: BodyNumber { places[number - 1] == :worn(name) }
}

spec fn are_parties_worn(places: [Place; 6], from: Name, terms: Terms) -> Bool {
  is_worn(places, from) and match terms {
    :trade(trade) => is_worn(places, trade.to)
    :chorus(chorus) => every socket: Socket {
      if chorus.giver(socket) is some(voice) { is_worn(places, voice.name) }
    }
  }
}

// The same seed and name always found the same village.
pub fn Village.new(seed: Int, name: Name) -> Village {
  claim result.water == 0 and result.best_haul == 0 and result.offers.list.is_empty()
  claim result.great_chores == 1 and result.board.voices == 0
  claim every number: BodyNumber {
    result.place(number) is :beach and result.pearls(number) == 0
  }

  digest = sha256.sha256("{seed} {name}")
  var rng = random.new(digest.load_le64(0))
  Village {
    name,
    language: Language.invent(edit rng),
    crowd: Crowd.deal(edit rng),
    board: Board.post(edit rng),
    rng,
    great_rng: random.new(digest.load_le64(8)),
  }
}

// ## Guests

pub fn Village.arrive(edit self, name: Name) {
  claim if fails { identical(self, old self) }
  claim if succeeds { @guests == old @guests + [Guest { name, notes: [] }] }

  is_taken = Local.from_name(name) is not none or @guests.any(guest => guest.name == name)
  if is_taken { fail Refusal.name_taken }
  if @guests.size >= max_guests { fail Refusal.village_full }
  @guests.push(Guest { name })
}

pub fn Village.depart(edit self, name: Name) {
  claim every guest in @guests { guest.name != name and (old @guests).has(guest) }
  claim every guest in old @guests { guest.name == name or @guests.has(guest) }
  claim every number: BodyNumber {
    was = (old self).place(number)
    if was == :worn(name) { @place(number) is :abandoned } else { @place(number) == was }
  }

  claim every offer in old @offers.list { offer.involves(name) or @offers.list.has(offer) }

  @offers.drop_involving(name)
  if @worn_by(name) is some(number) { @places[number - 1] = :abandoned }
  @guests.retain(guest => guest.name != name)
}

// ## Bodies

pub fn Village.place(self, number: BodyNumber) -> read Place { @places[number - 1] }

pub fn Village.worn_by(self, name: Name) -> BodyNumber? {
  claim every number: BodyNumber { (result == number) == (@places[number - 1] == :worn(name)) }

  1 + try @places.find_where(place => place is :worn(wearer) and wearer == name)
}

pub fn Village.wear(edit self, name: Name, number: BodyNumber) {
  claim succeeds
    == ((old self).worn_by(name) is none and (old self).place(number) is :beach | :abandoned)
  claim if fails { identical(self, old self) } else { @place(number) == :worn(name) }
  claim every other: BodyNumber { other == number or @place(other) == (old self).place(other) }
  claim if succeeds {
    @board.is_after_wearers(old @board, @places.count(place => place is :worn(_)), @great_chores)
  }

  if @worn_by(name) is not none { fail Refusal.has_body }
  if @place(number) is not (:beach | :abandoned) { fail Refusal.body_taken }
  @places[number - 1] = :worn(name)
  @board.note_wearers(edit @great_rng, @places.count(place => place is :worn(_)), @great_chores)
}

pub fn Village.creature(self, name: Name) -> Creature {
  claim if @worn_by(name) is some(number) { succeeds and result == :visitor(number) } else { fails }

  :visitor(@worn_by(name) else fail Refusal.no_body)
}

pub fn Village.body(self, name: Name) -> Body { @crowd.body(@creature(name)) }

pub fn Village.pearls(self, number: BodyNumber) -> Int { @pouches[number - 1] }

// A guest with no body can do nothing.
pub fn Village.can(self, name: Name, ability: Ability) -> Bool {
  claim result == any number: BodyNumber {
    @places[number - 1] == :worn(name) and @crowd.body(:visitor(number)).can(ability)
  }

  @worn_by(name) is some(number) and @crowd.body(:visitor(number)).can(ability)
}

pub fn Village.check_can(self, name: Name, ability: Ability) {
  if not @body(name).can(ability) { fail Refusal.unable(ability) }
}

pub fn Village.rearrange(edit self, name: Name, from: Socket, to: Socket) {
  claim succeeds == (old self).can(name, :grip)
  claim if fails { identical(self, old self) }
  claim if succeeds { @body(name) == (old self).body(name).rearranged(from, to) }
  claim every number: BodyNumber {
    @worn_by(name) == number or @crowd.body(:visitor(number)) == (old @crowd).body(:visitor(number))
  }

  @check_can(name, :grip)
  @crowd.rearrange(@creature(name), from, to)
}

// ## Talking to the locals

// Whether this conversation is the one that changed `before` into the village as it is now. The
// speaker's body was `speaking` when it spoke.
spec fn Village.took_place(
  self,
  talk: Conversation,
  before: Crowd,
  speaker: Creature,
  speaking: Body,
) -> Bool {
  listener = Creature.local(talk.listener)
  is_whole = every socket: Socket {
    (own, other) = (speaking.at(socket), before.body(listener).at(socket))
    (kept, received) = (@crowd.body(speaker).at(socket), @crowd.body(listener).at(socket))
    if talk.given.at(socket) is none {
      talk.returned.at(socket) is none and kept == own and received == other
    } else {
      talk.given.at(socket) == own
        and talk.returned.at(socket) == other
        and kept == other
        and received == own
    }
  }

  are_the_rest_alone = every other: Creature {
    other == speaker or other == listener or @crowd.body(other) == before.body(other)
  }

  speaker != listener
    and is_whole
    and are_the_rest_alone
    and talk.meaning == @language.meaning(talk.given)
    and talk.response == respond(@crowd.body(listener), talk.meaning)
}

pub fn Village.ask(edit self, name: Name, listener: Local, sockets: [Socket]) -> Conversation {
  claim succeeds == ((old self).worn_by(name) is not none)
  claim if fails { identical(self, old self) } else { @water == old @water + 1 }
  claim if succeeds {
    (old self).worn_by(name) is some(number)
      and crowd.is_exchange(old @crowd, @crowd, :visitor(number), :local(listener), sockets)
  }

  claim if succeeds {
    result.listener == listener
      and result.given == (old self).body(name).bundle(sockets)
      and @took_place(result, old @crowd, @creature(name), (old self).body(name))
  }

  // **A chore pays only when it was asked for and done,** and then an ordinary one always does.
  claim if succeeds {
    (result.chore is not none)
      == (result.response is :obeys and (old @board).would_pay(result.meaning, 1))
  }

  // **Nobody does a great chore alone.**
  claim if succeeds and result.chore is some(chore) { chore.request.size() < 6 }

  // **The same request can't be paid for again,** and the other chores stay as they were.
  claim if succeeds {
    match result.chore {
      some(chore) => {
        chore.request == result.meaning and every request: Sentence {
          @board.wants(request) == (request != result.meaning and (old @board).wants(request))
        }
      }
      none => @board == old @board
    }
  }

  // Pearls only move from the board to a pouch, so a chore can't pay twice.
  claim @pouches.sum() + @board.unpaid() == (old @pouches).sum() + (old @board).unpaid()

  claim every number: BodyNumber {
    earned = if succeeds and @worn_by(name) == number { result.chore?.pearls() else 0 } else { 0 }
    @pearls(number) == (old self).pearls(number) + earned
  }

  number = @worn_by(name) else fail Refusal.no_body
  var talk = @converse(:visitor(number), listener, sockets)
  talk.chore = @pay_for(talk, Cast.solo(number, sockets))

  // Nobody else gave a word, so the whole price is the speaker's.
  prove every other: BodyNumber {
    other == number or @pearls(other) == (old self).pearls(other)
  }

  prove @pearls(number) == (old self).pearls(number) + (talk.chore?.pearls() else 0) by {
    cases number
  }

  talk
}

// Waits for one local to speak to another, and returns the speaker too.
pub fn Village.watch(edit self, name: Name) -> (Local, Conversation) {
  claim if fails { identical(self, old self) } else { @water == old @water + 1 }
  claim succeeds == (old self).can(name, :see)

  // **The conversation is the one that took place.** Before it, a speaker with a claw may swap two
  // of its own limbs, and no other limb moves.
  claim if succeeds {
    (speaker, talk) = result
    body = (old @crowd).body(:local(speaker))
    any from: Socket {
      any to: Socket {
        (from == to or body.can(:grip))
          and @took_place(talk, old @crowd, :local(speaker), body.rearranged(from, to))
      }
    }
  }

  // The locals make a request, but never take a chore from the visitors.
  claim if succeeds {
    (_, talk) = result
    talk.response is not :small_talk and talk.chore is none and not @board.wants(talk.meaning)
  }

  @check_can(name, :see)
  remark = @gossip.next(edit @rng, @language, @crowd, @board)
  if remark.move is some((from, to)) { @crowd.rearrange(:local(remark.speaker), from, to) }
  (remark.speaker, @converse(:local(remark.speaker), remark.listener, remark.sockets))
}

fn Village.converse(
  edit self,
  speaker: Creature,
  listener: Local,
  sockets: [Socket],
) -> Conversation {
  require speaker != :local(listener)
  proved require if speaker is :visitor(number) { @place(number) is :worn(_) }

  claim crowd.is_exchange(old @crowd, @crowd, speaker, :local(listener), sockets)
  claim result.listener == listener and result.chore is none
  claim @water == old @water + 1
  claim result.given == (old @crowd).body(speaker).bundle(sockets)
  claim @took_place(result, old @crowd, speaker, (old @crowd).body(speaker))

  given = @crowd.body(speaker).bundle(sockets)
  returned = @crowd.body(:local(listener)).bundle(sockets)
  @crowd.exchange(speaker, :local(listener), sockets)
  @water += 1
  @hear(listener, given, returned)
}

// What a local makes of the limbs that it has just been given, however many gave them.
fn Village.hear(edit self, listener: Local, given: Bundle, returned: Bundle) -> Conversation {
  meaning = @language.meaning(given)

  // It goes by the limbs that it has after the exchange, so a speaker can lend it what it needs.
  response = respond(@crowd.body(:local(listener)), meaning)
  if response is not :small_talk { @take_notes(Note { given, meaning }) }
  Conversation { listener, given, returned, meaning, response }
}

fn respond(listener: Body, meaning: Sentence) -> Response {
  claim if meaning.word(:deed) is some(deed) and meaning.word(:thing) is not none {
    needed: Ability = match deed {
      :water | :kelp => :swim
      :song => :grip
      :stone => :lift
      :fire => :see
      :moon => :peer
    }

    result == if listener.can(needed) { Response.obeys } else { :unable(needed) }
  } else {
    result is :small_talk
  }

  deed = meaning.requested_deed() else return :small_talk
  if listener.can(deed.takes) { :obeys } else { :unable(deed.takes) }
}

// Makes this the newest note of each guest who can see.
fn Village.take_notes(edit self, note: Note) {
  for index in 0..@guests.size {
    if not @can(@guests[index].name, :see) { continue }
    edit notes = @guests[index].notes
    notes.retain(earlier => earlier != note)
    notes.push(note)
    if notes.size > max_notes { _ = notes.remove(0) }
  }
}

pub fn Village.notes(self, name: Name) -> [Note] {
  guest = @guests.first_where(guest => guest.name == name) else panic("only a guest has notes")
  guest.notes
}

// ## Offers and choruses

pub fn Village.offer(edit self, from: Name, to: Name, sockets: [Socket]) -> Offer {
  claim succeeds == (from != to and @worn_by(from) is not none and @worn_by(to) is not none)
  claim if fails { identical(self, old self) } else { @offers.has_gained(old @offers, result) }
  claim if succeeds {
    result.from == from
      and result.terms == :trade(Trade { to, sockets, from_body: @body(from), to_body: @body(to) })
      and result.earlier_numbers.is_empty()
  }

  from_body = @body(from)
  if to == from or @worn_by(to) is none { fail Refusal.no_such_visitor }
  @offers.make(from, :trade(Trade { to, sockets, from_body, to_body: @body(to) }))
}

// Makes a chorus the guest's offer. Proposing it is how that guest agrees to it.
pub fn Village.propose(edit self, from: Name, listener: Local, parts: Parts) -> Offer {
  // The 14 pins the constants: a chorus needs 2 of the tide's 16 exchanges.
  claim succeeds
    == (@water <= 14
      and (any socket: Socket { parts.giver(socket) == from })
      and (any socket: Socket { parts.giver(socket) is some(name) and name != from })
      and every socket: Socket {
        if parts.giver(socket) is some(name) { @worn_by(name) is not none }
      })

  claim if fails { identical(self, old self) } else { @offers.has_gained(old @offers, result) }

  // **Nobody but its proposer has agreed to a new chorus.**
  claim if succeeds {
    result.from == from
      and result.earlier_numbers.is_empty()
      and result.terms is :chorus(chorus)
      and chorus.agreed == [from]
      and chorus.listener == listener
      and @is_as_proposed(chorus)
      and every socket: Socket { chorus.giver(socket)?.name == parts.giver(socket) }
  }

  if @worn_by(from) is none { fail Refusal.no_body }
  if not parts.givers.has(from) { fail Refusal.not_a_voice }
  if parts.givers.all(giver => giver is none or giver == from) { fail Refusal.too_few_voices }

  var givers: [Voice?; 6] = [none, none, none, none, none, none]
  for socket in Socket.all {
    name = parts.giver(socket) else continue
    if @worn_by(name) is none { fail Refusal.absent_voice(name) }
    givers[Int(socket)] = Voice { name, body: @body(name) }
  }

  @check_time_for_chorus()
  listener_body = @crowd.body(:local(listener))
  @offers.make(from, :chorus(Chorus { listener, listener_body, givers, agreed: [from] }))
}

fn Village.check_time_for_chorus(self) {
  if @water > high_water - chorus_exchanges { fail Refusal.too_late_for_chorus }
}

// Makes the guest's offer again, with the limbs as they are now. It gets a new number, so an accept
// that was typed for the old terms can't agree to these.
pub fn Village.renew(edit self, name: Name) -> Offer {
  // The 100 pins `max_renewals`, and the 14 is as in `propose`.
  claim succeeds == any offer in old @offers.list {
    offer.from == name
      and (offer.terms is :trade(_) or old @water <= 14)
      and offer.earlier_numbers.size < 100
  }

  claim if fails { identical(self, old self) } else { @offers.has_gained(old @offers, result) }

  // **Renewing moves no limb, and uses no exchange.**
  claim identical(self, Village { ..old self, offers: @offers })

  // **No accept that was meant for an earlier offer can agree to this one.**
  claim if succeeds {
    result.from == name and every offer in old @offers.list { offer.number != result.number }
  }

  // **A decline that was meant for it still is,** however often it's renewed.
  claim every offer in old @offers.list {
    if succeeds and offer.from == name {
      result.earlier_numbers.size == offer.earlier_numbers.size + 1 and every number: Int {
        result.has_had(number) == (offer.has_had(number) or number == result.number)
      }
    }
  }

  // **It isn't stale,** since it has the very bodies that `accept` will compare it with.
  claim every offer in old @offers.list {
    if succeeds and offer.from == name {
      match offer.terms {
        :trade(trade) => result.terms
          == :trade(Trade { ..trade, from_body: @body(name), to_body: @body(trade.to) })
        :chorus(before) => result.terms is :chorus(chorus)
          and @is_as_proposed(chorus)
          and chorus.is_renewal(before, name)
      }
    }
  }

  terms: Terms = match @offers.to_renew(name).terms {
    :trade(trade) => :trade(Trade { ..trade, from_body: @body(name), to_body: @body(trade.to) })
    :chorus(chorus) => {
      @check_time_for_chorus()
      :chorus(@renewed(chorus, name))
    }
  }

  @offers.renew(name, terms)
}

// Renewing a chorus is how its proposer agrees to the new terms.
fn Village.renewed(self, earlier: Chorus, proposer: Name) -> Chorus {
  proved require are_parties_worn(@places, proposer, :chorus(earlier))

  claim succeeds and @is_as_proposed(result) and result.is_renewal(earlier, proposer)

  var chorus = copy earlier
  chorus.listener_body = @crowd.body(:local(earlier.listener))
  for socket in Socket.all {
    voice = earlier.giver(socket) else continue
    chorus.givers[Int(socket)] = Voice { name: voice.name, body: @body(voice.name) }
  }

  spec terms = chorus
  chorus.agreed = earlier.agreed.filter(name => name == proposer or earlier.covers(chorus, name))

  // What a chorus would cost doesn't depend on who has agreed to it.
  prove every voice: Voice { chorus.body_after(voice) == terms.body_after(voice) }
  prove every name: Name {
    every ability: Ability {
      chorus.would_cost(name, ability) == terms.would_cost(name, ability)
    }
  }

  chorus
}

pub fn Village.withdraw(edit self, name: Name) -> Offer {
  // **A guest can always take an offer back,** and nobody else's goes with it.
  claim succeeds == any offer in old @offers.list { offer.from == name }
  claim if fails {
    identical(self, old self)
  } else {
    (old @offers.list).has(result) and result.from == name
  }

  claim every offer in @offers.list { offer.from != name }
  claim every offer in old @offers.list { offer.from == name or @offers.list.has(offer) }

  // **Nobody is told that they have no offer while one binds them.**
  claim if fails Refusal.no_such_offer {
    every offer in @offers.list { not offer.involves(name) }
  }

  @offers.withdraw(name)
}

// If the offer is the guest's own, this withdraws it.
pub fn Village.decline(edit self, name: Name, number: Int) -> Offer {
  // **A guest can always end an offer that they're party to,** and no other goes with it.
  claim succeeds == any offer in old @offers.list { offer.has_had(number) and offer.involves(name) }
  claim if fails { identical(self, old self) }
  claim if succeeds {
    (old @offers.list).has(result) and result.has_had(number) and every offer in @offers.list {
      every had: Int { not (result.has_had(had) and offer.has_had(had)) }
    }
  }

  claim every offer in old @offers.list { offer.has_had(number) or @offers.list.has(offer) }

  // **No party is still bound by an offer that they've declined,** whatever they were told.
  claim every offer in @offers.list { not (offer.has_had(number) and offer.involves(name)) }

  @offers.decline(name, number)
}

// The open offers that this guest made, or that were put to them.
pub fn Village.offers_of(self, name: Name) -> List<Offer> { @offers.involving(name) }

// Whether this is the chorus that's on offer under this number, with just one more guest's consent.
spec fn Village.is_joined(self, number: Int, name: Name, chorus: Chorus) -> Bool {
  any offer in @offers.list {
    offer.number == number
      and offer.terms is :chorus(before)
      and chorus.listener == before.listener
      and chorus.listener_body == before.listener_body
      and chorus.givers == before.givers
      and chorus.agreed == before.agreed + [name]
  }
}

// Whether the cast's conversation is the one that changed `before` into the village as it is now.
spec fn Village.was_spoken(self, before: Village, cast: Cast, talk: Conversation) -> Bool {
  crowd.is_joint_exchange(before.crowd, @crowd, cast, talk.listener)
    and before.crowd.would_swap(cast, talk.listener, talk.given, talk.returned)
    and talk.meaning == @language.meaning(talk.given)
    and talk.response == respond(@crowd.body(:local(talk.listener)), talk.meaning)
    and @water == before.water + 2
}

// **A chore pays once, and a great one only with enough voices. The shares add up to its price.**
spec fn Village.was_paid_for(self, before: Village, cast: Cast, talk: Conversation) -> Bool {
  is_due = talk.response is :obeys and before.board.would_pay(talk.meaning, cast.voices())
  chore =
    talk.chore else return not is_due and @board == before.board and @pouches == before.pouches
  rate = if talk.meaning.size() == 6 { 2 } else { 1 }
  is_due
    and chore.request == talk.meaning
    and (every request: Sentence {
      @board.wants(request) == (request != talk.meaning and before.board.wants(request))
    })
    and (every number: BodyNumber {
      @pearls(number)
        == before.pearls(number) + rate * Socket.all.count(socket => cast.giver(socket) == number)
    })
    and @pouches.sum() == before.pouches.sum() + chore.pearls()
}

pub fn Village.accept(edit self, name: Name, number: Int) -> Outcome {
  claim if fails { identical(self, old self) }
  claim every offer in old @offers.list { offer.number == number or @offers.list.has(offer) }

  // A fair trade always goes through.
  claim if any offer in old @offers.list {
    offer.number == number
      and offer.terms is :trade(trade)
      and trade.to == name
      and (old self).body(offer.from) == trade.from_body
      and (old self).body(name) == trade.to_body
  } {
    succeeds and result is :traded(_, _)
  }

  // An exchange goes through only once.
  claim if succeeds and result is not :pending(_) {
    every offer in @offers.list { offer.number != number and (old @offers.list).has(offer) }
  }

  // **Both agreed to this very trade,** with the limbs that they still had.
  claim if succeeds and result is :traded(from, trade) {
    (any offer in old @offers.list {
      offer.number == number and offer.from == from and offer.terms == :trade(trade)
    })
      and trade.to == name
      and (old self).body(from) == trade.from_body
      and (old self).body(name) == trade.to_body
      and crowd.is_exchange(old @crowd, @crowd, @creature(from), @creature(name), trade.sockets)
      and @water == old @water + 1
      and @pouches == old @pouches
      and @board == old @board
  }

  // A voice can accept a chorus once, while there's time and its limbs are as they were. The 14 is
  // as in `propose`.
  claim every offer in old @offers.list {
    if offer.number == number and offer.terms is :chorus(chorus) {
      succeeds
        == (offer.is_put_to(name)
          and not chorus.agreed.has(name)
          and old @water <= 14
          and (old self).is_as_proposed(chorus))
    }
  }

  // **A chorus moves no limb until every voice has agreed to it.** An accept is only its guest's.
  claim if succeeds and result is :pending(offer) {
    offer.terms is :chorus(chorus)
      and (old self).is_joined(number, name, chorus)
      and not chorus.is_agreed()
      and offer.number == number
      and @offers.list.has(offer)
      and (every other in @offers.list { other == offer or (old @offers.list).has(other) })
      and (any before in old @offers.list { offer == Offer { ..before, terms: offer.terms } })
      and identical(self, Village { ..old self, offers: @offers })
  }

  // **Then it moves them all.**
  claim if succeeds and result is :spoken(chorus, talk) {
    (old self).is_joined(number, name, chorus)
      and chorus.is_agreed()
      and talk.listener == chorus.listener
      and @was_spoken(old self, (old self).cast(chorus), talk)
      and @was_paid_for(old self, (old self).cast(chorus), talk)
  }

  offer = copy @offers.to_accept(name, number)
  match offer.terms {
    :chorus(chorus) => @join_in(number, name, chorus)
    :trade(trade) => {
      if @body(offer.from) != trade.from_body or @body(name) != trade.to_body {
        fail Refusal.stale_offer
      }

      @offers.close(number)
      @crowd.exchange(@creature(offer.from), @creature(name), trade.sockets)
      @water += 1
      :traded(offer.from, trade)
    }
  }
}

// Has a voice agree to the chorus that has this number. The last to agree sets it off.
fn Village.join_in(edit self, number: Int, name: Name, take chorus: Chorus) -> Outcome {
  proved require any offer in @offers.list {
    offer.number == number and offer.terms == :chorus(chorus)
  }

  if chorus.agreed.has(name) { fail Refusal.already_accepted }
  @check_time_for_chorus()
  if not @is_as_proposed(chorus) { fail Refusal.stale_offer }

  chorus.agreed.push(name)
  if not chorus.is_agreed() { return :pending(@offers.record_accept(number, chorus)) }

  @offers.close(number)
  talk = @speak_together(@cast(chorus), chorus.listener)
  :spoken(chorus, talk)
}

fn Village.is_as_proposed(self, chorus: Chorus) -> Bool {
  claim result
    == (@crowd.body(:local(chorus.listener)) == chorus.listener_body and every socket: Socket {
      if chorus.giver(socket) is some(voice) {
        @worn_by(voice.name) is some(number) and @crowd.body(:visitor(number)) == voice.body
      }
    })

  @crowd.body(:local(chorus.listener)) == chorus.listener_body and chorus.givers.all(giver => {
    voice = giver else return true
    @worn_by(voice.name) is some(number) and @crowd.body(:visitor(number)) == voice.body
  })
}

// The bodies that a chorus's voices are wearing.
fn Village.cast(self, chorus: Chorus) -> Cast {
  claim every socket: Socket {
    result.giver(socket)
      == if chorus.giver(socket) is some(voice) { @worn_by(voice.name) } else { none }
  }

  var cast = Cast { givers: [none; 6] }
  for socket in Socket.all {
    if chorus.giver(socket) is some(voice) { cast.givers[Int(socket)] = @worn_by(voice.name) }
  }

  cast
}

fn Village.speak_together(edit self, cast: Cast, listener: Local) -> Conversation {
  proved require every socket: Socket {
    if cast.giver(socket) is some(number) { @place(number) is :worn(_) }
  }

  claim result.listener == listener and @was_spoken(old self, cast, result)
  claim @was_paid_for(old self, cast, result)

  (given, returned) = @crowd.exchange_jointly(cast, listener)
  @water += chorus_exchanges
  var talk = @hear(listener, given, returned)
  talk.chore = @pay_for(talk, cast)
  talk
}

// Returns the chore that the cast's request gets done, if any, and pays each of them their share.
fn Village.pay_for(edit self, talk: Conversation, cast: Cast) -> Chore? {
  proved require talk.meaning == @language.meaning(talk.given)
  proved require every socket: Socket {
    (talk.given.at(socket) is none) == (cast.giver(socket) is none)
  }

  claim @was_paid_for(old self, cast, Conversation { ..talk, chore: result })
  claim @pouches.sum() + @board.unpaid() == (old @pouches).sum() + (old @board).unpaid()

  if talk.response is not :obeys { return none }
  chore = try @board.complete(talk.meaning, cast.voices())
  spec before = @pouches
  for at, number in body_numbers {
    invariant every other: BodyNumber {
      @pouches[other - 1]
        == before[other - 1] + if other <= at { chore.share(cast.words(other)) } else { 0 }
    }

    @pouches[number - 1] += chore.share(cast.words(number))
  }

  // Each word is one limb, from one giver, so the shares add up to the price.
  prove talk.meaning.size() == Socket.all.count(socket => cast.giver(socket) is not none) by {
    language.each_limb_is_one_word(@language, talk.given)
  }

  prove @pouches.sum() == before.sum() + chore.share(talk.meaning.size())
  chore
}

// ## Going home

// Returns the pearls that the guest took along.
pub fn Village.swim_home(edit self, name: Name) -> Int {
  claim succeeds == (old self).can(name, :swim)
  claim if fails { identical(self, old self) }
  claim every offer in old @offers.list { offer.involves(name) or @offers.list.has(offer) }
  claim if succeeds {
    every number: BodyNumber {
      was = (old self).place(number)
      if was == :worn(name) {
        @place(number) == :home(name) and result == @pearls(number)
      } else {
        @place(number) == was
      }
    }
  }

  @check_can(name, :swim)
  number = @worn_by(name) else fail Refusal.no_body
  @offers.drop_involving(name)
  @places[number - 1] = :home(name)
  @pearls(number)
}

// Whether a body would get home if the tide turned now.
spec fn Village.gets_home(self, number: BodyNumber) -> Bool {
  @place(number) is (:worn(_) | :home(_)) and @crowd.body(:visitor(number)).can(:swim)
}

spec fn Village.pearls_saved(self, number: BodyNumber) -> Int {
  if @gets_home(number) { @pearls(number) } else { 0 }
}

// Whether this is a true account of a body that left the beach.
spec fn Village.is_true(self, fate: Fate) -> Bool {
  fate.pearls == @pearls(fate.number)
    and fate.is_home == @gets_home(fate.number)
    and match @place(fate.number) {
      :beach => false
      :abandoned => fate.wearer is none
      :worn(wearer) | :home(wearer) => fate.wearer == wearer
    }
}

// Call this after every command. The tide turns at high water, or once all who came ashore are
// home. The limbs stay where they are, so the next visitors get the bodies as these ones left them.
pub fn Village.turn_tide_if_due(edit self) -> Report? {
  claim @water < high_water
  claim if result is none { identical(self, old self) }

  // The 16 pins `high_water`.
  claim (result is not none)
    == (old @water >= 16
      or ((any number: BodyNumber { (old self).place(number) is :home(_) })
        and every number: BodyNumber { (old self).place(number) is :beach | :home(_) }))

  // **Whoever can swim gets home,** and nobody else does.
  claim if result is some(report) {
    every fate in report.fates {
      fate.is_home == (fate.wearer is not none and @crowd.body(:visitor(fate.number)).can(:swim))
    }
  }

  // The report has each body that left the beach, once, with its own wearer and pearls.
  claim if result is some(report) {
    (every fate in report.fates { (old self).is_true(fate) }) and every number: BodyNumber {
      report.fates.count(fate => fate.number == number)
        == if (old self).place(number) is :beach { 0 } else { 1 }
    }
  }

  // **Only a swimmer's pearls get home,** and all of those do.
  claim if result is some(report) {
    report.haul() == body_numbers.sum(number => (old self).pearls_saved(number))
      and report.previous_best == old @best_haul
      and @best_haul == max(old @best_haul, report.haul())
  }

  claim if result is some(report) {
    report.chores_left == (old @board).chores.count(chore => not chore.is_done)
  }

  // **A tide isn't perfect if anyone is left behind,** or any chore.
  claim if result is some(report) {
    report.is_perfect()
      == ((every chore in (old @board).chores { chore.is_done }) and every number: BodyNumber {
        (old self).place(number) is :beach or (old self).gets_home(number)
      })
  }

  // A tide that had great chores decides how many come next, and no other does.
  claim if result is some(report) {
    if old @board.voices >= 2 {
      report.next_great_chores() == @great_chores
        and @great_chores
          == if report.is_perfect() {
            min(old @great_chores + 1, 5)
          } else {
            max(old @great_chores - 1, 1)
          }
    } else {
      report.next_great_chores() is none and @great_chores == old @great_chores
    }
  }

  // The next tide has six chores to do, and no pearl, wearer or offer is carried over to it.
  claim if result is not none {
    @water == 0
      and @offers.list.is_empty()
      and @board.voices == 0
      and @board.chores.count(chore => not chore.is_done) == 6
      and every number: BodyNumber { @place(number) is :beach and @pearls(number) == 0 }
  }

  is_everyone_home =
    @places.any(place => place is :home(_)) and @places.all(place => place is :beach | :home(_))
  if @water < high_water and not is_everyone_home { return none }

  report = Report {
    tide: @tides_ended + 1,
    was_high: @water >= high_water,
    chores_left: @board.chores.count(chore => not chore.is_done),
    fates: @fates(),
    previous_best: @best_haul,
    great_chores: if @board.has_great_chores() { @great_chores } else { none },
  }

  @tides_ended += 1
  @best_haul = max(@best_haul, report.haul())
  if report.next_great_chores() is some(count) { @great_chores = count }
  @water = 0
  @offers.drop_all()
  @places = all_on_the_beach
  @pouches = [0; 6]
  @board = Board.post(edit @rng)
  report
}

fn Village.fates(self) -> List<Fate> {
  claim every fate in result { @is_true(fate) }
  claim every number: BodyNumber {
    result.count(fate => fate.number == number) == if @place(number) is :beach { 0 } else { 1 }
  }

  claim result.sum(fate => if fate.is_home { fate.pearls } else { 0 })
    == body_numbers.sum(number => @pearls_saved(number))

  var fates = List<Fate>()
  for at, number in body_numbers {
    invariant every other: BodyNumber {
      fates.count(fate => fate.number == other)
        == if other > at or @place(other) is :beach { 0 } else { 1 }
    }

    if @fate(number) is some(fate) { fates.push(fate) }
  }

  fates
}

fn Village.fate(self, number: BodyNumber) -> Fate? {
  pearls = @pearls(number)
  match @place(number) {
    :beach => none
    :abandoned => Fate { number, wearer: none, pearls, is_home: false }
    :home(wearer) => Fate { number, wearer, pearls, is_home: true }
    :worn(wearer) => {
      Fate { number, wearer, pearls, is_home: @crowd.body(:visitor(number)).can(:swim) }
    }
  }
}
