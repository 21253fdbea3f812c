// One village, and what always holds of it. The rules of a visit are in its parts, under village/.
// Nothing here waits, or words anything for a player.
//
// The claims spell out the rules' numbers, where the code names a constant. That's on purpose: if a
// constant is changed by mistake, its claims fail.
import random
import sha256
import ./chores { Board, Chore }
import ./crowd { BodyNumber, Cast, Creature, Crowd, Local, body_numbers }
import ./gossip { Gossip }
import ./language { Language, Sentence }
import ./limbs { Ability, Body, Bundle, Kind, Socket }
import ./names { Name }
import ./offers { Chorus, NewOffer, Offer, OpenOffers, Parts, Terms, Trade, Voice }
import ./refusal { Refusal }
import ./tide { Fate, GreatCount, Report, chorus_exchanges, high_water }

part village/guests, village/bodies, village/speech, village/agreements, village/going_home

pub type Village {
  pub readonly name: Name,
  pub readonly language: Language,
  pub readonly crowd: Crowd,
  pub readonly board: Board,
  rng: random.Rng,
  great_rng: random.Rng,  // Great chores have their own, so posting them changes nothing else.
  gossip: Gossip = Gossip(),
  pub readonly guests: List<Guest> = [],
  pub readonly water: Int = 0,
  offers: OpenOffers = OpenOffers(),
  tides_ended: Int = 0,
  best_haul: Int = 0,
  great_chores: GreatCount = 1,  // how many are posted in a tide that has any
  places: [Place; 6] = all_on_the_beach,
  pouches: [Int; 6] = [0; 6],  // the pearls that each of the visitors' bodies carries
}
  // **No limb is ever created or lost.**
  claim every method {
    every kind: Kind { @crowd.census(kind) == (old @crowd).census(kind) }
  }

  // **An exchange always means the same,** since a village never changes its language.
  claim every method { @language == old @language }

  // **Nobody is home without the fins to swim.**
  claim every number: BodyNumber {
    if @places[number - 1] is :home(_) { @crowd.body(:visitor(number)).can(:swim) }
  }

  // **A visitor's limbs only move in these three ways,** and each says whose.
  claim every pub method except [rearrange, ask, accept] {
    every number: BodyNumber {
      @crowd.body(:visitor(number)) == (old @crowd).body(:visitor(number))
    }
  }

  // A local's limbs only move when it's in a conversation.
  claim every pub method except [ask, watch, accept] {
    every local: Local {
      @crowd.body(:local(local)) == (old @crowd).body(:local(local))
    }
  }

  // **No two guests have one name,** since a name is what gives a guest their body and offers.
  claim every i in 0..@guests.size {
    every j in 0..i { @guests[i].name != @guests[j].name }
  }

  // Nobody wears two bodies.
  claim every one: BodyNumber {
    every other: BodyNumber {
      if @places[one - 1] is :worn(_) and @places[one - 1] == @places[other - 1] { one == other }
    }
  }

  // **A body only changes hands in these four ways,** and none takes it from another guest.
  claim every method except [wear, depart, swim_home, turn_tide_if_due] { @places == old @places }

  // **Only a request earns pearls,** from one speaker or a chorus. The tide clears them.
  claim every method except [ask, accept, join_in, speak_together, pay_for, turn_tide_if_due] {
    @pouches == old @pouches
  }

  // **Only a request gets a chore done.** Taking a body may add some, and the tide posts new ones.
  claim every method except [
    wear,
    ask,
    accept,
    join_in,
    speak_together,
    pay_for,
    turn_tide_if_due,
  ] { @board == old @board }

  // **A great chore takes everyone who is ashore,** and that number only falls with the tide.
  claim @board.voices >= @places.count(place => place is :worn(_))
  claim every method except [wear, turn_tide_if_due] { @board.voices == old @board.voices }
  claim every method except [turn_tide_if_due] { @great_chores == old @great_chores }

  // Only an exchange raises the water.
  claim every pub method except [ask, watch, accept, turn_tide_if_due] { @water == old @water }

  // **A guest who can't see learns nothing for their notes.**
  claim every method except [arrive, depart] {
    @guests.size == (old @guests).size and every i in 0..@guests.size {
      @guests[i] == (old @guests)[i] or @can((old @guests)[i].name, :see)
    }
  }

  // The best haul never falls, and only the end of a tide raises it.
  claim every method { @best_haul >= old @best_haul }
  claim every method except [turn_tide_if_due] { @best_haul == old @best_haul }

  // Nobody makes or accepts an offer in another guest's name.
  claim every method except [offer, propose, renew, accept, join_in] {
    every offer in @offers.list { (old @offers.list).has(offer) }
  }

  // **An offer stands until one of these ends it,** and each says which offers it ends.
  claim every pub method except [
    offer,
    propose,
    renew,
    withdraw,
    decline,
    accept,
    depart,
    swim_home,
    turn_tide_if_due,
  ] { @offers == old @offers }

  // **No offer's number is used again,** even in a later tide.
  claim every method { @offers.follows(old @offers) }

  // An offer ends when any party leaves their body, so it can't bind the next of that name.
  claim every offer in @offers.list { are_parties_worn(@places, offer.from, offer.terms) }

// The same seed and name always found the same village.
pub fn Village.new(seed: Int, name: Name) -> Village {
  claim result.water == 0 and result.best_haul == 0 and result.offers.list.is_empty()
  claim result.great_chores == 1 and result.board.voices == 0
  claim every number: BodyNumber {
    result.place(number) is :beach and result.pearls(number) == 0
  }

  digest = sha256.sha256("{seed} {name}")
  var rng = random.new(digest.load_le64(0))
  Village {
    name,
    language: Language.invent(edit rng),
    crowd: Crowd.deal(edit rng),
    board: Board.post(edit rng),
    rng,
    great_rng: random.new(digest.load_le64(8)),
  }
}
