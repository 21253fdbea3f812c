// Putting a trade or a chorus to other guests, and agreeing to it or backing out. The list of open
// offers, with their numbers, is kept by src/offers.stet.
part of village

// What came of accepting an offer.
pub type Outcome =
  | traded(from: Name, trade: Trade)
  | pending(Offer)  // It's a chorus, and other voices have yet to accept.
  | spoken(Chorus, Conversation)

spec fn is_worn(places: [Place; 6], name: Name) -> Bool {
  any number: BodyNumber { places[number - 1] == :worn(name) }
}

spec fn are_parties_worn(places: [Place; 6], from: Name, terms: Terms) -> Bool {
  is_worn(places, from) and match terms {
    :trade(trade) => is_worn(places, trade.to)
    :chorus(chorus) => every socket: Socket {
      if chorus.giver(socket) is some(voice) { is_worn(places, voice.name) }
    }
  }
}

pub fn Village.offer(edit self, from: Name, to: Name, sockets: [Socket]) -> NewOffer {
  claim succeeds == (from != to and @worn_by(from) is not none and @worn_by(to) is not none)
  claim if fails { identical(self, old self) } else { @offers.has_made(old @offers, result) }
  claim if succeeds {
    result.made.from == from
      and result.made.terms
        == :trade(Trade { to, sockets, from_body: @body(from), to_body: @body(to) })
  }

  from_body = @body(from)
  if to == from or @worn_by(to) is none { fail Refusal.no_such_visitor }
  @offers.make(from, :trade(Trade { to, sockets, from_body, to_body: @body(to) }))
}

// Makes a chorus the guest's offer. Proposing it is how that guest agrees to it.
pub fn Village.propose(edit self, from: Name, listener: Local, parts: Parts) -> NewOffer {
  // The 14 pins the constants: a chorus needs 2 of the tide's 16 exchanges.
  claim succeeds
    == (@water <= 14
      and (any socket: Socket { parts.giver(socket) == from })
      and (any socket: Socket { parts.giver(socket) is some(name) and name != from })
      and every socket: Socket {
        if parts.giver(socket) is some(name) { @worn_by(name) is not none }
      })

  claim if fails { identical(self, old self) } else { @offers.has_made(old @offers, result) }

  // **Nobody but its proposer has agreed to a new chorus.**
  claim if succeeds {
    result.made.from == from
      and result.made.terms is :chorus(chorus)
      and chorus.agreed == [from]
      and chorus.listener == listener
      and @is_as_proposed(chorus)
      and every socket: Socket { chorus.giver(socket)?.name == parts.giver(socket) }
  }

  if @worn_by(from) is none { fail Refusal.no_body }
  if not parts.givers.has(from) { fail Refusal.not_a_voice }
  if parts.givers.all(giver => giver is none or giver == from) { fail Refusal.too_few_voices }

  var givers: [Voice?; 6] = [none, none, none, none, none, none]
  for socket in Socket.all {
    name = parts.giver(socket) else continue
    if @worn_by(name) is none { fail Refusal.absent_voice(name) }
    givers[Int(socket)] = Voice { name, body: @body(name) }
  }

  @check_time_for_chorus()
  listener_body = @crowd.body(:local(listener))
  @offers.make(from, :chorus(Chorus { listener, listener_body, givers, agreed: [from] }))
}

fn Village.check_time_for_chorus(self) {
  if @water > high_water - chorus_exchanges { fail Refusal.too_late_for_chorus }
}

// Makes the guest's offer again, with the limbs as they are now. It gets a new number, so an accept
// that was typed for the old terms can't agree to these.
pub fn Village.renew(edit self, name: Name) -> Offer {
  // The 100 pins `max_renewals`, and the 14 is as in `propose`.
  claim succeeds == any offer in old @offers.list {
    offer.from == name
      and (offer.terms is :trade(_) or old @water <= 14)
      and offer.earlier_numbers.size < 100
  }

  claim if fails { identical(self, old self) } else { @offers.has_gained(old @offers, result) }

  // **Renewing moves no limb, and uses no exchange.**
  claim identical(self, Village { ..old self, offers: @offers })

  // **No accept that was meant for an earlier offer can agree to this one.**
  claim if succeeds {
    result.from == name and every offer in old @offers.list { offer.number != result.number }
  }

  // **A decline that was meant for it still is,** however often it's renewed.
  claim every offer in old @offers.list {
    if succeeds and offer.from == name {
      result.earlier_numbers.size == offer.earlier_numbers.size + 1 and every number: Int {
        result.has_had(number) == (offer.has_had(number) or number == result.number)
      }
    }
  }

  // **It isn't stale,** since it has the very bodies that `accept` will compare it with.
  claim every offer in old @offers.list {
    if succeeds and offer.from == name {
      match offer.terms {
        :trade(trade) => result.terms
          == :trade(Trade { ..trade, from_body: @body(name), to_body: @body(trade.to) })
        :chorus(before) => result.terms is :chorus(chorus)
          and @is_as_proposed(chorus)
          and chorus.is_renewal(before, name)
      }
    }
  }

  terms: Terms = match @offers.to_renew(name).terms {
    :trade(trade) => :trade(Trade { ..trade, from_body: @body(name), to_body: @body(trade.to) })
    :chorus(chorus) => {
      @check_time_for_chorus()
      :chorus(@renewed(chorus, name))
    }
  }

  @offers.renew(name, terms)
}

// Renewing a chorus is how its proposer agrees to the new terms.
fn Village.renewed(self, earlier: Chorus, proposer: Name) -> Chorus {
  proved require are_parties_worn(@places, proposer, :chorus(earlier))

  claim succeeds and @is_as_proposed(result) and result.is_renewal(earlier, proposer)

  var chorus = copy earlier
  chorus.listener_body = @crowd.body(:local(earlier.listener))
  for socket in Socket.all {
    voice = earlier.giver(socket) else continue
    chorus.givers[Int(socket)] = Voice { name: voice.name, body: @body(voice.name) }
  }

  spec terms = chorus
  chorus.agreed = earlier.agreed.filter(name => name == proposer or earlier.covers(chorus, name))

  // What a chorus would cost doesn't depend on who has agreed to it.
  prove every voice: Voice { chorus.body_after(voice) == terms.body_after(voice) }
  prove every name: Name {
    every ability: Ability {
      chorus.would_cost(name, ability) == terms.would_cost(name, ability)
    }
  }

  chorus
}

pub fn Village.withdraw(edit self, name: Name) -> Offer {
  // **A guest can always take an offer back,** and nobody else's goes with it.
  claim succeeds == any offer in old @offers.list { offer.from == name }
  claim if fails {
    identical(self, old self)
  } else {
    (old @offers.list).has(result) and result.from == name
  }

  claim every offer in @offers.list { offer.from != name }
  claim every offer in old @offers.list { offer.from == name or @offers.list.has(offer) }

  // **Nobody is told that they have no offer while one binds them.**
  claim if fails Refusal.no_such_offer {
    every offer in @offers.list { not offer.involves(name) }
  }

  @offers.withdraw(name)
}

// If the offer is the guest's own, this withdraws it.
pub fn Village.decline(edit self, name: Name, number: Int) -> Offer {
  // **A guest can always end an offer that they're party to,** and no other goes with it.
  claim succeeds == any offer in old @offers.list { offer.has_had(number) and offer.involves(name) }
  claim if fails { identical(self, old self) }
  claim if succeeds {
    (old @offers.list).has(result) and result.has_had(number) and every offer in @offers.list {
      every had: Int { not (result.has_had(had) and offer.has_had(had)) }
    }
  }

  claim every offer in old @offers.list { offer.has_had(number) or @offers.list.has(offer) }

  // **No party is still bound by an offer that they've declined,** whatever they were told.
  claim every offer in @offers.list { not (offer.has_had(number) and offer.involves(name)) }

  @offers.decline(name, number)
}

// The open offers that this guest made, or that were put to them.
pub fn Village.offers_of(self, name: Name) -> List<Offer> { @offers.involving(name) }

// Whether this is the chorus that's on offer under this number, with just one more guest's consent.
spec fn Village.is_joined(self, number: Int, name: Name, chorus: Chorus) -> Bool {
  any offer in @offers.list {
    offer.number == number
      and offer.terms is :chorus(before)
      and chorus.listener == before.listener
      and chorus.listener_body == before.listener_body
      and chorus.givers == before.givers
      and chorus.agreed == before.agreed + [name]
  }
}

pub fn Village.accept(edit self, name: Name, number: Int) -> Outcome {
  claim if fails { identical(self, old self) }
  claim every offer in old @offers.list { offer.number == number or @offers.list.has(offer) }

  // A fair trade always goes through.
  claim if any offer in old @offers.list {
    offer.number == number
      and offer.terms is :trade(trade)
      and trade.to == name
      and (old self).body(offer.from) == trade.from_body
      and (old self).body(name) == trade.to_body
  } {
    succeeds and result is :traded(_, _)
  }

  // An exchange goes through only once.
  claim if succeeds and result is not :pending(_) {
    every offer in @offers.list { offer.number != number and (old @offers.list).has(offer) }
  }

  // **Both agreed to this very trade,** with the limbs that they still had.
  claim if succeeds and result is :traded(from, trade) {
    (any offer in old @offers.list {
      offer.number == number and offer.from == from and offer.terms == :trade(trade)
    })
      and trade.to == name
      and (old self).body(from) == trade.from_body
      and (old self).body(name) == trade.to_body
      and crowd.is_exchange(old @crowd, @crowd, @creature(from), @creature(name), trade.sockets)
      and @water == old @water + 1
      and @pouches == old @pouches
      and @board == old @board
  }

  // A voice can accept a chorus once, while there's time and its limbs are as they were. The 14 is
  // as in `propose`.
  claim every offer in old @offers.list {
    if offer.number == number and offer.terms is :chorus(chorus) {
      succeeds
        == (offer.is_put_to(name)
          and not chorus.agreed.has(name)
          and old @water <= 14
          and (old self).is_as_proposed(chorus))
    }
  }

  // **A chorus moves no limb until every voice has agreed to it.** An accept is only its guest's.
  claim if succeeds and result is :pending(offer) {
    offer.terms is :chorus(chorus)
      and (old self).is_joined(number, name, chorus)
      and not chorus.is_agreed()
      and offer.number == number
      and @offers.list.has(offer)
      and (every other in @offers.list { other == offer or (old @offers.list).has(other) })
      and (any before in old @offers.list { offer == Offer { ..before, terms: offer.terms } })
      and identical(self, Village { ..old self, offers: @offers })
  }

  // **Then it moves them all.**
  claim if succeeds and result is :spoken(chorus, talk) {
    (old self).is_joined(number, name, chorus)
      and chorus.is_agreed()
      and talk.listener == chorus.listener
      and @was_spoken(old self, (old self).cast(chorus), talk)
      and @was_paid_for(old self, (old self).cast(chorus), talk)
  }

  offer = copy @offers.to_accept(name, number)
  match offer.terms {
    :chorus(chorus) => @join_in(number, name, chorus)
    :trade(trade) => {
      if @body(offer.from) != trade.from_body or @body(name) != trade.to_body {
        fail Refusal.stale_offer
      }

      @offers.close(number)
      @crowd.exchange(@creature(offer.from), @creature(name), trade.sockets)
      @water += 1
      :traded(offer.from, trade)
    }
  }
}

// Has a voice agree to the chorus that has this number. The last to agree sets it off.
fn Village.join_in(edit self, number: Int, name: Name, take chorus: Chorus) -> Outcome {
  proved require any offer in @offers.list {
    offer.number == number and offer.terms == :chorus(chorus)
  }

  if chorus.agreed.has(name) { fail Refusal.already_accepted }
  @check_time_for_chorus()
  if not @is_as_proposed(chorus) { fail Refusal.stale_offer }

  chorus.agreed.push(name)
  if not chorus.is_agreed() { return :pending(@offers.record_accept(number, chorus)) }

  @offers.close(number)
  talk = @speak_together(@cast(chorus), chorus.listener)
  :spoken(chorus, talk)
}

fn Village.is_as_proposed(self, chorus: Chorus) -> Bool {
  claim result
    == (@crowd.body(:local(chorus.listener)) == chorus.listener_body and every socket: Socket {
      if chorus.giver(socket) is some(voice) {
        @worn_by(voice.name) is some(number) and @crowd.body(:visitor(number)) == voice.body
      }
    })

  @crowd.body(:local(chorus.listener)) == chorus.listener_body and chorus.givers.all(giver => {
    voice = giver else return true
    @worn_by(voice.name) is some(number) and @crowd.body(:visitor(number)) == voice.body
  })
}

// The bodies that a chorus's voices are wearing.
fn Village.cast(self, chorus: Chorus) -> Cast {
  claim every socket: Socket {
    result.giver(socket)
      == if chorus.giver(socket) is some(voice) { @worn_by(voice.name) } else { none }
  }

  var cast = Cast { givers: [none; 6] }
  for socket in Socket.all {
    if chorus.giver(socket) is some(voice) { cast.givers[Int(socket)] = @worn_by(voice.name) }
  }

  cast
}
