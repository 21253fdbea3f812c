// The exchanges that one guest can put to others, and a village's list of those that are open. Each
// is only good for the bodies as they were.
import ./crowd { Local }
import ./limbs { Ability, Body, Bundle, Kind, Socket }
import ./names { Name }
import ./refusal { Refusal }

// An offer remembers every number that it has had, so it can't be renewed forever.
const max_renewals = 100

pub data Offer {
  number: Int,
  from: Name,
  terms: Terms,
  earlier_numbers: List<Int>,  // one for each time that it has been renewed
} where if terms is :trade(trade) { trade.to != from }

pub type Terms = trade(Trade) | chorus(Chorus)

// An exchange between the guest who offers it and one other.
pub data Trade { to: Name, sockets: List<Socket>, from_body: Body, to_body: Body }

// Who is to give the limb in each socket, if anyone.
pub data Parts { givers: [Name?; 6] }

pub data Voice { name: Name, body: Body }

// One sentence that several guests say to a local together.
pub data Chorus {
  listener: Local,
  listener_body: Body,
  givers: [Voice?; 6],  // by socket, so no socket can have two
  agreed: List<Name>,
}

// An offer that has just been made, and its maker's earlier one, which that has ended.
pub data NewOffer { made: Offer, replaced: Offer? }

// ## One offer

pub fn Offer.has_had(self, number: Int) -> Bool {
  number == @number or @earlier_numbers.has(number)
}

pub fn Offer.is_put_to(self, name: Name) -> Bool {
  claim if @terms is :trade(trade) { result == (name == trade.to) }
  claim if @terms is :chorus(chorus) {
    result == any socket: Socket { chorus.giver(socket)?.name == name and name != @from }
  }

  match @terms {
    :trade(trade) => name == trade.to
    :chorus(chorus) => name != @from and chorus.has(name)
  }
}

pub fn Offer.involves(self, name: Name) -> Bool {
  claim result == (@is_put_to(name) or @from == name)

  name == @from or @is_put_to(name)
}

pub fn Offer.parties(self) -> List<Name> {
  match @terms {
    :trade(trade) => [@from, trade.to]
    :chorus(chorus) => chorus.names()
  }
}

// Those who have yet to accept.
pub fn Offer.awaited(self) -> List<Name> {
  match @terms {
    :trade(trade) => [trade.to]
    :chorus(chorus) => chorus.names().filter(name => not chorus.agreed.has(name))
  }
}

// ## The open offers

// A village's open offers, oldest first. Only this module gives an offer its number.
pub type OpenOffers { pub readonly list: List<Offer> = [], pub readonly last_number: Int = 0 }
  claim every pub method { @follows(old self) }
  claim every offer in @list { offer.number <= @last_number }

  // Each has its own number, and its own maker.
  claim every i in 0..@list.size {
    every j in 0..i {
      @list[i].number != @list[j].number and @list[i].from != @list[j].from
    }
  }

  // **No two offers have had the same number,** so a decline can only mean one of them.
  claim every offer in @list {
    every number in offer.earlier_numbers { number < offer.number }
  }

  claim every one in @list {
    every other in @list {
      one.from == other.from or every number in one.earlier_numbers { not other.has_had(number) }
    }
  }

// **An offer's number is never used again,** so accepting one can't agree to another, and an offer
// that has ended never comes back under any number that it had.
pub spec fn OpenOffers.follows(self, before: OpenOffers) -> Bool {
  @last_number >= before.last_number and every offer in @list {
    every number: Int {
      if offer.has_had(number) and number <= before.last_number {
        any earlier in before.list { earlier.from == offer.from and earlier.has_had(number) }
      }
    }
  }
}

// Whether `made` has been added under the next number, and every other guest's offer is as it was.
pub spec fn OpenOffers.has_gained(self, before: OpenOffers, made: Offer) -> Bool {
  @list.has(made)
    and made.number == @last_number == before.last_number + 1
    and (every offer in before.list { offer.from == made.from or @list.has(offer) })
    and every offer in @list { before.list.has(offer) or offer == made }
}

// Whether the new offer has no earlier number, and names the one that it has replaced, if any.
pub spec fn OpenOffers.has_made(self, before: OpenOffers, new: NewOffer) -> Bool {
  @has_gained(before, new.made) and new.made.earlier_numbers.is_empty() and match new.replaced {
    some(replaced) => before.list.has(replaced) and replaced.from == new.made.from
    none => every offer in before.list { offer.from != new.made.from }
  }
}

pub fn OpenOffers.new() -> OpenOffers { OpenOffers {} }

// Those that this guest made, or that were put to them.
pub fn OpenOffers.involving(self, name: Name) -> List<Offer> {
  @list.filter(offer => offer.involves(name))
}

pub fn OpenOffers.to_renew(self, from: Name) -> read Offer {
  @list.first_where(offer => offer.from == from) else fail Refusal.nothing_to_renew
}

pub fn OpenOffers.to_accept(self, name: Name, number: Int) -> read Offer {
  @list.first_where(offer => offer.number == number and offer.is_put_to(name))
    else fail Refusal.no_such_offer
}

pub fn OpenOffers.make(edit self, from: Name, take terms: Terms) -> NewOffer {
  replaced = @remove_own(from)
  NewOffer { made: @add(from, terms, []), replaced }
}

// Gives the guest's offer these terms. It remembers the numbers that it has had.
pub fn OpenOffers.renew(edit self, from: Name, take terms: Terms) -> Offer {
  earlier = @to_renew(from)
  if earlier.earlier_numbers.size >= max_renewals { fail Refusal.too_many_renewals(max_renewals) }
  @add(from, terms, earlier.earlier_numbers + [earlier.number])
}

// New terms always get a new number, so no other guest can be tricked into accepting them in place
// of the old ones.
fn OpenOffers.add(
  edit self,
  from: Name,
  take terms: Terms,
  take earlier_numbers: List<Int>,
) -> Offer {
  proved require every number in earlier_numbers {
    any earlier in @list { earlier.from == from and earlier.has_had(number) }
  }

  offer = Offer { number: @last_number + 1, from, terms, earlier_numbers }
  @last_number += 1
  @list.retain(earlier => earlier.from != from)
  @list.push(offer)
  offer
}

// Stores a chorus that one more voice has agreed to, under the number that it has.
pub fn OpenOffers.record_accept(edit self, number: Int, take chorus: Chorus) -> Offer {
  index = @index_of(number)
  @list[index].terms = :chorus(chorus)
  @list[index]
}

// Ends an offer that has gone through.
pub fn OpenOffers.close(edit self, number: Int) { _ = @list.remove(@index_of(number)) }

fn OpenOffers.index_of(self, number: Int) -> Int {
  @list.find_where(offer => offer.number == number) else panic("that offer is open")
}

fn OpenOffers.remove_own(edit self, name: Name) -> Offer? {
  @list.remove(try @list.find_where(offer => offer.from == name))
}

pub fn OpenOffers.withdraw(edit self, name: Name) -> Offer {
  if @remove_own(name) is some(own) { return own }
  numbers = @involving(name).map(offer => offer.number)
  fail if numbers.is_empty() { Refusal.no_such_offer } else { Refusal.not_the_maker(numbers) }
}

// Any number that the offer has had will do, since a renewal may cross with the decline.
pub fn OpenOffers.decline(edit self, name: Name, number: Int) -> Offer {
  index = @list.find_where(offer => offer.has_had(number) and offer.involves(name))
  @list.remove(index else fail Refusal.no_such_offer)
}

pub fn OpenOffers.drop_involving(edit self, name: Name) {
  @list.retain(offer => not offer.involves(name))
}

pub fn OpenOffers.drop_all(edit self) { @list.clear() }

// ## A chorus

pub fn Parts.giver(self, socket: Socket) -> read Name? { @givers[Int(socket)] }

pub fn Chorus.giver(self, socket: Socket) -> read Voice? { @givers[Int(socket)] }

pub fn Chorus.has(self, name: Name) -> Bool {
  claim result == any socket: Socket { @giver(socket)?.name == name }

  @givers.any(giver => giver is some(voice) and voice.name == name)
}

pub fn Chorus.is_agreed(self) -> Bool {
  claim result == every socket: Socket {
    if @giver(socket) is some(voice) { @agreed.has(voice.name) }
  }

  @givers.all(giver => giver is none or (giver is some(voice) and @agreed.has(voice.name)))
}

// Each voice once, in the order of their sockets.
pub fn Chorus.voices(self) -> List<Voice> {
  var voices = List<Voice>()
  for giver in @givers {
    if giver is some(voice) { voices.push_unique(voice) }
  }

  voices
}

pub fn Chorus.names(self) -> List<Name> { @voices().map(voice => voice.name) }

pub fn Chorus.sockets(self, name: Name) -> List<Socket> {
  Socket.all.filter(socket => @giver(socket) is some(voice) and voice.name == name)
}

pub fn Chorus.given_by(self, voice: Voice) -> Bundle { voice.body.bundle(@sockets(voice.name)) }

pub fn Chorus.returned_to(self, name: Name) -> Bundle { @listener_body.bundle(@sockets(name)) }

// The limb that a voice would give from this socket, if any would.
fn Chorus.limb_given(self, socket: Socket) -> Kind? { (try @giver(socket)).body.at(socket) }

// The body that a voice would be left with.
pub fn Chorus.body_after(self, voice: Voice) -> Body {
  claim every socket: Socket {
    result.at(socket)
      == if @giver(socket)?.name == voice.name {
        @listener_body.at(socket)
      } else {
        voice.body.at(socket)
      }
  }

  crowd.mixed(voice.body, @listener_body, @sockets(voice.name))
}

pub fn Chorus.would_cost(self, name: Name, ability: Ability) -> Bool {
  claim result == any socket: Socket {
    @giver(socket) is some(voice)
      and voice.name == name
      and voice.body.can(ability)
      and not @body_after(voice).can(ability)
  }

  @givers.any(giver => {
    voice = giver else return false
    voice.name == name and voice.body.can(ability) and not @body_after(voice).can(ability)
  })
}

// Whether a voice who agreed to this chorus has agreed to its renewal too: it says the same, they'd
// get the same, and it would cost them nothing more.
pub fn Chorus.covers(self, renewal: Chorus, name: Name) -> Bool {
  claim if every socket: Socket { renewal.giver(socket)?.name == @giver(socket)?.name } {
    result == renewal.is_no_surprise(self, name)
  }

  Socket.all.all(socket => renewal.limb_given(socket) == @limb_given(socket))
    and renewal.returned_to(name) == @returned_to(name)
    and Ability.all.all(
      ability => @would_cost(name, ability) or not renewal.would_cost(name, ability)
    )
}

// Whether this has the same local, voices and sockets as `before`, and just the accepts that stand.
pub spec fn Chorus.is_renewal(self, before: Chorus, proposer: Name) -> Bool {
  @listener == before.listener
    and (every socket: Socket { @giver(socket)?.name == before.giver(socket)?.name })
    and every name: Name {
      @agreed.has(name)
        == (before.agreed.has(name) and (name == proposer or @is_no_surprise(before, name)))
    }
}

// **No voice is held to a sentence, a limb or a loss that they didn't agree to.**
spec fn Chorus.is_no_surprise(self, before: Chorus, name: Name) -> Bool {
  (every socket: Socket {
    if before.giver(socket) is some(was) {
      @giver(socket) is some(now)
        and now.body.at(socket) == was.body.at(socket)
        and (was.name != name or @listener_body.at(socket) == before.listener_body.at(socket))
    }
  })
    and every ability: Ability {
      if @would_cost(name, ability) { before.would_cost(name, ability) }
    }
}
