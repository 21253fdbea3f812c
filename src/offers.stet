// The exchanges that one guest can put to others. Each is only good for the bodies as they were.
import ./crowd { Local }
import ./limbs { Ability, Body, Bundle, Kind, Socket }
import ./names { Name }

// An offer remembers every number that it has had, so it can't be renewed forever.
pub const max_renewals = 100

pub data Offer {
  number: Int,
  from: Name,
  terms: Terms,
  earlier_numbers: List<Int>,  // one for each time that it has been renewed
} where if terms is :trade(trade) { trade.to != from }

pub type Terms = trade(Trade) | chorus(Chorus)

// An exchange between the guest who offers it and one other.
pub data Trade { to: Name, sockets: List<Socket>, from_body: Body, to_body: Body }

// Who is to give the limb in each socket, if anyone.
pub data Parts { givers: [Name?; 6] }

pub data Voice { name: Name, body: Body }

// One sentence that several guests say to a local together.
pub data Chorus {
  listener: Local,
  listener_body: Body,
  givers: [Voice?; 6],  // by socket, so no socket can have two
  agreed: List<Name>,
}

pub fn Offer.has_had(self, number: Int) -> Bool {
  number == @number or @earlier_numbers.has(number)
}

pub fn Offer.is_put_to(self, name: Name) -> Bool {
  claim if @terms is :trade(trade) { result == (name == trade.to) }
  claim if @terms is :chorus(chorus) {
    result == any socket: Socket { chorus.giver(socket)?.name == name and name != @from }
  }

  match @terms {
    :trade(trade) => name == trade.to
    :chorus(chorus) => name != @from and chorus.has(name)
  }
}

pub fn Offer.involves(self, name: Name) -> Bool {
  claim result == (@is_put_to(name) or @from == name)

  name == @from or @is_put_to(name)
}

pub fn Offer.parties(self) -> List<Name> {
  match @terms {
    :trade(trade) => [@from, trade.to]
    :chorus(chorus) => chorus.names()
  }
}

// Those who have yet to accept.
pub fn Offer.awaited(self) -> List<Name> {
  match @terms {
    :trade(trade) => [trade.to]
    :chorus(chorus) => chorus.names().filter(name => not chorus.agreed.has(name))
  }
}

pub fn Parts.giver(self, socket: Socket) -> read Name? { @givers[Int(socket)] }

pub fn Chorus.giver(self, socket: Socket) -> read Voice? { @givers[Int(socket)] }

pub fn Chorus.has(self, name: Name) -> Bool {
  claim result == any socket: Socket { @giver(socket)?.name == name }

  @givers.any(giver => giver is some(voice) and voice.name == name)
}

pub fn Chorus.is_agreed(self) -> Bool {
  claim result == every socket: Socket {
    if @giver(socket) is some(voice) { @agreed.has(voice.name) }
  }

  @givers.all(giver => giver is none or (giver is some(voice) and @agreed.has(voice.name)))
}

// Each voice once, in the order of their sockets.
pub fn Chorus.voices(self) -> List<Voice> {
  var voices = List<Voice>()
  for giver in @givers {
    if giver is some(voice) { voices.push_unique(voice) }
  }

  voices
}

pub fn Chorus.voice(self, name: Name) -> Voice? {
  @voices().first_where(voice => voice.name == name)
}

pub fn Chorus.names(self) -> List<Name> { @voices().map(voice => voice.name) }

pub fn Chorus.sockets(self, name: Name) -> List<Socket> {
  Socket.all.filter(socket => @giver(socket) is some(voice) and voice.name == name)
}

pub fn Chorus.given_by(self, voice: Voice) -> Bundle { voice.body.bundle(@sockets(voice.name)) }

pub fn Chorus.returned_to(self, name: Name) -> Bundle { @listener_body.bundle(@sockets(name)) }

// The limb that a voice would give from this socket, if any would.
fn Chorus.limb_given(self, socket: Socket) -> Kind? { (try @giver(socket)).body.at(socket) }

// The body that a voice would be left with.
pub fn Chorus.body_after(self, voice: Voice) -> Body {
  claim every socket: Socket {
    result.at(socket)
      == if @giver(socket)?.name == voice.name {
        @listener_body.at(socket)
      } else {
        voice.body.at(socket)
      }
  }

  crowd.mixed(voice.body, @listener_body, @sockets(voice.name))
}

pub fn Chorus.would_cost(self, name: Name, ability: Ability) -> Bool {
  claim result == any socket: Socket {
    @giver(socket) is some(voice)
      and voice.name == name
      and voice.body.can(ability)
      and not @body_after(voice).can(ability)
  }

  @givers.any(giver => {
    voice = giver else return false
    voice.name == name and voice.body.can(ability) and not @body_after(voice).can(ability)
  })
}

// Whether a voice who agreed to this chorus has agreed to its renewal too: it says the same, they'd
// get the same, and it would cost them nothing more.
pub fn Chorus.covers(self, renewal: Chorus, name: Name) -> Bool {
  claim if every socket: Socket { renewal.giver(socket)?.name == @giver(socket)?.name } {
    result == renewal.is_no_surprise(self, name)
  }

  Socket.all.all(socket => renewal.limb_given(socket) == @limb_given(socket))
    and renewal.returned_to(name) == @returned_to(name)
    and Ability.all.all(
      ability => @would_cost(name, ability) or not renewal.would_cost(name, ability)
    )
}

// Whether this has the same local, voices and sockets as `before`, and just the accepts that stand.
pub spec fn Chorus.is_renewal(self, before: Chorus, proposer: Name) -> Bool {
  @listener == before.listener
    and (every socket: Socket { @giver(socket)?.name == before.giver(socket)?.name })
    and every name: Name {
      @agreed.has(name)
        == (before.agreed.has(name) and (name == proposer or @is_no_surprise(before, name)))
    }
}

// **No voice is held to a sentence, a limb or a loss that they didn't agree to.**
spec fn Chorus.is_no_surprise(self, before: Chorus, name: Name) -> Bool {
  (every socket: Socket {
    if before.giver(socket) is some(was) {
      @giver(socket) is some(now)
        and now.body.at(socket) == was.body.at(socket)
        and (was.name != name or @listener_body.at(socket) == before.listener_body.at(socket))
    }
  })
    and every ability: Ability {
      if @would_cost(name, ability) { before.would_cost(name, ability) }
    }
}
