// All the bodies of one village. No other module can move a limb.
import random
import ./limbs { Body, Bundle, Family, Kind, Socket }

pub type Local = oolo | mott | brill | zeb | ixie

// The bodies that the village keeps for its visitors have numbers.
pub type BodyNumber = Int where 1 <= it <= 6

pub const body_numbers: [BodyNumber; 6] = [1, 2, 3, 4, 5, 6]

pub type Creature = local(Local) | visitor(BodyNumber)

pub type Crowd { bodies: [Body; 11] }
  // **No limb is ever created or lost.**
  claim every method {
    every kind: Kind { @census(kind) == (old self).census(kind) }
  }

// How many limbs of this kind there are in the village.
pub spec fn Crowd.census(self, kind: Kind) -> Int { @bodies.sum(body => body.number_of(kind)) }

fn Creature.index(self) -> Int {
  match self {
    :local(local) => Int(local)
    :visitor(number) => 4 + number
  }
}

pub fn Crowd.body(self, creature: Creature) -> Body { @bodies[creature.index()] }

// A visitor's body starts with just enough fins to swim. The locals have fewer, so a fin that's
// handed over is seldom replaced.
pub fn Crowd.deal(edit rng: random.Rng) -> Crowd {
  var pile = List<Kind>()
  for kind in Kind.all {
    pile.grow_by(if kind.family is :fin { 3 } else { 6 }, kind)
  }

  rng.shuffle(edit pile)

  for _ in 1..=6 {
    families: [Family; 6] = [:fin, :fin, :claw, :claw, :stalk, :stalk]
    var hand = families.map(family => {
      rng.choice(Kind.all.filter(kind => kind.family == family)) else panic("a family has kinds")
    })

    rng.shuffle(edit hand)
    pile.append(hand)
  }

  var bodies = [Body { limbs: [:sail; 6] }; 11]
  for at, kind in pile { bodies[at / 6].limbs[at % 6] = kind }
  Crowd { bodies }
}

// **An exchange is whole.** Every named socket is swapped, and nothing else changes.
pub spec fn is_exchange(
  before: Crowd,
  after: Crowd,
  one: Creature,
  other: Creature,
  sockets: [Socket],
) -> Bool {
  every creature: Creature {
    every socket: Socket {
      after.body(creature).at(socket)
        == if sockets.has(socket) and creature == one {
          before.body(other).at(socket)
        } else if sockets.has(socket) and creature == other {
          before.body(one).at(socket)
        } else {
          before.body(creature).at(socket)
        }
    }
  }
}

pub fn Crowd.exchange(edit self, one: Creature, other: Creature, sockets: [Socket]) {
  require one != other

  claim is_exchange(old self, self, one, other, sockets)

  (first, second) = (@body(one), @body(other))
  @bodies[one.index()] = mixed(first, second, sockets)
  @bodies[other.index()] = mixed(second, first, sockets)
}

// Which of the visitors' bodies, if any, swaps each socket with a local.
pub data Cast { givers: [BodyNumber?; 6] }

// One body that speaks by itself.
pub fn Cast.solo(number: BodyNumber, sockets: [Socket]) -> Cast {
  claim result.voices() <= 1
  claim every socket: Socket {
    result.giver(socket) == if sockets.has(socket) { number } else { none }
  }

  var cast = Cast { givers: [none; 6] }
  for socket in Socket.all {
    if sockets.has(socket) { cast.givers[Int(socket)] = number }
  }

  cast
}

pub fn Cast.giver(self, socket: Socket) -> BodyNumber? { @givers[Int(socket)] }

// How many limbs this body gives.
pub fn Cast.words(self, number: BodyNumber) -> Int {
  claim result == Socket.all.count(socket => @giver(socket) == number)

  @givers.count(giver => giver == number)
}

// How many bodies give any.
pub fn Cast.voices(self) -> Int {
  claim result == body_numbers.count(number => Socket.all.any(socket => @giver(socket) == number))

  body_numbers.count(number => @givers.has(number))
}

// Whose limb a creature has in this socket, once the cast has spoken to the listener.
pub spec fn Cast.source(self, listener: Local, creature: Creature, socket: Socket) -> Creature {
  match @giver(socket) {
    some(number) if creature == :visitor(number) => :local(listener)
    some(number) if creature == :local(listener) => :visitor(number)
    else => creature
  }
}

// **A chorus is whole.** Every socket that has a giver is swapped, and nothing else changes.
pub spec fn is_joint_exchange(before: Crowd, after: Crowd, cast: Cast, listener: Local) -> Bool {
  every creature: Creature {
    every socket: Socket {
      after.body(creature).at(socket)
        == before.body(cast.source(listener, creature, socket)).at(socket)
    }
  }
}

// Whether these are the limbs that the cast would give the listener, and get back.
pub spec fn Crowd.would_swap(
  self,
  cast: Cast,
  listener: Local,
  given: Bundle,
  returned: Bundle,
) -> Bool {
  every socket: Socket {
    match cast.giver(socket) {
      some(number) => given.at(socket) == @body(:visitor(number)).at(socket)
        and returned.at(socket) == @body(:local(listener)).at(socket)
      none => given.at(socket) is none and returned.at(socket) is none
    }
  }
}

// Returns what the listener was given, and what it returned.
pub fn Crowd.exchange_jointly(edit self, cast: Cast, listener: Local) -> (Bundle, Bundle) {
  claim is_joint_exchange(old self, self, cast, listener)
  claim (old self).would_swap(cast, listener, result.0, result.1)

  before = @body(:local(listener))
  spec start = self
  for at, socket in Socket.all {
    invariant every creature: Creature {
      every other: Socket {
        source = if Int(other) < at { cast.source(listener, creature, other) } else { creature }
        @body(creature).at(other) == start.body(source).at(other)
      }
    }

    if cast.giver(socket) is some(number) {
      @exchange(:visitor(number), :local(listener), [socket])
    }
  }

  sockets = Socket.all.filter(socket => cast.giver(socket) is not none)
  (@body(:local(listener)).bundle(sockets), before.bundle(sockets))
}

// `own`, but with `other`'s limbs in the named sockets.
pub fn mixed(own: Body, other: Body, sockets: [Socket]) -> Body {
  var body = copy own
  for socket in Socket.all {
    if sockets.has(socket) { body.limbs[Int(socket)] = other.at(socket) }
  }

  body
}

// Swaps two of a creature's own limbs.
pub fn Crowd.rearrange(edit self, creature: Creature, from: Socket, to: Socket) {
  claim every other: Creature { other == creature or @body(other) == (old self).body(other) }
  claim every socket: Socket {
    source = if socket == from { to } else if socket == to { from } else { socket }
    @body(creature).at(socket) == (old self).body(creature).at(source)
  }

  @bodies[creature.index()] = @body(creature).rearranged(from, to)
}
