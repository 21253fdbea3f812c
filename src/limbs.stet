// Limbs, the bodies that hold them, and what a body can do.

pub type Family = fin | claw | stalk

pub table Kind | family: Family | title: Str {
  sail         | :fin           | "sail-fin"
  whip         | :fin           | "whip-fin"
  hook         | :claw          | "hook-claw"
  comb         | :claw          | "comb-claw"
  eye          | :stalk         | "eye-stalk"
  glow         | :stalk         | "glow-stalk"
}

pub type Socket = crown | left | right | chest | back | tail

// A body is its limbs and nothing else, so nothing else can decide what it's able to do.
pub data Body { limbs: [Kind; 6] }

pub fn Body.at(self, socket: Socket) -> Kind { @limbs[Int(socket)] }

pub fn Body.rearranged(self, from: Socket, to: Socket) -> Body {
  claim every socket: Socket {
    result.at(socket) == @at(if socket == from { to } else if socket == to { from } else { socket })
  }

  var body = copy self
  body.limbs.swap(Int(from), Int(to))
  body
}

pub table Ability | family: Family | needs: Int | limbs: Str {
  swim            | :fin           | 2          | "two fins"
  grip            | :claw          | 1          | "a claw"
  lift            | :claw          | 2          | "two claws"
  see             | :stalk         | 1          | "a stalk"
  peer            | :stalk         | 2          | "two stalks"
}

pub spec fn Body.number_of(self, kind: Kind) -> Int { @limbs.count(limb => limb == kind) }

pub fn Body.can(self, ability: Ability) -> Bool {
  spec fins = @number_of(:sail) + @number_of(:whip)
  spec claws = @number_of(:hook) + @number_of(:comb)
  spec stalks = @number_of(:eye) + @number_of(:glow)

  claim result == match ability {
    :swim => fins >= 2
    :grip => claws >= 1
    :lift => claws >= 2
    :see => stalks >= 1
    :peer => stalks >= 2
  }

  @limbs.count(limb => limb.family == ability.family) >= ability.needs
}

// The limbs that one side of an exchange hands over, by the sockets that they come from.
pub data Bundle { limbs: [Kind?; 6] }

pub fn Bundle.at(self, socket: Socket) -> Kind? { @limbs[Int(socket)] }

pub fn Body.bundle(self, sockets: [Socket]) -> Bundle {
  claim every socket: Socket {
    result.at(socket) == if sockets.has(socket) { @at(socket) } else { none }
  }

  var bundle = Bundle { limbs: [none; 6] }
  for socket in Socket.all {
    if sockets.has(socket) { bundle.limbs[Int(socket)] = @at(socket) }
  }

  bundle
}
