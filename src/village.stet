// One village and the rules of a visit. Nothing here waits, or words anything for a player.
import random
import sha256
import ./crowd { BodyNumber, Creature, Crowd, Local }
import ./limbs { Ability, Body, Kind, Socket }
import ./names { Name }
import ./refusal { Refusal }

const max_guests = 12

pub data Guest { name: Name }

// Where one of the visitors' bodies is.
pub type Place = beach | worn(Name)

pub type Village {
  pub readonly name: Name,
  pub readonly crowd: Crowd,
  pub readonly guests: List<Guest> = [],
  places: [Place; 6] = [:beach, :beach, :beach, :beach, :beach, :beach],
}
  // **No limb is ever created or lost.**
  claim every method {
    every kind: Kind { @crowd.census(kind) == (old @crowd).census(kind) }
  }

// The same seed and name always found the same village.
pub fn Village.new(seed: Int, name: Name) -> Village {
  var rng = random.new(sha256.sha256("{seed} {name}").load_le64(0))
  Village { name, crowd: Crowd.deal(edit rng) }
}

// ## Guests

pub fn Village.arrive(edit self, name: Name) {
  is_taken = Local.from_name(name) is not none or @guests.any(guest => guest.name == name)
  if is_taken { fail Refusal.name_taken }
  if @guests.size >= max_guests { fail Refusal.village_full }
  @guests.push(Guest { name })
}

pub fn Village.depart(edit self, name: Name) {
  if @worn_by(name) is some(number) { @places[number - 1] = :beach }
  @guests.retain(guest => guest.name != name)
}

// ## Bodies

pub fn Village.place(self, number: BodyNumber) -> read Place { @places[number - 1] }

pub fn Village.worn_by(self, name: Name) -> BodyNumber? {
  1 + try @places.find_where(place => place is :worn(wearer) and wearer == name)
}

pub fn Village.wear(edit self, name: Name, number: BodyNumber) {
  if @worn_by(name) is not none { fail Refusal.has_body }
  if @place(number) is not :beach { fail Refusal.body_taken }
  @places[number - 1] = :worn(name)
}

pub fn Village.creature(self, name: Name) -> Creature {
  :visitor(@worn_by(name) else fail Refusal.no_body)
}

pub fn Village.body(self, name: Name) -> Body { @crowd.body(@creature(name)) }

// A guest with no body can do nothing.
pub fn Village.can(self, name: Name, ability: Ability) -> Bool {
  @worn_by(name) is some(number) and @crowd.body(:visitor(number)).can(ability)
}

pub fn Village.check_can(self, name: Name, ability: Ability) {
  if not @body(name).can(ability) { fail Refusal.unable(ability) }
}

pub fn Village.rearrange(edit self, name: Name, from: Socket, to: Socket) {
  claim succeeds == (old self).can(name, :grip)

  @check_can(name, :grip)
  @crowd.rearrange(@creature(name), from, to)
}
