// One village and the rules of a visit. Nothing here waits, or words anything for a player.
import ./names { Name }
import ./refusal { Refusal }

const max_guests = 12

pub data Guest { name: Name }

pub type Village { pub readonly name: Name, pub readonly guests: List<Guest> = [] }

pub fn Village.new(name: Name) -> Village { Village { name } }

pub fn Village.arrive(edit self, name: Name) {
  if @guests.any(guest => guest.name == name) { fail Refusal.name_taken }
  if @guests.size >= max_guests { fail Refusal.village_full }
  @guests.push(Guest { name })
}

pub fn Village.depart(edit self, name: Name) { @guests.retain(guest => guest.name != name) }
