// Who is visiting, and the notes that each has taken.
part of village

const max_guests = 12
const max_notes = 30

// A request that a guest has seen, and what it turned out to mean.
pub data Note { given: Bundle, meaning: Sentence }

pub data Guest { name: Name, notes: List<Note> = [] }

pub fn Village.arrive(edit self, name: Name) {
  claim if fails { identical(self, old self) }
  claim if succeeds { @guests == old @guests + [Guest { name, notes: [] }] }

  is_taken = Local.from_name(name) is not none or @guests.any(guest => guest.name == name)
  if is_taken { fail Refusal.name_taken }
  if @guests.size >= max_guests { fail Refusal.village_full }
  @guests.push(Guest { name })
}

pub fn Village.depart(edit self, name: Name) {
  claim every guest in @guests { guest.name != name and (old @guests).has(guest) }
  claim every guest in old @guests { guest.name == name or @guests.has(guest) }
  claim every number: BodyNumber {
    was = (old self).place(number)
    if was == :worn(name) { @place(number) is :abandoned } else { @place(number) == was }
  }

  claim every offer in old @offers.list { offer.involves(name) or @offers.list.has(offer) }

  @offers.drop_involving(name)
  if @worn_by(name) is some(number) { @places[number - 1] = :abandoned }
  @guests.retain(guest => guest.name != name)
}

// Makes this the newest note of each guest who can see.
fn Village.take_notes(edit self, note: Note) {
  for index in 0..@guests.size {
    if not @can(@guests[index].name, :see) { continue }
    edit notes = @guests[index].notes
    notes.retain(earlier => earlier != note)
    notes.push(note)
    if notes.size > max_notes { _ = notes.remove(0) }
  }
}

pub fn Village.notes(self, name: Name) -> [Note] {
  guest = @guests.first_where(guest => guest.name == name) else panic("only a guest has notes")
  guest.notes
}
