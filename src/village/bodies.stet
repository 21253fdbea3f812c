// Who wears which of the visitors' bodies, and what that lets them do.
part of village

// Where one of the visitors' bodies is.
pub type Place =
  | beach
  | worn(Name)
  | abandoned   // Its wearer disconnected, and anyone may carry on in it.
  | home(Name)  // It has swum to the boat, and stays there until the tide turns.

const all_on_the_beach: [Place; 6] = [:beach, :beach, :beach, :beach, :beach, :beach]

pub fn Village.place(self, number: BodyNumber) -> read Place { @places[number - 1] }

pub fn Village.worn_by(self, name: Name) -> BodyNumber? {
  claim every number: BodyNumber { (result == number) == (@places[number - 1] == :worn(name)) }

  1 + try @places.find_where(place => place is :worn(wearer) and wearer == name)
}

pub fn Village.wear(edit self, name: Name, number: BodyNumber) {
  claim succeeds
    == ((old self).worn_by(name) is none and (old self).place(number) is :beach | :abandoned)
  claim if fails { identical(self, old self) } else { @place(number) == :worn(name) }
  claim every other: BodyNumber { other == number or @place(other) == (old self).place(other) }
  claim if succeeds {
    @board.is_after_wearers(old @board, @places.count(place => place is :worn(_)), @great_chores)
  }

  if @worn_by(name) is not none { fail Refusal.has_body }
  if @place(number) is not (:beach | :abandoned) { fail Refusal.body_taken }
  @places[number - 1] = :worn(name)
  @board.update_great_chores(
    edit @great_rng,
    @places.count(place => place is :worn(_)),
    @great_chores,
  )
}

pub fn Village.creature(self, name: Name) -> Creature {
  claim if @worn_by(name) is some(number) { succeeds and result == :visitor(number) } else { fails }

  :visitor(@worn_by(name) else fail Refusal.no_body)
}

pub fn Village.body(self, name: Name) -> Body { @crowd.body(@creature(name)) }

pub fn Village.pearls(self, number: BodyNumber) -> Int { @pouches[number - 1] }

// A guest with no body can do nothing.
pub fn Village.can(self, name: Name, ability: Ability) -> Bool {
  claim result == any number: BodyNumber {
    @places[number - 1] == :worn(name) and @crowd.body(:visitor(number)).can(ability)
  }

  @worn_by(name) is some(number) and @crowd.body(:visitor(number)).can(ability)
}

pub fn Village.check_can(self, name: Name, ability: Ability) {
  if not @body(name).can(ability) { fail Refusal.unable(ability) }
}

pub fn Village.rearrange(edit self, name: Name, from: Socket, to: Socket) {
  claim succeeds == (old self).can(name, :grip)
  claim if fails { identical(self, old self) }
  claim if succeeds { @body(name) == (old self).body(name).rearranged(from, to) }
  claim every number: BodyNumber {
    @worn_by(name) == number or @crowd.body(:visitor(number)) == (old @crowd).body(:visitor(number))
  }

  @check_can(name, :grip)
  @crowd.rearrange(@creature(name), from, to)
}
