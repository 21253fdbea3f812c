// Swimming home, and the turn of the tide.
part of village

// Returns the pearls that the guest took along.
pub fn Village.swim_home(edit self, name: Name) -> Int {
  claim succeeds == (old self).can(name, :swim)
  claim if fails { identical(self, old self) }
  claim every offer in old @offers.list { offer.involves(name) or @offers.list.has(offer) }
  claim if succeeds {
    every number: BodyNumber {
      was = (old self).place(number)
      if was == :worn(name) {
        @place(number) == :home(name) and result == @pearls(number)
      } else {
        @place(number) == was
      }
    }
  }

  @check_can(name, :swim)
  number = @worn_by(name) else fail Refusal.no_body
  @offers.drop_involving(name)
  @places[number - 1] = :home(name)
  @pearls(number)
}

// Whether a body would get home if the tide turned now.
spec fn Village.gets_home(self, number: BodyNumber) -> Bool {
  @place(number) is (:worn(_) | :home(_)) and @crowd.body(:visitor(number)).can(:swim)
}

spec fn Village.pearls_saved(self, number: BodyNumber) -> Int {
  if @gets_home(number) { @pearls(number) } else { 0 }
}

// Whether this is a true account of a body that left the beach.
spec fn Village.is_true(self, fate: Fate) -> Bool {
  fate.pearls == @pearls(fate.number)
    and fate.is_home == @gets_home(fate.number)
    and match @place(fate.number) {
      :beach => false
      :abandoned => fate.wearer is none
      :worn(wearer) | :home(wearer) => fate.wearer == wearer
    }
}

// Call this after every command. The tide turns at high water, or once all who came ashore are
// home. The limbs stay where they are, so the next visitors get the bodies as these ones left them.
pub fn Village.turn_tide_if_due(edit self) -> Report? {
  claim @water < high_water
  claim if result is none { identical(self, old self) }

  // The 16 pins `high_water`.
  claim (result is not none)
    == (old @water >= 16
      or ((any number: BodyNumber { (old self).place(number) is :home(_) })
        and every number: BodyNumber { (old self).place(number) is :beach | :home(_) }))

  // **Whoever can swim gets home,** and nobody else does.
  claim if result is some(report) {
    every fate in report.fates {
      fate.is_home == (fate.wearer is not none and @crowd.body(:visitor(fate.number)).can(:swim))
    }
  }

  // The report has each body that left the beach, once, with its own wearer and pearls.
  claim if result is some(report) {
    (every fate in report.fates { (old self).is_true(fate) }) and every number: BodyNumber {
      report.fates.count(fate => fate.number == number)
        == if (old self).place(number) is :beach { 0 } else { 1 }
    }
  }

  // **Only a swimmer's pearls get home,** and all of those do.
  claim if result is some(report) {
    report.haul() == body_numbers.sum(number => (old self).pearls_saved(number))
      and report.previous_best == old @best_haul
      and @best_haul == max(old @best_haul, report.haul())
  }

  claim if result is some(report) {
    report.chores_left == (old @board).chores.count(chore => not chore.is_done)
  }

  // **A tide isn't perfect if anyone is left behind,** or any chore.
  claim if result is some(report) {
    report.is_perfect()
      == ((every chore in (old @board).chores { chore.is_done }) and every number: BodyNumber {
        (old self).place(number) is :beach or (old self).gets_home(number)
      })
  }

  // A tide that had great chores decides how many come next, and no other does.
  claim if result is some(report) {
    if old @board.voices >= 2 {
      report.next_great_chores() == @great_chores
        and @great_chores
          == if report.is_perfect() {
            min(old @great_chores + 1, 5)
          } else {
            max(old @great_chores - 1, 1)
          }
    } else {
      report.next_great_chores() is none and @great_chores == old @great_chores
    }
  }

  // The next tide has six chores to do, and no pearl, wearer or offer is carried over to it.
  claim if result is not none {
    @water == 0
      and @offers.list.is_empty()
      and @board.voices == 0
      and @board.chores.count(chore => not chore.is_done) == 6
      and every number: BodyNumber { @place(number) is :beach and @pearls(number) == 0 }
  }

  is_everyone_home =
    @places.any(place => place is :home(_)) and @places.all(place => place is :beach | :home(_))
  if @water < high_water and not is_everyone_home { return none }

  report = Report {
    tide: @tides_ended + 1,
    was_high: @water >= high_water,
    chores_left: @board.chores.count(chore => not chore.is_done),
    fates: @fates(),
    previous_best: @best_haul,
    great_chores: if @board.has_great_chores() { @great_chores } else { none },
  }

  @tides_ended += 1
  @best_haul = max(@best_haul, report.haul())
  if report.next_great_chores() is some(count) { @great_chores = count }
  @water = 0
  @offers.drop_all()
  @places = all_on_the_beach
  @pouches = [0; 6]
  @board = Board.post(edit @rng)
  report
}

fn Village.fates(self) -> List<Fate> {
  claim every fate in result { @is_true(fate) }
  claim every number: BodyNumber {
    result.count(fate => fate.number == number) == if @place(number) is :beach { 0 } else { 1 }
  }

  claim result.sum(fate => if fate.is_home { fate.pearls } else { 0 })
    == body_numbers.sum(number => @pearls_saved(number))

  var fates = List<Fate>()
  for at, number in body_numbers {
    invariant every other: BodyNumber {
      fates.count(fate => fate.number == other)
        == if other > at or @place(other) is :beach { 0 } else { 1 }
    }

    if @fate(number) is some(fate) { fates.push(fate) }
  }

  fates
}

fn Village.fate(self, number: BodyNumber) -> Fate? {
  pearls = @pearls(number)
  match @place(number) {
    :beach => none
    :abandoned => Fate { number, wearer: none, pearls, is_home: false }
    :home(wearer) => Fate { number, wearer, pearls, is_home: true }
    :worn(wearer) => {
      Fate { number, wearer, pearls, is_home: @crowd.body(:visitor(number)).can(:swim) }
    }
  }
}
