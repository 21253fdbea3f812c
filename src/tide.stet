// The tide that rations a village's exchanges, and the account of how one ended.
import ./crowd { BodyNumber }
import ./names { Name }

pub const high_water = 16       // Every exchange raises the water by one.
pub const chorus_exchanges = 2  // A chorus counts as this many, however many speak.

// What became of a body that went up to the village. It has no wearer if it was abandoned.
pub data Fate { number: BodyNumber, wearer: Name?, pearls: Int, is_home: Bool }

pub data Report {
  tide: Int,
  was_high: Bool,  // If not, it ended early because everyone had swum home.
  chores_left: Int,
  fates: List<Fate>,
  previous_best: Int,
}

// The pearls that got home.
pub fn Report.haul(self) -> Int {
  @fates.sum(fate => if fate.is_home { fate.pearls } else { 0 })
}

pub fn Report.is_perfect(self) -> Bool { @chores_left == 0 and @fates.all(fate => fate.is_home) }
