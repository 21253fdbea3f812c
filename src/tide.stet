// The tide that rations a village's exchanges, and the account of how one ended.
import ./crowd { BodyNumber }
import ./names { Name }

pub const high_water = 16       // Every exchange raises the water by one.
pub const chorus_exchanges = 2  // A chorus counts as this many, however many speak.

// How many great chores a village posts. Five and the ordinary six take every exchange.
pub type GreatCount = Int where 1 <= it <= 5

// What became of a body that went up to the village. It has no wearer if it was abandoned.
pub data Fate { number: BodyNumber, wearer: Name?, pearls: Int, is_home: Bool }

pub data Report {
  tide: Int,
  was_high: Bool,  // If not, it ended early because everyone had swum home.
  chores_left: Int,
  fates: List<Fate>,
  previous_best: Int,
  great_chores: GreatCount? = none,  // how many it had, if it had any
}

// The pearls that got home.
pub fn Report.haul(self) -> Int {
  @fates.sum(fate => if fate.is_home { fate.pearls } else { 0 })
}

pub fn Report.is_perfect(self) -> Bool { @chores_left == 0 and @fates.all(fate => fate.is_home) }

// How many great chores come next, if this tide had any. A tide with none leaves that as it was.
pub fn Report.next_great_chores(self) -> GreatCount? {
  had = try @great_chores
  (if @is_perfect() { had + 1 } else { had - 1 }).clamp(1, 5)
}
