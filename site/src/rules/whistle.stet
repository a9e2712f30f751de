// The warden's whistle, which calls the walkers who hear it to the stone where it's blown.
import ./crowd { ticks_per_second }
import ./paving { Stone }

// In stones, and in a straight line.
pub const earshot = 5

// After a blow, the warden needs this long to get their breath back.
pub const breath_ticks = 4 * ticks_per_second

pub data Blow { stone: Stone, tick: Int }

// What came of trying to blow it. The last four say what has closed the stone.
pub type Blowing = blown | too_soon | under_rope | under_outline | under_tree | under_house

pub fn carries(from: Stone, to: Stone) -> Bool { from.squared_distance(to) <= earshot * earshot }
