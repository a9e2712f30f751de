// The warden's whistle, which calls the walkers who hear it to the stone where it's blown.
import ./clock { ticks_per_second }
import ./paving { Stone, columns, stone_count }

// In stones, and in a straight line.
pub const earshot = 5

// After a blow, the warden needs this long to get their breath back.
pub const breath_ticks = 4 * ticks_per_second

pub data Blow { stone: Stone, tick: Int }

// What may have closed a stone.
pub table Obstacle | title: Str {
  rope             | "A rope"
  outline          | "An outline"
  tree             | "A tree"
  house            | "A house"
}

pub type Blowing = blown | too_soon | refused(obstacle: Obstacle)

pub fn carries(from: Stone, to: Stone) -> Bool { from.squared_distance(to) <= earshot * earshot }

pub fn stones_in_earshot(from: Stone) -> List<Stone> {
  List
    .filled_by(stone_count, i => Stone { x: i % columns, y: i / columns })
    .filter(stone => carries(from, stone))
}
