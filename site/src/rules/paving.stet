// The town is paved with square stones, and its citizens walk from one stone to the next.
// Everything in Flatland is measured in stones, with x running east and y running south.

pub const columns = 48
pub const rows = 32
pub const stone_count = columns * rows

pub type Column = Int where 0 <= it < columns
pub type Row = Int where 0 <= it < rows

pub data Stone { x: Column, y: Row }

// A step's length is in fifths of a stone, so a diagonal counts as 1.4 stones.
pub table Step | dx: Int | dy: Int | length: Int {
  east         | 1       | 0       | 5
  south        | 0       | 1       | 5
  west         | -1      | 0       | 5
  north        | 0       | -1      | 5
  south_east   | 1       | 1       | 7
  south_west   | -1      | 1       | 7
  north_west   | -1      | -1      | 7
  north_east   | 1       | -1      | 7
}

pub table Step.opposite(self) -> Step {
  :east       => :west
  :south      => :north
  :west       => :east
  :north      => :south
  :south_east => :north_west
  :south_west => :north_east
  :north_west => :south_east
  :north_east => :south_west
}

claim every step: Step {
  step.opposite().dx == -step.dx and step.opposite().dy == -step.dy
}

// "Shortest" is measured in these steps. There's one to each of the eight stones around, and no
// others.
claim every dx in -1..=1 {
  every dy in -1..=1 {
    (dx == 0 and dy == 0) or any step: Step { step.dx == dx and step.dy == dy }
  }
}

claim every step: Step {
  max(step.dx.abs(), step.dy.abs()) == 1
    and step.length == if step.dx == 0 or step.dy == 0 { 5 } else { 7 }
}

// This is none beyond the edge of the town.
pub fn Stone.at(x: Int, y: Int) -> Stone? {
  claim (result is not none) == (0 <= x < columns and 0 <= y < rows)
  claim if result is some(stone) { stone.x == x and stone.y == y }

  Stone { x: try Column.of(x), y: try Row.of(y) }
}

pub fn Stone.after(self, step: Step) -> Stone? {
  claim every to: Stone {
    (result == some(to)) == (to.x - @x == step.dx and to.y - @y == step.dy)
  }

  Stone.at(@x + step.dx, @y + step.dy)
}

pub fn Stone.before(self, step: Step) -> Stone? { Stone.at(@x - step.dx, @y - step.dy) }

// Where the stone is kept in a list that has an item for each one.
pub fn Stone.index(self) -> Int { @y * columns + @x }

pub fn Stone.squared_distance(self, other: Stone) -> Int {
  (@x - other.x) * (@x - other.x) + (@y - other.y) * (@y - other.y)
}

pub fn Stone.is_beside(self, other: Stone) -> Bool {
  claim result == (max((@x - other.x).abs(), (@y - other.y).abs()) == 1)

  0 < @squared_distance(other) <= 2
}

// Which stones can be walked on at one moment. It has no notion of time, so whoever plans a route
// over it can't know the future.
pub type Ground { closed: List<Bool> } where closed.size == stone_count

pub fn Ground.new() -> Ground {
  claim every stone: Stone { result.is_open(stone) }

  Ground { closed: List.filled(stone_count, false) }
}

pub fn Ground.is_open(self, stone: Stone) -> Bool { not @closed[stone.index()] }

pub fn Ground.close(edit self, stones: [Stone]) {
  claim every stone: Stone {
    @is_open(stone) == ((old self).is_open(stone) and not stones.has(stone))
  }

  for stone in stones { @closed[stone.index()] = true }
}

// A step has to end on an open stone, and a diagonal one can't cut the corner of a closed stone.
// It may begin on a closed one, so that someone can duck out from under a rope that's just been
// laid.
pub fn Ground.allows(self, from: Stone, step: Step) -> Bool {
  spec end = Stone.at(from.x + step.dx, from.y + step.dy)

  // Every stone that the step passes over is open, and only a closed one ever forbids it.
  claim result
    == (end is some(last) and every stone: Stone {
      stone == from
        or (stone.x != from.x and stone.x != last.x)
        or (stone.y != from.y and stone.y != last.y)
        or @is_open(stone)
    })

  to = from.after(step) else return false
  if not @is_open(to) { return false }
  if step.dx == 0 or step.dy == 0 { return true }
  @is_open(Stone { x: to.x, y: from.y }) and @is_open(Stone { x: from.x, y: to.y })
}
