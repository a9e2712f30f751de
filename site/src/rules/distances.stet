// Measures how far every stone is from a goal.
import ./paving { Ground, Step, Stone, stone_count }

// How far each stone is from the goal, by the best route that's been found so far.
pub type Distances { known: List<Size?> } where known.size == stone_count

pub fn Distances.of(self, stone: Stone) -> Size? { @known[stone.index()] }

pub spec fn Distances.is_within(self, stone: Stone, limit: Int) -> Bool {
  @of(stone) is some(distance) and distance <= limit
}

// Whether the stone that this step comes from already knows of the route through `stone`.
pub spec fn is_passed_on(ground: Ground, distances: Distances, stone: Stone, step: Step) -> Bool {
  distance = distances.of(stone) else return true
  from = stone.before(step) else return true
  not ground.allows(from, step) or distances.is_within(from, distance + step.length)
}

// Whether the stone's distance, if it has one, is borne out by a neighbor that's nearer the goal.
spec fn has_way_down(ground: Ground, distances: Distances, stone: Stone) -> Bool {
  distance = distances.of(stone) else return true
  any step: Step {
    ground.allows(stone, step)
      and stone.after(step) is some(next)
      and distances.is_within(next, distance - step.length)
  }
}

pub spec fn is_borne_out(ground: Ground, distances: Distances, goal: Stone) -> Bool {
  every stone: Stone { stone == goal or has_way_down(ground, distances, stone) }
}

pub spec fn is_settled(ground: Ground, distances: Distances, goal: Stone) -> Bool {
  distances.of(goal) == some(0) and every stone: Stone {
    every step: Step { is_passed_on(ground, distances, stone, step) }
  }
}

// Spreads out from the goal. Whenever a stone's distance improves, it waits its turn to tell its
// neighbors, and the distances are final once no stone is waiting.
pub fn measure_distances(ground: Ground, goal: Stone) -> Distances {
  claim is_settled(ground, result, goal) and is_borne_out(ground, result, goal)

  var distances = Distances { known: List.filled(stone_count, none) }
  distances.known[goal.index()] = 0
  var queue: List<Stone> = [goal], turn = 0
  while turn < queue.size {
    invariant 0 <= turn <= queue.size and distances.of(goal) == some(0)
    invariant every stone: Stone {
      queue[turn..].has(stone) or every step: Step { is_passed_on(ground, distances, stone, step) }
    }

    stone = queue[turn]
    turn += 1
    tell_neighbors(ground, stone, edit distances, edit queue)
  }

  distances
}

fn tell_neighbors(
  ground: Ground,
  stone: Stone,
  edit distances: Distances,
  edit queue: List<Stone>,
) {
  claim every step: Step { is_passed_on(ground, distances, stone, step) }
  claim queue.size >= (old queue).size and queue[..(old queue).size] == old queue
  claim every other: Stone {
    distances.of(other) == (old distances).of(other) or queue[(old queue).size..].has(other)
  }

  claim every other: Stone {
    if (old distances).of(other) is some(before) { distances.is_within(other, before) }
  }

  claim every other: Stone {
    if has_way_down(ground, old distances, other) { has_way_down(ground, distances, other) }
  }

  distance = distances.of(stone) else return
  for i, step in Step.all {
    // Telling one neighbor never undoes what an earlier one was told.
    invariant distances.of(stone) == some(distance)
    invariant every told in Step.all[..i] { is_passed_on(ground, distances, stone, told) }

    from = stone.before(step) else continue
    if distances.of(from) is some(known) and known <= distance + step.length { continue }
    if not ground.allows(from, step) { continue }
    distances.known[from.index()] = distance + step.length
    queue.push(from)
  }
}
