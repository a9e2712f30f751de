// Finds the shortest route from one stone to another.
import ./paving { Ground, Step, Stone, stone_count }

// Whether someone who sets out from `from` may take all of these steps, and ends up at `goal`.
pub spec fn leads(ground: Ground, from: Stone, steps: [Step], goal: Stone) -> Bool {
  step = steps.first() else return from == goal
  next = from.after(step) else return false
  ground.allows(from, step) and leads(ground, next, steps[1..], goal)
}

pub spec fn length(steps: [Step]) -> Int { steps.sum(step => step.length) }

// Whether the route gets there, and no other that gets there is shorter.
pub spec fn is_shortest(ground: Ground, from: Stone, route: [Step], goal: Stone) -> Bool {
  leads(ground, from, route, goal) and every other: List<Step> {
    if leads(ground, from, other, goal) { length(route) <= length(other) }
  }
}

pub spec fn is_cut_off(ground: Ground, from: Stone, goal: Stone) -> Bool {
  every steps: List<Step> { not leads(ground, from, steps, goal) }
}

pub fn shortest_route(ground: Ground, from: Stone, goal: Stone) -> List<Step>? {
  claim if result is some(route) { is_shortest(ground, from, route, goal) }
  claim if result is none { is_cut_off(ground, from, goal) }

  distances = measure_distances(ground, goal)
  prove every steps: List<Step> {
    if leads(ground, from, steps, goal) { distances.is_within(from, length(steps)) }
  } by {
    if leads(ground, from, steps, goal) { no_walk_is_shorter(ground, distances, from, steps, goal) }
  }

  if distances.of(from) is none { return none }
  walk_downhill(ground, distances, from, goal)
}

// How far each stone is from the goal, by the best route that's been found so far.
type Distances { known: List<Size?> } where known.size == stone_count

fn Distances.of(self, stone: Stone) -> Size? { @known[stone.index()] }

spec fn Distances.is_within(self, stone: Stone, limit: Int) -> Bool {
  @of(stone) is some(distance) and distance <= limit
}

// Whether the stone that this step comes from already knows of the route through `stone`.
spec fn is_passed_on(ground: Ground, distances: Distances, stone: Stone, step: Step) -> Bool {
  distance = distances.of(stone) else return true
  from = stone.before(step) else return true
  not ground.allows(from, step) or distances.is_within(from, distance + step.length)
}

// Whether the stone's distance, if it has one, is borne out by a neighbor that's nearer the goal.
spec fn has_way_down(ground: Ground, distances: Distances, stone: Stone) -> Bool {
  distance = distances.of(stone) else return true
  any step: Step {
    ground.allows(stone, step)
      and stone.after(step) is some(next)
      and distances.is_within(next, distance - step.length)
  }
}

spec fn is_borne_out(ground: Ground, distances: Distances, goal: Stone) -> Bool {
  every stone: Stone { stone == goal or has_way_down(ground, distances, stone) }
}

spec fn is_settled(ground: Ground, distances: Distances, goal: Stone) -> Bool {
  distances.of(goal) == some(0) and every stone: Stone {
    every step: Step { is_passed_on(ground, distances, stone, step) }
  }
}

// Spreads out from the goal. Whenever a stone's distance improves, it waits its turn to tell its
// neighbors, and the distances are final once no stone is waiting.
fn measure_distances(ground: Ground, goal: Stone) -> Distances {
  claim is_settled(ground, result, goal) and is_borne_out(ground, result, goal)

  var distances = Distances { known: List.filled(stone_count, none) }
  distances.known[goal.index()] = 0
  var queue: List<Stone> = [goal], turn = 0
  while turn < queue.size {
    invariant 0 <= turn <= queue.size and distances.of(goal) == some(0)
    invariant is_borne_out(ground, distances, goal)
    invariant every stone: Stone {
      queue[turn..].has(stone) or every step: Step { is_passed_on(ground, distances, stone, step) }
    }

    stone = queue[turn]
    turn += 1
    tell_neighbors(ground, stone, edit distances, edit queue)
  }

  distances
}

fn tell_neighbors(
  ground: Ground,
  stone: Stone,
  edit distances: Distances,
  edit queue: List<Stone>,
) {
  claim every step: Step { is_passed_on(ground, distances, stone, step) }
  claim queue.size >= (old queue).size and queue[..(old queue).size] == old queue
  claim every other: Stone {
    distances.of(other) == (old distances).of(other) or queue[(old queue).size..].has(other)
  }

  claim every other: Stone {
    if (old distances).of(other) is some(before) { distances.is_within(other, before) }
  }

  claim every other: Stone {
    if has_way_down(ground, old distances, other) { has_way_down(ground, distances, other) }
  }

  distance = distances.of(stone) else return
  for step in Step.all {
    from = stone.before(step) else continue
    if distances.of(from) is some(known) and known <= distance + step.length { continue }
    if not ground.allows(from, step) { continue }
    distances.known[from.index()] = distance + step.length
    queue.push(from)
  }
}

// Whether the step brings the goal nearer by its whole length.
fn is_downhill(ground: Ground, distances: Distances, from: Stone, step: Step) -> Bool {
  next = from.after(step) else return false
  left = distances.of(next) else return false
  ground.allows(from, step) and distances.of(from) == some(left + step.length)
}

fn walk_downhill(ground: Ground, distances: Distances, from: Stone, goal: Stone) -> List<Step> {
  proved require is_settled(ground, distances, goal), is_borne_out(ground, distances, goal)
  proved require distances.of(from) is not none
  claim leads(ground, from, result, goal)
  claim distances.of(from) is some(distance) and length(result) == distance

  if from == goal { return [] }

  // Of several routes that are equally short, the one that heads straightest looks the most
  // natural.
  steps = Step.all.filter(step => is_downhill(ground, distances, from, step))
  prove not steps.is_empty()
  step = steps.min_by(step => from.after(step)?.squared_distance(goal) else 0)
    else panic("a stone's distance came from one of its neighbors")
  next = from.after(step) else panic("a step downhill stays in town")
  var route = walk_downhill(ground, distances, next, goal)
  route.insert(0, step)
  route
}

proof fn no_walk_is_shorter(
  ground: Ground,
  distances: Distances,
  from: Stone,
  steps: [Step],
  goal: Stone,
) {
  require is_settled(ground, distances, goal), leads(ground, from, steps, goal)
  claim distances.is_within(from, length(steps))

  if steps.first() is some(step) and from.after(step) is some(next) {
    no_walk_is_shorter(ground, distances, next, steps[1..], goal)
    prove is_passed_on(ground, distances, next, step)
  }
}
