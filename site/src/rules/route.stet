// Finds the shortest route from one stone to another.
import ./distances { Distances, is_borne_out, is_settled, measure_distances }
import ./paving { Ground, Step, Stone }

// Whether someone who sets out from `from` may take all of these steps, and ends up at `goal`.
pub spec fn leads(ground: Ground, from: Stone, steps: [Step], goal: Stone) -> Bool {
  step = steps.first() else return from == goal
  next = from.after(step) else return false
  ground.allows(from, step) and leads(ground, next, steps[1..], goal)
}

pub spec fn length(steps: [Step]) -> Int { steps.sum(step => step.length) }

// Whether the route gets there, and no other that gets there is shorter.
pub spec fn is_shortest(ground: Ground, from: Stone, route: [Step], goal: Stone) -> Bool {
  leads(ground, from, route, goal) and every other: List<Step> {
    if leads(ground, from, other, goal) { length(route) <= length(other) }
  }
}

pub spec fn is_cut_off(ground: Ground, from: Stone, goal: Stone) -> Bool {
  every steps: List<Step> { not leads(ground, from, steps, goal) }
}

pub fn shortest_route(ground: Ground, from: Stone, goal: Stone) -> List<Step>? {
  claim if result is some(route) { is_shortest(ground, from, route, goal) }
  claim if result is none { is_cut_off(ground, from, goal) }

  route_by(ground, measure_distances(ground, goal), from, goal)
}

fn route_by(ground: Ground, distances: Distances, from: Stone, goal: Stone) -> List<Step>? {
  proved require is_settled(ground, distances, goal), is_borne_out(ground, distances, goal)
  claim if result is some(route) { is_shortest(ground, from, route, goal) }
  claim if result is none { is_cut_off(ground, from, goal) }

  prove every steps: List<Step> {
    if leads(ground, from, steps, goal) { distances.is_within(from, length(steps)) }
  } by {
    if leads(ground, from, steps, goal) { no_walk_is_shorter(ground, distances, from, steps, goal) }
  }

  if distances.of(from) is none { return none }
  walk_downhill(ground, distances, from, goal)
}

// Finds who has a way over one ground, with at most one search for each goal. It only borrows the
// ground, so it's cheap to make one for a single walker.
pub type Survey { pub readonly ground: read Ground, searched: Map<Stone, Distances> = Map() }
  claim every goal, distances in @searched {
    is_settled(@ground, distances, goal) and is_borne_out(@ground, distances, goal)
  }

pub fn Survey.new(ground: Ground) -> Survey { Survey { ground } }

// Whether there's any route at all. `hint` is tried first, which saves a search if it still serves.
pub fn Survey.has_way(edit self, from: Stone, goal: Stone, hint: [Step]) -> Bool {
  claim result == not is_cut_off(@ground, from, goal)
  claim identical(@ground, old @ground)

  if still_leads(@ground, from, hint, goal) { return true }
  if not @searched.has(goal) { @searched[goal] = measure_distances(@ground, goal) }
  route_by(@ground, @searched[goal], from, goal) is not none
}

fn still_leads(ground: Ground, from: Stone, steps: [Step], goal: Stone) -> Bool {
  claim result == leads(ground, from, steps, goal)

  var at = from
  for i, step in steps {
    invariant leads(ground, from, steps, goal) == leads(ground, at, steps[i..], goal)

    if not ground.allows(at, step) { return false }
    at = at.after(step) else panic("an allowed step stays in town")
  }

  at == goal
}

// Whether the step brings the goal nearer by its whole length.
fn is_downhill(ground: Ground, distances: Distances, from: Stone, step: Step) -> Bool {
  next = from.after(step) else return false
  left = distances.of(next) else return false
  ground.allows(from, step) and distances.of(from) == some(left + step.length)
}

fn walk_downhill(ground: Ground, distances: Distances, from: Stone, goal: Stone) -> List<Step> {
  proved require is_settled(ground, distances, goal), is_borne_out(ground, distances, goal)
  proved require distances.of(from) is not none
  claim leads(ground, from, result, goal)
  claim distances.of(from) is some(distance) and length(result) == distance

  if from == goal { return [] }

  steps = Step.all.filter(step => is_downhill(ground, distances, from, step))

  // The distances are settled and borne out, so the walk never comes to a dead end.
  prove not steps.is_empty()

  // Of several routes that are equally short, the straightest looks the most natural.
  step = steps.min_by(step => from.after(step)?.squared_distance(goal) else 0)
    else panic("a stone's distance came from one of its neighbors")
  next = from.after(step) else panic("a step downhill stays in town")
  var route = walk_downhill(ground, distances, next, goal)
  route.insert(0, step)
  route
}

proof fn no_walk_is_shorter(
  ground: Ground,
  distances: Distances,
  from: Stone,
  steps: [Step],
  goal: Stone,
) {
  require is_settled(ground, distances, goal), leads(ground, from, steps, goal)
  claim distances.is_within(from, length(steps))

  if steps.first() is some(step) and from.after(step) is some(next) {
    no_walk_is_shorter(ground, distances, next, steps[1..], goal)
  }
}
