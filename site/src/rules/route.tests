import ./fixtures { ground_without }
import ./paving { columns, rows }

fn wall(x: Int, from_y: Int, to_y: Int) -> List<Stone> {
  List.filled_by(to_y - from_y + 1, i => Stone { x, y: from_y + i })
}

fn route_length(ground: Ground, from: Stone, goal: Stone) -> Int? {
  shortest_route(ground, from, goal).map(route => route.sum(step => step.length))
}

test "on open ground a route is as direct as it can be" (from: Stone, goal: Stone) {
  (across, down) = ((from.x - goal.x).abs(), (from.y - goal.y).abs())
  expect route_length(Ground(), from, goal) == 5 * max(across, down) + 2 * min(across, down)
}

test "a route goes round the nearer end of a wall, without cutting its corner" {
  ground = ground_without(wall(10, 8, 20))
  route = shortest_route(ground, Stone { x: 9, y: 9 }, Stone { x: 11, y: 9 })
  expect route == some([:north, :north, :east, :east, :south, :south])
}

test "there's no route through a wall that runs right across town" {
  ground = ground_without(wall(10, 0, rows - 1))
  expect shortest_route(ground, Stone { x: 2, y: 2 }, Stone { x: columns - 1, y: 2 }) is none
}

test "nobody slips between two stones that meet at a corner" {
  ground = ground_without([Stone { x: 1, y: 0 }, Stone { x: 0, y: 1 }])
  expect shortest_route(ground, Stone { x: 0, y: 0 }, Stone { x: 5, y: 5 }) is none
}

test "a closed stone can be left, but not reached" {
  (closed, open) = (Stone { x: 4, y: 4 }, Stone { x: 6, y: 4 })
  ground = ground_without([closed])
  expect route_length(ground, closed, open) == 10
  expect route_length(ground, open, closed) is none
}

test "a route is found wherever the stones are closed, or else there's none" (
  closed: List<Stone>,
  from: Stone,
  goal: Stone,
) {
  ground = ground_without(closed)
  var at = from
  for step in shortest_route(ground, from, goal) else return {
    at = at.after(step) else panic("the route leaves town")
    expect not closed.has(at)
  }

  expect at == goal
}
