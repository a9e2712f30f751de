import ./outline { misjudged_stones }
import ./route { shortest_route }

test "every doorstep can be reached from the market" {
  doorstep = each(houses).doorstep
  expect shortest_route(bare_ground, Stone { x: 23, y: 15 }, doorstep) is not none
}

test "nobody can walk through a house or a tree" {
  for center in houses.map(house => house.center) + trees.map(tree => tree.center) {
    stone = Stone { x: center.x.round().to_int_clamped(), y: center.y.round().to_int_clamped() }
    expect not bare_ground.is_open(stone)
  }
}

test "the bare ground is closed just where a house or a tree touches it" {
  built = Outline { loops: houses.map(house => house.walls()) + trees.map(tree => tree.edge()) }
  expect misjudged_stones(built, stone => not bare_ground.is_open(stone)) == []
}
