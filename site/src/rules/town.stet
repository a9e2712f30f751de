// The town's plan, which never changes.
import math { pi }
import ./geometry { Point, center_of, point, polygon }
import ./outline { Outline }
import ./paving { Ground, Stone }

// Monday's visitors come down in the three open squares.
pub table Square | title: Str           | x: F64 {
  west           | "West Green"         | 10.5
  market         | "Market Square"      | 23.5
  east           | "Chromatistes Court" | 36.5
}

// By law every house in Flatland is a pentagon. Its door is in the side that faces the doorstep.
pub data House { center: Point, radius: F64, doorstep: Stone }

pub data Tree { center: Point, radius: F64 }

pub const houses: List<House> = [
  house(6.0, 2.2, 2.3, 7, 5),
  house(13.5, 1.8, 2.0, 14, 4),
  house(20.0, 2.1, 2.2, 20, 5),
  house(27.5, 1.8, 2.0, 27, 4),
  house(34.0, 2.1, 2.2, 34, 5),
  house(41.5, 2.2, 2.3, 40, 5),
  house(45.2, 9.0, 1.9, 42, 9),
  house(45.3, 16.0, 1.8, 43, 16),
  house(45.2, 23.0, 1.9, 42, 23),
  house(40.5, 28.9, 2.3, 39, 26),
  house(33.0, 29.2, 2.0, 33, 27),
  house(26.5, 28.9, 2.2, 26, 26),
  house(19.5, 29.2, 2.0, 20, 27),
  house(13.0, 28.9, 2.2, 13, 26),
  house(5.5, 28.8, 2.3, 7, 26),
  house(1.8, 22.0, 1.9, 5, 22),
  house(1.7, 15.0, 1.8, 4, 15),
  house(1.8, 8.5, 1.9, 5, 9),
]

pub const trees: List<Tree> = [
  tree(17.0, 9.0, 1.1),
  tree(17.0, 15.5, 0.9),
  tree(17.0, 22.0, 1.1),
  tree(30.0, 9.0, 1.1),
  tree(30.0, 15.5, 0.9),
  tree(30.0, 22.0, 1.1),
  tree(1.2, 1.6, 1.4),
  tree(46.0, 2.2, 1.3),
  tree(45.6, 29.4, 1.4),
  tree(1.0, 27.2, 1.1),
  tree(10.0, 0.8, 0.9),
  tree(23.9, 0.7, 0.9),
  tree(37.7, 0.7, 0.9),
  tree(9.3, 30.3, 0.9),
  tree(23.0, 30.4, 0.8),
  tree(36.6, 30.3, 0.9),
]

fn house(x: F64, y: F64, radius: F64, door_x: Int, door_y: Int) -> House {
  House { center: point(x, y), radius, doorstep: Stone { x: door_x, y: door_y } }
}

fn tree(x: F64, y: F64, radius: F64) -> Tree { Tree { center: point(x, y), radius } }

// The door is between the first corner and the last.
pub fn House.walls(self) -> List<Point> {
  facing = center_of(@doorstep) - @center
  polygon(@center, @radius, 5, facing.y.atan2(facing.x) + pi / 5.0)
}

pub fn Tree.edge(self) -> List<Point> { polygon(@center, @radius, 9, @center.x) }

pub const tree_stones = Outline { loops: trees.map(tree => tree.edge()) }.covered_stones()

// The ground on a day with no ropes and no visitors.
pub const bare_ground = lay_paving()

fn lay_paving() -> Ground {
  built = Outline { loops: houses.map(house => house.walls()) + trees.map(tree => tree.edge()) }
  var ground = Ground()
  ground.close(built.covered_stones())
  ground
}
