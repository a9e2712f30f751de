// The town, drawn as an old map.
import browser
import ../rules/geometry { center_of, point, polygon }
import ../rules/paving { Stone, columns, rows }
import ../rules/town { House, Square, Tree, houses, trees }
import ./ink {
  Pen, alarm, dark_ink, fill, gold, paper, stroke, tint, trace_circle, trace_line, trace_loop,
  write,
}

const lawn = "rgb(178 200 136 / 0.5)"
const house_colors = ["#e6bf9c", "#ead49e", "#d9b3a8", "#c6cbc4"]

pub fn draw_sheet(pen: Pen) {
  pen.begin_path()
  pen.rect(-0.5, -0.5, columns, rows)
  fill(pen, paper)
}

pub fn draw_paving(pen: Pen) {
  draw_lawns(pen)
  for square in Square.all { draw_square(pen, square) }
  draw_joints(pen)
}

fn draw_lawns(pen: Pen) {
  pen.begin_path()
  pen.rect(-0.5, -0.5, columns, rows)
  pen.round_rect(2.5, 3.0, columns - 6, rows - 7, 4)
  pen.fill_style = lawn
  pen.fill(fill_rule: :evenodd)
}

fn draw_square(pen: Pen, square: Square) {
  pen.begin_path()
  pen.round_rect(square.x - 5, 7.5, 10, 16, 2.5)
  fill(pen, tint(gold, 65.0, 0.07))
  stroke(pen, tint(gold, 50.0, 0.25), 0.05)
  write(pen, square.title, point(square.x, 24.3), 0.85, tint(gold, 42.0))
}

fn draw_joints(pen: Pen) {
  (east, south) = (F64(columns) - 0.5, F64(rows) - 0.5)
  pen.begin_path()
  for x in 1..columns {
    trace_line(pen, [point(F64(x) - 0.5, -0.5), point(F64(x) - 0.5, south)])
  }

  for y in 1..rows {
    trace_line(pen, [point(-0.5, F64(y) - 0.5), point(east, F64(y) - 0.5)])
  }

  stroke(pen, "rgb(110 90 50 / 0.09)", 0.04)
}

pub fn draw_buildings(pen: Pen) {
  for i, house in houses { draw_house(pen, house, house_colors[i % house_colors.size]) }
  for tree in trees { draw_tree(pen, tree) }
}

// A Flatland house has no roof to hide its rooms, and its door is a gap in the wall.
fn draw_house(pen: Pen, house: House, color: Str) {
  walls = house.walls()
  pen.begin_path()
  trace_line(pen, [house.center, center_of(house.doorstep)])
  stroke(pen, "#e4d6b4", 0.9)

  pen.begin_path()
  trace_loop(pen, walls)
  fill(pen, color)

  hall = walls.map(corner => house.center.mix(corner, 0.45))
  pen.begin_path()
  trace_line(pen, hall)
  for i, corner in walls { trace_line(pen, [corner, hall[i]]) }
  stroke(pen, "rgb(53 48 46 / 0.3)", 0.05)

  pen.begin_path()
  trace_line(pen, [walls[0].mix(walls[4], 0.3)].list() + walls + [walls[0].mix(walls[4], 0.7)])
  stroke(pen, dark_ink, 0.11)
}

// A no-entry sign fills the doorway. It's three stones wide, so that it shows on a phone, and it
// stands back from the doorstep, where it would hide what's in the way.
pub fn draw_door_marks(pen: Pen, doorsteps: Set<Stone>) {
  for house in houses {
    if not doorsteps.has(house.doorstep) { continue }
    center = house.center.mix(center_of(house.doorstep), 0.3)
    pen.begin_path()
    trace_circle(pen, center, 1.5)
    stroke(pen, "white", 0.4)
    fill(pen, alarm)

    pen.begin_path()
    pen.rect(center.x - 1.05, center.y - 0.3, 2.1, 0.6)
    fill(pen, "white")
  }
}

fn draw_tree(pen: Pen, tree: Tree) {
  pen.begin_path()
  for leaf in polygon(tree.center, tree.radius * 0.62, 7, tree.center.y) {
    trace_circle(pen, leaf, tree.radius * 0.4)
  }

  trace_circle(pen, tree.center, tree.radius * 0.6)
  stroke(pen, "#4f6b45", 0.14)
  fill(pen, "#93b07a")

  pen.begin_path()
  for twig in polygon(tree.center, tree.radius * 0.55, 7, tree.center.y) {
    trace_line(pen, [tree.center, twig])
  }

  stroke(pen, "#6c8a5a", 0.05)
}
