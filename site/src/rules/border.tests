import ./geometry { point }
import ./outline { slice }
import ./solids { Solid }

fn square(x: F64, y: F64, side: F64) -> List<Point> {
  [point(x, y), point(x + side, y), point(x + side, y + side), point(x, y + side)]
}

fn border_length(loops: List<List<Point>>) -> F64 {
  border_of(Outline { loops }).sum(piece => (piece.to - piece.from).length())
}

test "two squares that overlap have one border round both" {
  expect border_length([square(0.0, 0.0, 4.0), square(3.0, 2.0, 4.0)]).is_near(26.0, 1e-9)
}

test "a part that's inside another has no border, but a hole has" {
  expect border_length([square(0.0, 0.0, 4.0), square(1.0, 1.0, 1.0)]) == 16.0
  expect border_length([square(0.0, 0.0, 4.0), square(1.0, 1.0, 1.0).reversed()]) == 20.0
}

test "the border of any solid's slice has no loose ends" {
  mesh = each(Solid.all).mesh()
  for level in [0.7, 2.3, 3.9, 5.1, 6.3] {
    border = border_of(slice(mesh, level))
    expect not border.is_empty()
    expect border.all(piece => border.any(next => (next.from - piece.to).length() < 1e-4))
  }
}
