// The visitors as they really are, shaded and painted from back to front.
import browser
import colors
import ../rules/geometry { Point, Point3, crossing, direction, point, point3 }
import ../rules/mesh { Mesh }
import ../rules/solids { Solid }
import ./camera { Camera }
import ./ink { Pen, prepare, trace_loop }

pub type Half = above | below

// The light comes over the viewer's left shoulder.
const light = point3(-0.45, -0.6, 0.66)
const shade_count = 40

data Facet { corners: List<Point>, nearness: F64, shade: Size }

// Draws the part of the solid that's on one side of the plane, once it has moved by `shift`.
pub fn draw_half(pen: Pen, camera: Camera, mesh: Mesh, shift: Point3, half: Half, hue: F64) {
  shades = List.filled_by(shade_count, i => shade(hue, F64(i) / F64(shade_count)))
  pen.save()
  pen.reset_transform()
  pen.set_line_dash([])
  pen.line_width = 1
  for facet in visible_facets(camera, mesh, shift, half) {
    pen.begin_path()
    trace_loop(pen, facet.corners)
    pen.fill_style = shades[facet.shade]
    pen.fill()

    // Without this, the background shows through the hairline between two facets.
    pen.stroke_style = shades[facet.shade]
    pen.stroke()
  }

  pen.restore()
}

// Browsers are slow to read `oklch(…)`, and a frame has thousands of facets, so this converts it.
fn shade(hue: F64, brightness: F64) -> Text {
  chroma = direction(hue.to_radians()) * (0.15 - 0.3 * (brightness - 0.5).powi(2))
  "{colors.oklab(0.34 + 0.54 * brightness, chroma.x, chroma.y)}"
}

fn visible_facets(camera: Camera, mesh: Mesh, shift: Point3, half: Half) -> List<Facet> {
  corners = mesh.corners.map(corner => corner + shift)
  var facets = List<Facet>()
  for panel in mesh.panels {
    (a, b, c, d) = (corners[panel.a], corners[panel.b], corners[panel.c], corners[panel.d])
    normal = camera.view_of((c - a).cross(d - b)).normalize_or_zero()
    if normal.z <= 0.0 { continue }
    kept = clip([a, b, c, d], half)
    if kept.is_empty() { continue }
    brightness = (normal.dot(light) + 0.45) / 1.45
    facets.push(Facet {
      corners: kept.map(corner => camera.project(corner)),
      nearness: camera.view_of(a + b + c + d).z,
      shade: (brightness * F64(shade_count)).to_int_clamped(0, shade_count - 1),
    })
  }

  facets.sort_by(facet => facet.nearness)
  facets
}

// Cuts a polygon at the plane, and keeps one side.
fn clip(corners: [Point3], half: Half) -> List<Point3> {
  var kept = List<Point3>()
  for i, from in corners {
    to = corners[(i + 1) % corners.size]
    if (from.z < 0.0) == (half == :below) { kept.push(from) }
    if (from.z < 0.0) != (to.z < 0.0) { kept.push(Point3.of(crossing(from, to, 0.0), 0.0)) }
  }

  kept
}

// Fills a square canvas with a picture of the solid, the way up that it arrives.
pub fn draw_portrait(pen: Pen, solid: Solid, hue: F64) {
  size = prepare(pen)
  mesh = solid.mesh()
  (tilt, turn) = (1.25, 0.3)
  trial = Camera(Point3.zero(), Point.zero(), 1.0, tilt, turn)
  (low, high) = Mesh { corners: mesh.corners.map(corner => trial.view_of(corner)) }.bounds()
  scale = 0.9 * size / (high - low).xy().max_abs_component()
  center = point(size, size) / 2.0 - low.mix(high, 0.5).xy() * scale
  camera = Camera(Point3.zero(), center, scale, tilt, turn)
  draw_half(pen, camera, mesh, Point3.zero(), :above, hue)
}

test "a triangle that the plane cuts is split between the two halves" {
  triangle = [point3(0.0, 0.0, -1.0), point3(4.0, 0.0, 1.0), point3(0.0, 4.0, 1.0)]
  expect clip(triangle, :below) == [triangle[0], point3(2.0, 0.0, 0.0), point3(0.0, 2.0, 0.0)]
  expect clip(triangle, :above).size == 4
}
