// A day that nobody plays, which goes by behind the page's first screen.
import ./day { Day }
import ./solids { Solid }
import ./town { Square }
import ./visit { Visit }
import ./visitor { Visitor }

pub fn parade() -> Day {
  // The first three are already part of the way through.
  Day.with_visits(:monday, 0, [
    visit(:ring, :west, 20.0, -135),
    visit(:teapot, :market, 10.0, -75),
    visit(:fork, :east, 165.0, -50),
    visit(:hand, :west, 190.0, 225),
    visit(:toadstool, :market, 0.0, 285),
    visit(:spring, :east, 0.0, 310),
    visit(:cube, :west, 40.0, 585),
    visit(:finger, :market, 150.0, 645),
  ])
}

fn visit(solid: Solid, square: Square, degrees: F64, arrival: Int) -> Visit {
  Visit(Visitor.in_square(solid, square, 16.0, degrees, arrival), [])
}
