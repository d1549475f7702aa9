// Machine parts, each a flat outline that's given a thickness and seen from a little above.

const full_turn = 6.283185307179586

// How much the view shortens whatever runs from front to back.
const tilt = 0.36

// Square parts are turned by this much of a turn, so that two of their sides show.
const skew = 0.02

// Seen from directly above, with y toward the viewer.
data Point { x: F64, y: F64 }

// The outline and the holes all run clockwise.
data Plan { outline: List<Point>, holes: List<List<Point>> = [] }

pub type Shape =
  | gear
  | flange
  | nut
  | rotor
  | bearing
  | gasket
  | block
  | lid
  | crate
  | disc
  | pan
  | bed

pub fn shape_of_library(id: Int) -> Shape {
  shapes = [Shape.gear, :flange, :nut, :rotor, :bearing, :gasket]
  shapes[(id - 1).floor_mod(shapes.size)]
}

fn polar(radius: F64, turns: F64) -> Point {
  Point { x: radius * (turns * full_turn).cos(), y: radius * (turns * full_turn).sin() }
}

fn ring(corners: Size, radius: fn(Int) -> F64) -> List<Point> {
  List.filled_by(corners, i => polar(radius(i), F64(i) / F64(corners) + skew))
}

fn polygon(corners: Size, radius: F64) -> List<Point> { ring(corners, _ => radius) }

fn bolt_holes(count: Size, distance: F64, radius: F64) -> List<List<Point>> {
  polygon(count, distance)
    .map(center => polygon(12, radius).map(it => Point { x: center.x + it.x, y: center.y + it.y }))
}

fn Shape.plan(self) -> Plan {
  match self {
    :gear => Plan {
      outline: ring(48, i => if i % 4 < 2 { 43.0 } else { 34.0 }),
      holes: [polygon(16, 12.0)],
    }
    :flange => Plan {
      outline: polygon(36, 42.0),
      holes: bolt_holes(6, 31.0, 4.5) + [polygon(20, 16.0)],
    }
    :nut => Plan { outline: polygon(6, 40.0), holes: [polygon(24, 20.0)] }
    :rotor => Plan {
      outline: ring(50, i => 34.0 + 9.0 * (F64(i) / 10.0 * full_turn).cos()),
      holes: [polygon(4, 13.0)],
    }
    :bearing => Plan {
      outline: polygon(36, 41.0),
      holes: bolt_holes(12, 32.0, 4.5) + [polygon(28, 23.0)],
    }
    :gasket => Plan {
      outline: polygon(4, 45.0),
      holes: bolt_holes(4, 32.0, 4.0) + [polygon(20, 18.0)],
    }
    :block => Plan { outline: polygon(4, 42.0) }
    :lid => Plan { outline: polygon(4, 70.0) }
    :crate => Plan { outline: polygon(4, 70.0), holes: [polygon(4, 62.0)] }
    :disc => Plan { outline: polygon(48, 60.0) }
    :pan => Plan { outline: polygon(48, 64.0), holes: [polygon(48, 56.0)] }
    :bed => Plan {
      outline: polygon(4, 84.0),
      holes: bolt_holes(4, 66.0, 5.0) + [polygon(32, 34.0)],
    }
  }
}

// A face's name is its class in the style sheet.
pub type Light = top | lit | shaded
pub data Face { path: Text, light: Light }

// Returns the faces that can be seen, farthest first. The middle of the top face is at the origin.
pub fn faces(shape: Shape, thickness: F64) -> List<Face> {
  plan = shape.plan()

  // The inside of a hole faces the other way.
  inner = plan.holes.flat_map(hole => visible_walls(hole.reversed(), thickness))
  outer = visible_walls(plan.outline, thickness)
  loops = [plan.outline] + plan.holes
  top = loops.map(points => closed_path(points.map(it => on_paper(it, 0.0)))).join("")
  inner + outer + [Face { path: top, light: :top }]
}

// A wall that faces the viewer runs from right to left.
fn visible_walls(points: [Point], thickness: F64) -> List<Face> {
  edges(points)
    .filter(((from, to)) => to.x < from.x)
    .sorted_by(((from, to)) => from.y + to.y)
    .map(((from, to)) => wall(from, to, thickness))
}

fn edges(points: [Point]) -> List<(Point, Point)> {
  List.filled_by(points.size, i => (points[i], points[(i + 1) % points.size]))
}

fn wall(from: Point, to: Point, thickness: F64) -> Face {
  corners = [
    on_paper(from, 0.0),
    on_paper(to, 0.0),
    on_paper(to, thickness),
    on_paper(from, thickness),
  ]
  Face { path: closed_path(corners), light: if to.y > from.y { :shaded } else { :lit } }
}

fn on_paper(point: Point, depth: F64) -> Text {
  "{point.x.to_fixed(1)} {(point.y * tilt + depth).to_fixed(1)}"
}

fn closed_path(corners: [Text]) -> Text { "M{corners.join("L")}Z" }

test "a block shows two walls, and then its top" {
  expect faces(:block, 10.0).map(face => face.light) == [:lit, :shaded, :top]
}

test "an open crate shows its two far walls from inside as well" {
  expect faces(:crate, 10.0).size == 5
}
