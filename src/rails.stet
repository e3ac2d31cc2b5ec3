// Where the rail runs in the picture. It's laid out from shapes alone, so that the picture can't
// give a size away.
import math { pi, tau }
import ./dots { Point }
import ./piece { Shape }

// These are in dots.
const tallest_loop = 12.0
const tallest_hill = 8.0
const deepest_drop = 7.0

// One piece's length of rail, from `start` to a joint that's `width` further right and `fall`
// lower.
pub data Rail { shape: Shape, start: Point, width: F64, fall: F64 }

// Joins the shapes end to end from `left`, and makes the drops shallow enough to stay above
// `floor`.
pub fn lay_out(shapes: [Shape], left: Int, width: Int, floor: Int) -> List<Rail> {
  drops = max(shapes.count(shape => shape is :drop), 1)
  depth = min(((F64(floor) - tallest_loop) / F64(drops)).floor(), deepest_drop)

  var laid = List<Rail>(), start = first_joint(left)
  for shape in shapes {
    rail = Rail { shape, start, width: F64(width), fall: if shape is :drop { depth } else { 0.0 } }
    laid.push(rail)
    start = rail.point(1.0)
  }

  laid
}

// The track starts just low enough for a loop to fit above it.
pub fn first_joint(left: Int) -> Point { Point { x: F64(left), y: tallest_loop } }

// `along` goes from 0 at the rail's start to 1 at its end.
pub fn Rail.point(self, along: F64) -> Point {
  (x, y) = match @shape {
    :drop => (@width * along, @fall * (along * pi / 2.0).sin().powi(2))
    :hill => (@width * along, -min(tallest_hill, @width * 0.6) * (along * pi).sin().powi(2))
    :brake => (@width * along, 0.0)
    :loop => loop_offset(@width, along)
  }

  Point { x: @start.x + x, y: @start.y + y }
}

// A loop is a straight run to the middle, a circle, and a straight run out.
fn loop_offset(width: F64, along: F64) -> (F64, F64) {
  straight = 0.2
  middle = width / 2.0
  if along < straight { return (middle * along / straight, 0.0) }
  if along > 1.0 - straight { return (width - middle * (1.0 - along) / straight, 0.0) }

  radius = min(tallest_loop / 2.0, middle - 1.0)
  angle = tau * (along - straight) / (1.0 - 2.0 * straight)
  (middle + radius * angle.sin(), radius * (angle.cos() - 1.0))
}

test "the rail is unbroken, and stays in the picture" (shapes: List<Shape>) {
  var previous = first_joint(0)
  for rail in lay_out(shapes, 0, each(8, 18), 31) {
    for step in 0..=50 {
      point = rail.point(F64(step) / 50.0)
      expect (point.x - previous.x).abs() < 1.5 and (point.y - previous.y).abs() < 1.5
      expect 0.0 <= point.y.round() <= 31.0
      previous = point
    }
  }
}
