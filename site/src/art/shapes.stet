// Filled outlines, which the stage and the pose strip both draw. SVG's y grows downward, so a
// height in the room is written with its sign flipped.
import ../rules/geometry { Point, Vector, whole }

pub data Shape { path: Text, color: Literal }

pub fn coordinates(point: Vector) -> Text { "{whole(point.x)} {-whole(point.y)}" }

// A limb with round ends, which tapers from one radius to the other.
pub fn capsule(from: Point, from_radius: Int, to: Point, to_radius: Int, color: Literal) -> Shape {
  side = to.vector().minus(from.vector()).direction() + 90.0
  Shape { path: "M{cap(from, from_radius, side)}L{cap(to, to_radius, side + 180.0)}Z", color }
}

pub fn disc(center: Point, radius: Int, color: Literal) -> Shape {
  capsule(center, radius, center, radius, color)
}

// Half a circle, drawn as two quarters, since rounding would flatten a single arc.
fn cap(center: Point, radius: Int, start: F64) -> Text {
  [0.0, 90.0, 180.0]
    .map(turn => coordinates(center.vector().plus(Vector.toward(start + turn, F64(radius)))))
    .join("A{radius} {radius} 0 0 0 ")
}

pub fn block(left: Int, top: Int, width: Int, height: Int, color: Literal) -> Shape {
  Shape { path: "M{left} {-top}h{width}v{height}h{-width}Z", color }
}

// A smooth outline inside the given corners. Each is measured ahead of and above the origin, on
// something whose top points in the direction `up`.
pub fn blob(origin: Point, up: F64, corners: [(Int, Int)], color: Literal) -> Shape {
  smooth_inside(placed(origin, up, corners), color)
}

pub fn placed(origin: Point, up: F64, corners: [(Int, Int)]) -> List<Vector> {
  corners.map(((ahead, above)) => {
    origin.vector().plus(Vector.toward(up - 90.0, F64(ahead))).plus(Vector.toward(up, F64(above)))
  })
}

pub fn smooth_inside(points: [Vector], color: Literal) -> Shape {
  var path = "M{coordinates(points[points.size - 1].part_way(points[0], 0.5))}"
  for index, point in points {
    midpoint = point.part_way(points[(index + 1) % points.size], 0.5)
    path.add("Q{coordinates(point)} {coordinates(midpoint)}")
  }

  Shape { path: "{path}Z", color }
}

pub fn line_through(points: [Point]) -> Text {
  "M{points.map(point => coordinates(point.vector())).join("L")}"
}

expect block(10, 50, 30, 50, "red").path == "M10 -50h30v50h-30Z"

expect capsule(Point { x: 0, y: 100 }, 20, Point { x: 0, y: 0 }, 10, "red").path
  == "M20 -100A20 20 0 0 0 0 -120A20 20 0 0 0 -20 -100L-10 0A10 10 0 0 0 0 10A10 10 0 0 0 10 0Z"
