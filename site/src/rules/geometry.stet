// The room is seen from the side, in millimeters. x grows the way that the figure faces, and y
// grows upward from the floor. A direction is in degrees: 0 is down, 90 is ahead and 180 is up.
import json { Json }

// Whatever is judged or saved is in whole millimeters, so that claims about it are exact.
pub data Point { x: Int, y: Int }
pub Point is Json

// The solver works without rounding, since a millimeter moves a nearly straight knee a long way.
pub data Vector { x: F64, y: F64 }

pub fn Point.vector(self) -> Vector { Vector { x: F64(@x), y: F64(@y) } }
pub fn Point.moved(self, x: Int, y: Int) -> Point { Point { x: @x + x, y: @y + y } }
pub fn Point.distance_to(self, other: Point) -> F64 { other.vector().minus(@vector()).length() }

pub fn Vector.toward(direction: F64, length: F64) -> Vector {
  Vector { x: length * direction.to_radians().sin(), y: -length * direction.to_radians().cos() }
}

pub fn Vector.plus(self, other: Vector) -> Vector { Vector { x: @x + other.x, y: @y + other.y } }
pub fn Vector.minus(self, other: Vector) -> Vector { Vector { x: @x - other.x, y: @y - other.y } }
pub fn Vector.length(self) -> F64 { (@x * @x + @y * @y).sqrt() }
pub fn Vector.direction(self) -> F64 { @x.atan2(-@y).to_degrees() }
pub fn Vector.point(self) -> Point { Point { x: whole(@x), y: whole(@y) } }

pub fn Vector.part_way(self, to: Vector, share: F64) -> Vector {
  Vector { x: @x + (to.x - @x) * share, y: @y + (to.y - @y) * share }
}

pub fn whole(number: F64) -> Int {
  claim if -1e5 <= number <= 1e5 { (F64(result) - number).abs() <= 0.51 }

  number.round().to_int_clamped(-1_000_000, 1_000_000)
}

pub proof fn whole_numbers_are_kept(number: F64, degrees: Int) {
  require -180 <= degrees <= 180 and number == F64(degrees)

  claim whole(number) == degrees
}

// Gives the same direction, written within half a turn of `middle`.
pub fn turned_near(direction: F64, middle: F64) -> F64 {
  direction - 360.0 * ((direction - middle) / 360.0).round()
}

pub spec fn squared_distance(a: Point, b: Point) -> Int {
  (b.x - a.x) * (b.x - a.x) + (b.y - a.y) * (b.y - a.y)
}

// The points are `length` apart, or less than a millimeter short of that.
pub spec fn are_apart(a: Point, b: Point, length: Int) -> Bool {
  (length - 1) * (length - 1) < squared_distance(a, b) <= length * length
}

// The direction from one point to another, as a protractor would read it, in hundredths of a
// degree. Only claims use it, so it shares nothing with the code that places the points.
pub fn measured(from: Point, to: Point) -> Int {
  hundredths((F64(to.x) - F64(from.x)).atan2(F64(from.y) - F64(to.y)).to_degrees())
}

pub fn hundredths(degrees: F64) -> Int {
  claim if -2000.0 <= degrees <= 2000.0 { (F64(result) - 100.0 * degrees).abs() <= 0.6 }

  (degrees * 100.0).round().to_int_clamped(-1_000_000, 1_000_000)
}

// Rounding turns a bone of 100 mm by up to a degree, and a longer one by less.
pub fn is_aimed(from: Point, to: Point, length: BoneLength, direction: F64) -> Bool {
  allowed = 10_000 / length
  (measured(from, to) - hundredths(direction) + allowed).floor_mod(36_000) <= 2 * allowed
}

pub type BoneLength = Int where 1 <= it <= 1000

// Finds the far end of a bone. Only its shorter side is rounded from the direction. The longer one
// comes from Pythagoras, so the length doesn't depend on how exact the sine is.
pub fn bone_end(start: Point, length: BoneLength, direction: F64) -> Point {
  claim are_apart(start, result, length)
  claim is_aimed(start, result, length, direction)

  aim = Vector.toward(direction, F64(length)).point()
  short = min(min(aim.x.abs(), aim.y.abs()), length)
  long = other_side(length, short)
  (across, up) = if aim.x.abs() < aim.y.abs() { (short, long) } else { (long, short) }
  end = start.moved(if aim.x < 0 { -across } else { across }, if aim.y < 0 { -up } else { up })

  // The prover can't follow a sine, so the aim is checked on every call.
  if not is_aimed(start, end, length, direction) { panic("a bone doesn't point where it's aimed") }
  end
}

pub fn other_side(length: BoneLength, side: Int) -> Int {
  require 0 <= side <= length

  claim (length - 1) * (length - 1) < side * side + result * result <= length * length
  claim result >= 0 and length * length < side * side + (result + 1) * (result + 1)

  (length * length - side * side).isqrt()
}
