import ../rules/geometry { Vector }
import ../rules/joints { ArmAngles, Degrees, LegAngles, Posture }

// Reads back the place that a piece of a path ends at.
fn end_of(piece: Str) -> Vector {
  numbers = piece.words().list().map(it => it.to_float() else panic("that isn't a number"))
  Vector { x: numbers[numbers.size - 2], y: -numbers[numbers.size - 1] }
}

// A capsule is two half circles, and each is centered halfway between its own ends.
fn runs_between(shape: Shape, from: Point, to: Point) -> Bool {
  centers = shape.path.replace("M", "").replace("Z", "").split('L').list().map(cap => {
    places = cap.split('A').list().map(end_of)
    places[0].part_way(places[2], 0.5).point()
  })

  centers[0].distance_to(from) < 1.5 and centers[1].distance_to(to) < 1.5
}

fn has_capsule(shapes: [Shape], from: Point, to: Point, color: Literal) -> Bool {
  shapes.any(it => it.color == color and it.path.has('A') and runs_between(it, from, to))
}

test "the limbs are drawn on the skeleton's own bones, each in its side's colors" (
  degrees: [Degrees; 12],
) {
  angles = degrees.map(it => F64(it))
  body = Skeleton(Posture {
    hips: Point { x: 1000, y: 900 },
    lean: angles[0],
    near_leg: LegAngles { hip: angles[1], knee: angles[2], ankle: angles[3], toes: angles[11] },
    far_leg: LegAngles { hip: angles[4], knee: angles[5], ankle: angles[6] },
    near_arm: ArmAngles { shoulder: angles[7], elbow: angles[8] },
    far_arm: ArmAngles { shoulder: angles[9], elbow: angles[10] },
  })

  shapes = figure_shapes(body)
  for (side, leg, arm) in [
    (Side.near, body.near_leg, body.near_arm),
    (Side.far, body.far_leg, body.far_arm),
  ] {
    expect has_capsule(shapes, body.hips, leg.knee, side.trousers)
    expect has_capsule(shapes, leg.knee, leg.ankle, side.skin)
    expect has_capsule(shapes, body.shoulder, arm.elbow, side.skin)
    wrist = arm.elbow.vector().part_way(arm.hand.vector(), 0.8).point()
    expect has_capsule(shapes, arm.elbow, wrist, side.skin)
    expect has_capsule(shapes, wrist, arm.hand, side.skin)

    // The shoe has a corner just past each end of the sole, and one at its ball.
    shoe = shapes.first_where(it => it.color == side.shoe) else panic("no shoe is drawn")
    corners =
      shoe.path.split('Q').list()[1..].map(it => end_of(it.words().list()[..2].join(" ")).point())
    expect [leg.heel, leg.ball, leg.toe].all(end => corners.any(it => it.distance_to(end) < 10.0))
  }
}
