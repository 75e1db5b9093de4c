// Where a tilted foot is. Above 0 its heel is up, and below 0 its toes are.
import ./body { ankle_height, heel_setback, heel_to_ball }
import ./geometry { Vector }

// The place that's this far along the straight sole from the heel, measured from the ankle.
pub fn on_sole(along: Int, tilt: F64) -> Vector {
  Vector.toward(90.0 - tilt, F64(along - heel_setback))
    .plus(Vector.toward(-tilt, F64(ankle_height)))
}

// How far a tilt moves the ankle of a planted foot, which turns about its ball or its heel.
pub fn ankle_shift(tilt: F64) -> Vector {
  pivot = if tilt > 0.0 { heel_to_ball } else { 0 }
  on_sole(pivot, 0.0).minus(on_sole(pivot, tilt))
}

expect ankle_shift(0.0) == Vector { x: 0.0, y: 0.0 }

// On end, the ankle is 80 mm ahead of the ball and 120 above it, or 80 behind the heel and 60
// above.
expect ankle_shift(90.0).minus(Vector { x: 200.0, y: 40.0 }).length() < 1e-9
expect ankle_shift(-90.0).minus(Vector { x: -140.0, y: -20.0 }).length() < 1e-9
