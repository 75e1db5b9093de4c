// The foot: where its parts are at a tilt, how it turns while it's planted, and how it's kept out
// of the ground while it's free. At a tilt above 0 its heel is up, and below 0 its toes are.
import ./body { ankle_height, heel_setback, heel_to_ball, sole_length, toes_length }
import ./geometry { Vector }
import ./joints { LegAngles, Limits, is_leg_within }
import ./reach { aim_leg, ankle_of, solve_leg }
import ./room { Room, Surface }

// The place that's this far along the straight sole from the heel, and this far above it, measured
// from the ankle.
pub fn on_foot(along: Int, tilt: F64, above: Int = 0) -> Vector {
  Vector.toward(90.0 - tilt, F64(along - heel_setback))
    .plus(Vector.toward(-tilt, F64(ankle_height - above)))
}

// How far a tilt moves the ankle of a planted foot, which turns about its ball or its heel.
pub fn ankle_shift(tilt: F64) -> Vector {
  pivot = if tilt > 0.0 { heel_to_ball } else { 0 }
  on_foot(pivot, 0.0).minus(on_foot(pivot, tilt))
}

expect ankle_shift(0.0) == Vector { x: 0.0, y: 0.0 }

// On end, the ankle is 80 mm ahead of the ball and 120 above it, or 80 behind the heel and 60
// above.
expect ankle_shift(90.0).minus(Vector { x: 200.0, y: 40.0 }).length() < 1e-9
expect ankle_shift(-90.0).minus(Vector { x: -140.0, y: -20.0 }).length() < 1e-9

// With the heel up, a planted foot's toes lie flat.
pub fn with_flat_toes(leg: LegAngles, lean: F64, tilt: F64) -> LegAngles {
  LegAngles { ..leg, toes: max(min(leg.tilt(lean), tilt), 0.0) }
}

pub data FootPlace { ankle: Vector, tilt: F64, planted_on: Surface? = none }

// A free foot has come `share` of the way from one place to the next.
pub data Stride { from: FootPlace, to: FootPlace, share: F64 }

// The height of what's under a free foot. Between the floor and the step, it only changes while the
// foot is beyond the step's edge, and does so gradually, so that nothing jumps there.
pub fn Stride.ground(self, now: FootPlace, room: Room) -> F64 {
  (start, end) = (@from.ground(room), @to.ground(room))
  (first, last) = (@from.gap_to_step(room), @to.gap_to_step(room))
  progress = if first == last { @share } else { (now.gap_to_step(room) - first) / (last - first) }
  start + (end - start) * progress.clamp(0.0, 1.0)
}

fn FootPlace.ground(self, room: Room) -> F64 {
  if @planted_on is some(surface) { return F64(room.prop(surface).top) }
  is_over = room.step.is_present and @ankle.y > F64(room.step.top) and @gap_to_step(room) == 0.0
  if is_over { F64(room.step.top) } else { 0.0 }
}

// How far the foot's lower end, its toes or its heel, is from being over the step.
fn FootPlace.gap_to_step(self, room: Room) -> F64 {
  (along, length) = if @tilt > 0.0 { (heel_to_ball, toes_length) } else { (0, 0) }
  x = @ankle.x + on_foot(along, @tilt).x - F64(room.step.left)
  max(max(-F64(length) - x, x - F64(Surface.step.length)), 0.0)
}

// A degree lowers no part of a foot by over 4 mm. The rest allows for an ankle at its limit.
const most_rise_a_degree = 10.0

// A free foot turns about its ankle, and this makes up for how far that takes it into `ground`,
// which is measured from the hips. A foot that would be inside something anyway stays there, for
// the check to find, and one that's nearly level moves as a level one does.
pub fn clear_of(ground: F64, leg: LegAngles, lean: F64, tilt: F64, limits: Limits) -> LegAngles {
  proved require is_leg_within(leg, limits)

  claim is_leg_within(result, limits)

  lowest = min(sole_height(leg, lean, 0), sole_height(leg, lean, sole_length))
  highest = min(lowest + most_rise_a_degree * tilt.abs(), ankle_of(leg, lean).y - F64(heel_setback))
  kept_above(min(ground, highest), leg, lean, tilt, limits)
}

// The foot rises as far as its heel or its ball needs to, and its toes bend as far as their tip
// does.
fn kept_above(ground: F64, solved: LegAngles, lean: F64, tilt: F64, limits: Limits) -> LegAngles {
  proved require is_leg_within(solved, limits)

  claim is_leg_within(result, limits)

  var angles = solved
  for _ in 0..8 {  // Rising bends the knee, which can tip a foot whose ankle is at its limit.
    depth = ground - min(sole_height(angles, lean, 0), sole_height(angles, lean, heel_to_ball))
    if depth < 0.1 { break }
    raised = ankle_of(angles, lean).plus(Vector { x: 0.0, y: depth })
    angles = solve_leg(aim_leg(raised, limits), lean, limits, tilt: tilt)
  }

  if sole_height(angles, lean, heel_to_ball + toes_length) >= ground { return angles }
  room_below = max(sole_height(angles, lean, heel_to_ball) - ground, 0.0)
  slope = min(room_below / F64(toes_length), 1.0).asin().to_degrees()
  LegAngles { ..angles, toes: max(angles.tilt(lean) - slope, 0.0) }
}

// The height of a place on the straight sole, measured from the hips.
fn sole_height(angles: LegAngles, lean: F64, along: Int) -> F64 {
  ankle_of(angles, lean).y + on_foot(along, angles.tilt(lean)).y
}
