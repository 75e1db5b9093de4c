// How far the hips can be posed from the planted feet.
import ./body { shin_length, thigh_length }
import ./exercise { Exercise }
import ./geometry { Point, whole }
import ./reach { aim_leg, ankle_strain }
import ./timeline { Clip, Pose }

// The hips are posed no farther than this from a planted ankle. It spares a millimeter of rounding.
pub const leg_reach = thigh_length + shin_length - 1

// Dragging the hips stops short of pulling a planted foot off the ground.
pub fn within_reach(exercise: Exercise, number: Int, pose: Pose, wanted: Point) -> Point {
  reach = F64(leg_reach)
  planted = exercise.clips.filter(clip => clip.part.is_foot() and clip.is_active(number))
  var hips = wanted.vector()
  for _ in 0..8 {  // Drawing back toward one foot can overstretch the other leg.
    for clip in planted {
      ankle = clip.target(exercise.room, F64(pose.tilt(clip.part)))
      distance = hips.minus(ankle).length()
      if distance > reach { hips = ankle.part_way(hips, reach / distance) }
    }
  }

  // A tilted foot's ankle can come to its limit first, so the hips then go back toward their start.
  tilted = planted.filter(clip => pose.tilt(clip.part) != 0)
  (start, steps) = (pose.hips.vector(), whole(hips.minus(pose.hips.vector()).length()) + 1)
  for step in 0..steps {
    place = hips.part_way(start, F64(step) / F64(steps)).point()
    if not tilted.any(clip => overturns(exercise, clip, pose, place)) { return place }
  }

  pose.hips
}

// An ankle that's this many degrees past its limit has already let its foot go.
const loose_strain = 2.0

// Whether moving the hips would ask more of a planted foot's ankle than it has.
fn overturns(exercise: Exercise, clip: Clip, pose: Pose, hips: Point) -> Bool {
  (tilt, limits) = (F64(pose.tilt(clip.part)), exercise.limits)
  ankle = clip.target(exercise.room, tilt)
  before = ankle_strain(aim_leg(ankle.minus(pose.hips.vector()), limits), tilt, limits)
  before < loose_strain
    and ankle_strain(aim_leg(ankle.minus(hips.vector()), limits), tilt, limits) > before
}
