// The figure's dots: where each is, and what dragging it does to the exercise.
import ./body { Foot, Part }
import ./contacts { level_place, slide }
import ./exercise { Exercise, is_reposed }
import ./foot { ankle_shift, on_foot }
import ./frames { Frame, solve_frame }
import ./geometry { Point, Vector, turned_near, whole }
import ./hip_reach { within_reach }
import ./joints { Joint }
import ./motion { Motion }
import ./posing { move_limb, move_trunk, set_tilt }
import ./shown { shown_pose }
import ./timeline { FrameNumber, Pose, steepest_tilt }

pub type Handle = shoulders | part(Part) | tilt(Foot)

pub fn Handle.label(self) -> Text {
  match self {
    :shoulders => "Shoulders"
    :part(part) => part.label
    :tilt(foot) => "Tilt the {foot.label.lower_ascii()}"
  }
}

// Where the dot is drawn. The feet are often side by side, so the far one is held by its toes.
pub fn Handle.place(self, frame: Frame) -> Point {
  match self {
    :shoulders => frame.body.shoulder
    :part(:far_foot) =>
      frame.body.far_leg.ankle.vector().plus(on_foot(190, frame.far_tilt, above: 60)).point()
    :part(part) => frame.body.place(part)
    :tilt(foot) => lever_end(frame.body.place(foot).vector(), foot, frame.tilt(foot)).point()
  }
}

// Where a drag is measured from. A dot is drawn a little off its part's place, which would add up.
pub fn Handle.origin(self, exercise: Exercise, number: Int) -> Point {
  if self is :part(part) { return shown_pose(exercise, number).place(part) }
  @place(solve_frame(Motion(exercise), number))
}

// A foot is tilted by a lever that runs back from its heel. The far one's is longer, to keep the
// two dots apart.
fn lever_end(ankle: Vector, foot: Foot, tilt: F64) -> Vector {
  ankle.plus(on_foot(if foot == :near_foot { -110 } else { -240 }, tilt))
}

// A planted part slides along its surface, for the whole of its clip.
pub fn drag(edit exercise: Exercise, number: FrameNumber, handle: Handle, to: Point) {
  // Moving a free hand or foot changes no other place in its key pose, and nothing else at all.
  claim if handle is :part(limb)
      and limb != :hips
      and (old exercise).clip_at(limb, number) is none {
    is_reposed(exercise, old exercise, number) and every was in old exercise.keys {
      every now in exercise.keys {
        if was.frame == number and now.frame == number { differs_only_at(now.pose, was.pose, limb) }
      }
    }
  }

  if handle is :part(part) and exercise.clip_at(part, number) is some(index) {
    return slide(edit exercise, index, level_place(exercise, part, number, to).x)
  }

  shown = shown_pose(exercise, number)
  match handle {
    :shoulders => move_trunk(edit exercise, number, shown, shown.hips, lean_toward(shown.hips, to))
    :tilt(foot) => set_tilt(edit exercise, number, foot, tilt_toward(exercise, number, foot, to))
    :part(:hips) => move_trunk(
      edit exercise,
      number,
      shown,
      within_reach(exercise, number, shown, to),
      shown.lean,
    )
    :part(limb) =>
      move_limb(edit exercise, number, shown, limb, Point { x: to.x, y: max(to.y, limb.clearance) })
  }
}

spec fn differs_only_at(a: Pose, b: Pose, limb: Part) -> Bool {
  a.lean == b.lean
    and a.near_tilt == b.near_tilt
    and a.far_tilt == b.far_tilt
    and every part: Part { part == limb or a.place(part) == b.place(part) }
}

fn lean_toward(hips: Point, shoulder: Point) -> Int {
  lean = turned_near(180.0 - shoulder.vector().minus(hips.vector()).direction(), 0.0)
  Joint.trunk.nearest_allowed(whole(lean))
}

// Finds the tilt that brings the end of a foot's lever nearest to a place.
fn tilt_toward(exercise: Exercise, number: Int, foot: Foot, to: Point) -> Int {
  shown = shown_pose(exercise, number).place(foot)
  is_planted = exercise.clip_at(foot, number) is not none
  level = level_place(exercise, foot, number, shown).vector()
  tilts = List.filled_by(2 * steepest_tilt + 1, it => it - steepest_tilt)
  tilts.min_by(tilt => {
    ankle = if is_planted { level.plus(ankle_shift(F64(tilt))) } else { shown.vector() }
    lever_end(ankle, foot, F64(tilt)).minus(to.vector()).length()
  }) else panic("there are tilts to choose from")
}
