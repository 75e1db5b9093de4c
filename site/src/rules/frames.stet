// Solves every frame of an exercise, and judges its contacts and its balance.
import ./balance {
  Balance, Support, back_of, balance_over, base_of, footing, front_of, has_footing, spans,
}
import ./body {
  Leg, Part, Skeleton, ankle_height, heel_setback, heel_to_ball, is_center_of, measures_within,
  sole_length,
}
import ./exercise { Exercise }
import ./geometry { Point }
import ./joints { Posture, is_within }
import ./motion { Motion, tilt_at }
import ./room { Room, top_of }
import ./timeline { Clip, place_of }

// Each clip that's active on this frame is either planted or out of reach. The tilts are the ones
// that are asked for, which the body may not be able to take.
pub data Frame {
  number: Int,
  near_tilt: F64,
  far_tilt: F64,
  posture: Posture,
  body: Skeleton,
  center: Point,
  planted: List<Clip>,
  out_of_reach: List<Clip>,
  base: Support?,
  balance: Balance,
}

pub fn Frame.margin(self) -> Int? { @base.map(base => base.margin(@center.x)) }

pub fn Frame.tilt(self, part: Part) -> F64 {
  match part {
    :near_foot => @near_tilt
    :far_foot => @far_tilt
    else => 0.0
  }
}

// Where a clip wants its part's joint on this frame.
pub fn Frame.target(self, clip: Clip, room: Room) -> Point {
  clip.target(room, @tilt(clip.part)).point()
}

pub fn solve(exercise: Exercise) -> List<Frame> {
  claim is_solution(result, exercise)

  motion = Motion(exercise)
  List.filled_by(exercise.last_frame + 1, number => solve_frame(motion, number))
}

pub fn solve_frame(motion: Motion, number: Int) -> Frame {
  claim result.number == number and keeps_the_rules(result, motion.exercise)

  exercise = motion.exercise
  posture = motion.posture(number)
  body = Skeleton(posture)
  center = body.center_of_weight()
  planted = contacts(exercise, number, body, true)
  out_of_reach = contacts(exercise, number, body, false)
  base = base_of(with_footing(planted, body, exercise.room), body, exercise.room)
  balance = balance_over(base, center.x)
  near_tilt = tilt_at(exercise, :near_foot, number)
  far_tilt = tilt_at(exercise, :far_foot, number)
  Frame { number, near_tilt, far_tilt, posture, body, center, planted, out_of_reach, base, balance }
}

// Of the clips that are active on a frame, gives those that the body touches, or those it doesn't.
fn contacts(exercise: Exercise, number: Int, body: Skeleton, are_touched: Bool) -> List<Clip> {
  claim every clip in result {
    exercise.clips.has(clip)
      and clip.is_active(number)
      and stays_put(body, clip, exercise, number) == are_touched
  }

  claim every clip in exercise.clips {
    if clip.is_active(number) and stays_put(body, clip, exercise, number) == are_touched {
      result.has(clip)
    }
  }

  exercise.clips.filter(
    clip => clip.is_active(number) and touches(body, clip, exercise, number) == are_touched
  )
}

// A foot can be in its place with all of it that's down past the edge.
fn with_footing(planted: [Clip], body: Skeleton, room: Room) -> List<Clip> {
  claim every clip in result { planted.has(clip) and has_footing(clip, body, room) }
  claim every clip in planted {
    if has_footing(clip, body, room) { result.has(clip) }
  }

  planted.filter(clip => footing(clip, body, room) is not none)
}

// Each bone is rounded to a millimeter, so a contact is allowed this many in all.
pub const slack = 5

fn touches(body: Skeleton, clip: Clip, exercise: Exercise, number: Int) -> Bool {
  claim result == stays_put(body, clip, exercise, number)

  anchor = clip.anchor(exercise.room)
  match clip.part {
    :near_foot => stands_at(body.near_leg, anchor, tilt_at(exercise, :near_foot, number))
    :far_foot => stands_at(body.far_leg, anchor, tilt_at(exercise, :far_foot, number))
    else => is_at(body.place(clip.part), anchor)
  }
}

fn stands_at(leg: Leg, level_ankle: Point, tilt: F64) -> Bool {
  claim result == is_sole_under(leg, level_ankle.x, level_ankle.y, tilt)

  heel = level_ankle.moved(-heel_setback, -ankle_height)
  (ball, toe) = (heel.moved(heel_to_ball, 0), heel.moved(sole_length, 0))
  if tilt > 0.0 {
    is_at(leg.ball, ball) and is_at(leg.toe, toe) and leg.heel.y >= heel.y - slack
  } else if tilt < 0.0 {
    is_at(leg.heel, heel) and leg.toe.y >= toe.y - slack
  } else {
    is_at(leg.heel, heel) and is_at(leg.toe, toe)
  }
}

fn is_at(a: Point, b: Point) -> Bool {
  (b.x - a.x) * (b.x - a.x) + (b.y - a.y) * (b.y - a.y) <= slack * slack
}

// The rest of this file states the rules that the code above is proved to keep.

pub spec fn is_solution(frames: [Frame], exercise: Exercise) -> Bool {
  frames.size == exercise.last_frame + 1 and every number, frame in frames {
    frame.number == number and keeps_the_rules(frame, exercise)
  }
}

pub spec fn keeps_the_rules(frame: Frame, exercise: Exercise) -> Bool {
  is_within(frame.posture, exercise.limits)
    and frame.body == Skeleton(frame.posture)
    and measures_within(frame.body, exercise.limits)
    and is_center_of(frame.center, frame.body)
    and flags_what_slips(frame, exercise)
    and is_judged_fairly(frame, exercise)
    and shows_its_support(frame, exercise)
}

// An active contact is flagged unless it stays put, and nothing else is flagged.
spec fn flags_what_slips(frame: Frame, exercise: Exercise) -> Bool {
  every clip: Clip {
    frame.out_of_reach.has(clip)
      == (exercise.clips.has(clip)
        and clip.first <= frame.number <= clip.last
        and not stays_put(frame.body, clip, exercise, frame.number))
  }
}

// A hand or the hips are within 5 mm of their place, and so is the part of a foot that's down.
spec fn stays_put(body: Skeleton, clip: Clip, exercise: Exercise, number: Int) -> Bool {
  opaque

  (x, y) = place_of(clip, exercise.room)
  match clip.part {
    :near_hand => is_near(body.near_arm.hand, x, y)
    :far_hand => is_near(body.far_arm.hand, x, y)
    :hips => is_near(body.hips, x, y)
    :near_foot => is_sole_under(body.near_leg, x, y, tilt_at(exercise, :near_foot, number))
    :far_foot => is_sole_under(body.far_leg, x, y, tilt_at(exercise, :far_foot, number))
  }
}

// With the heel up that's the ball and the tip, with the toes up the heel, and otherwise both ends.
// The end that should be up mustn't have sunk instead.
spec fn is_sole_under(leg: Leg, x: Int, y: Int, tilt: F64) -> Bool {
  if tilt > 0.0 {
    is_near(leg.ball, x + 120, y - 80)
      and is_near(leg.toe, x + 190, y - 80)
      and leg.heel.y >= y - 85
  } else if tilt < 0.0 {
    is_near(leg.heel, x - 60, y - 80) and leg.toe.y >= y - 85
  } else {
    is_near(leg.heel, x - 60, y - 80) and is_near(leg.toe, x + 190, y - 80)
  }
}

spec fn is_near(point: Point, x: Int, y: Int) -> Bool {
  claim if result { -5 <= point.y - y <= 5 }

  (x - point.x) * (x - point.x) + (y - point.y) * (y - point.y) <= 5 * 5
}

// Alongside a foot or the hips, a hand counts as any contact does. Without one, nothing counts.
spec fn is_judged_fairly(frame: Frame, exercise: Exercise) -> Bool {
  if is_on_foot_or_hips(frame, exercise) {
    (frame.balance is :steady) == is_held_up(frame, exercise, 20)
      and (frame.balance is :steady | :wobbly) == is_held_up(frame, exercise, 0)
      and frame.balance is not :unsupported
  } else {
    frame.balance is :unsupported
  }
}

spec fn is_on_foot_or_hips(frame: Frame, exercise: Exercise) -> Bool {
  any clip in exercise.clips {
    clip.part is :near_foot | :far_foot | :hips and bears(clip, frame, exercise)
  }
}

// The contacts and the base that are drawn, and that tell which way a fall goes, are the true ones.
spec fn shows_its_support(frame: Frame, exercise: Exercise) -> Bool {
  opaque

  (every clip in frame.planted {
    exercise.clips.has(clip) and is_planted(clip, frame, exercise)
  })
    and (every clip in exercise.clips {
      if is_planted(clip, frame, exercise) { frame.planted.has(clip) }
    })
    and (frame.base is not none) == is_on_foot_or_hips(frame, exercise)
    and if frame.base is some(base) {
      spans(base, with_footing(frame.planted, frame.body, exercise.room), frame.body, exercise.room)
    }
}

// Something bears weight at least `margin` behind the center, and something as far ahead of it.
spec fn is_held_up(frame: Frame, exercise: Exercise, margin: Int) -> Bool {
  (room, x) = (exercise.room, frame.center.x)
  (any clip in exercise.clips {
    bears(clip, frame, exercise) and back_of(clip, frame.body, room) <= x - margin
  })
    and any clip in exercise.clips {
      bears(clip, frame, exercise) and front_of(clip, frame.body, room) >= x + margin
    }
}

// A contact that has ended, hasn't begun, is out of reach or is past its surface's edge never holds
// the figure up.
spec fn bears(clip: Clip, frame: Frame, exercise: Exercise) -> Bool {
  is_planted(clip, frame, exercise) and has_footing(clip, frame.body, exercise.room)
}

spec fn is_planted(clip: Clip, frame: Frame, exercise: Exercise) -> Bool {
  clip.first <= frame.number <= clip.last and stays_put(frame.body, clip, exercise, frame.number)
}

// Whatever its tilt, a foot bears no weight on thin air. Anything behind its ball only bears while
// the heel is at the surface, and anything ahead of its heel only while the tip is.
pub proof fn only_what_is_down_bears(frame: Frame, clip: Clip, exercise: Exercise) {
  require clip.part is :near_foot | :far_foot and bears(clip, frame, exercise)

  spec leg = if clip.part is :near_foot { frame.body.near_leg } else { frame.body.far_leg }
  spec heel = place_of(clip, exercise.room).0 - 60
  spec surface = top_of(clip.surface, exercise.room).height
  claim if back_of(clip, frame.body, exercise.room) < heel + 180 {
    (leg.heel.y - surface).abs() <= 5
  }

  claim if front_of(clip, frame.body, exercise.room) > heel { (leg.toe.y - surface).abs() <= 5 }
}

// A foot with no tilt that's in its place bears weight along its whole sole.
pub proof fn a_level_sole_bears_throughout(frame: Frame, clip: Clip, exercise: Exercise) {
  require clip.part is :near_foot | :far_foot and is_planted(clip, frame, exercise)
  require tilt_at(exercise, clip.part, frame.number) == 0.0

  spec ankle = place_of(clip, exercise.room).0
  spec top = top_of(clip.surface, exercise.room)
  claim back_of(clip, frame.body, exercise.room) == max(ankle - 60, top.left)
  claim front_of(clip, frame.body, exercise.room) == min(ankle + 190, top.right)
}
