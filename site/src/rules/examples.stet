// Exercises to start from. The first two are drafts with a mistake that's easy to make: each key
// pose balances, and the movement between them doesn't.
import ./body { Part }
import ./exercise { Exercise }
import ./geometry { Point }
import ./room { Prop, Room, Surface }
import ./timeline { Clip, Pose }

pub table Example | title: Str                | note: Str {
  chair           | "Rise from a chair"       | "A draft that needs more lean"
  step            | "Step up"                 | "A draft that lifts a foot too soon"
  squat           | "Squat at the rail"       | "Balanced from start to finish"
  heel_raises     | "Heel raises at the rail" | "Up onto the toes, and down again"
  blank           | "New exercise"            | "A figure standing in an empty room"
}

pub fn Example.exercise(self) -> Exercise {
  match self {
    :chair => chair_rise()
    :step => step_up()
    :squat => rail_squat()
    :heel_raises => heel_raises()
    :blank => standing_start(@title, Room {}, 1150)
  }
}

fn chair_rise() -> Exercise {
  seated = Pose { ..with_hands(stand(1210), 1230, 650), hips: at(930, 545), lean: 2 }
  var exercise =
    Exercise(Example.chair.title, 90, Room { seat: Prop { left: 600, top: 450 } }, seated)
  exercise.set_caption(0, "Sit tall near the front of the seat")
  add_key(edit exercise, 30, "Lean forward and reach", Pose {
    ..with_hands(seated, 1650, 760),
    lean: 20,
  })

  add_key(edit exercise, 66, "Steady yourself, arms out", with_hands(stand(1210), 1700, 1010))
  add_key(edit exercise, 84, "Stand tall", stand(1210))
  plant(edit exercise, :hips, :seat, 930, 0, 30)
  plant(edit exercise, :near_foot, :floor, 1210, 0, 90)
  plant(edit exercise, :far_foot, :floor, 1240, 0, 90)
  exercise
}

fn step_up() -> Exercise {
  room = Room { step: Prop { left: 1200, top: 170 }, rail: Prop { left: 1050, top: 1020 } }
  start = stand(940)
  lifted = Pose { ..start, hips: at(980, 906), lean: 4, near_foot: at(1020, 330) }
  placed = Pose { ..start, hips: at(1040, 900), lean: 8, near_foot: at(1300, 250) }
  shifted = Pose { ..placed, hips: at(1200, 870), lean: 24, far_foot: at(940, 190) }
  risen = Pose { ..placed, hips: at(1310, 1070), lean: 10, far_foot: at(1010, 440) }

  var exercise = Exercise(Example.step.title, 120, room, start)
  exercise.set_caption(0, "Stand facing the step")
  add_key(edit exercise, 30, "Hold the rail and lift one foot", lifted)
  add_key(edit exercise, 44, "Put your whole foot on the step", placed)
  add_key(edit exercise, 70, "Bring your weight over it", shifted)
  add_key(edit exercise, 92, "Push up", risen)
  add_key(edit exercise, 112, "Stand tall on the step", stand(1300, on: 170))
  plant(edit exercise, :near_hand, :rail, 1440, 18, 120)
  plant(edit exercise, :near_foot, :floor, 940, 0, 16)
  plant(edit exercise, :near_foot, :step, 1300, 44, 120)
  plant(edit exercise, :far_foot, :floor, 970, 0, 50)
  plant(edit exercise, :far_foot, :step, 1330, 112, 120)
  exercise
}

fn rail_squat() -> Exercise {
  var exercise =
    standing_start(Example.squat.title, Room { rail: Prop { left: 1250, top: 980 } }, 1000)
  low = Pose { ..with_hands(stand(1000), 1650, 1000), hips: at(820, 640), lean: 38 }
  exercise.set_caption(0, "Stand tall and hold the rail")
  add_key(edit exercise, 40, "Sit back, reaching forward", low)
  add_key(edit exercise, 80, "Stand up slowly", stand(1000))
  plant(edit exercise, :near_hand, :rail, 1400, 0, 80)
  exercise
}

// The weight comes over the toes before the heels leave the floor, and stays until they're down.
fn heel_raises() -> Exercise {
  room = Room { rail: Prop { left: 800, top: 1020 } }
  var exercise = standing_start(Example.heel_raises.title, room, 1000)
  forward = Pose {
    ..stand(1000),
    hips: at(1155, 893),
    near_hand: at(1400, 1045),
    far_hand: at(1315, 781),
  }

  raised = Pose {
    ..forward,
    hips: at(1155, 944),
    far_hand: at(1315, 832),
    near_foot: at(1045, 123),
    far_foot: at(1075, 123),
    near_tilt: 25,
    far_tilt: 25,
  }

  exercise.set_caption(0, "Stand tall and hold the rail")
  add_key(edit exercise, 16, "Bring your hips over your toes", forward)
  add_key(edit exercise, 44, "Lift both heels", raised)
  add_key(edit exercise, 64, "Lower them slowly", forward)
  add_key(edit exercise, 80, "Stand tall", stand(1000))
  plant(edit exercise, :near_hand, :rail, 1400, 0, 80)
  exercise
}

fn standing_start(title: Str, room: Room, x: Int) -> Exercise {
  var exercise = Exercise(title, 80, room, stand(x))
  plant(edit exercise, :near_foot, :floor, x, 0, 80)
  plant(edit exercise, :far_foot, :floor, x + 30, 0, 80)
  exercise
}

// The far limbs are a little ahead of the near ones, so that both can be seen.
fn stand(x: Int, on: Int = 0) -> Pose {
  Pose {
    lean: 0,
    hips: at(x + 30, on + 907),
    near_foot: at(x, on + 80),
    far_foot: at(x + 30, on + 80),
    near_hand: at(x + 60, on + 775),
    far_hand: at(x + 190, on + 795),
  }
}

fn with_hands(pose: Pose, x: Int, y: Int) -> Pose {
  Pose { ..pose, near_hand: at(x, y), far_hand: at(x + 45, y + 70) }
}

fn at(x: Int, y: Int) -> Point { Point { x, y } }

fn add_key(edit exercise: Exercise, frame: Int, caption: Str, pose: Pose) {
  exercise.set_pose(frame, pose)
  exercise.set_caption(frame, caption)
}

fn plant(edit exercise: Exercise, part: Part, surface: Surface, x: Int, first: Int, last: Int) {
  clip = Clip { part, surface, along: x - exercise.room.prop(surface).left, first, last }
  if not exercise.add_clip(clip) { panic("an example has a clip that doesn't fit") }
}
