// However many edits are made, a limb that they have nothing to do with stays as it was posed.
import ./advice { suggest }
import ./body { Part, Skeleton }
import ./checkup { Checkup }
import ./contacts { plant, release }
import ./examples { Example }
import ./exercise { Exercise }
import ./grips { pull }
import ./helpers { at, body_at, on_floor, standing, standing_with }
import ./joints { ArmAngles, LegAngles, Posture }
import ./posing { set_lean, set_tilt }
import ./room { Prop, Surface }
import ./shown { shown_pose }
import ./timeline { Pose }

type Limb = Part where it != :hips
type Distance = Int where -400 <= it <= 400
type Step = Int where -25 <= it <= 25
type Lean = Int where -20 <= it <= 60

const limbs: List<Limb> = [:near_hand, :far_hand, :near_foot, :far_foot]

// This is what an arrow key or a drag does to a dot.
fn nudge(edit exercise: Exercise, frame: Int, part: Part, across: Int, up: Int) {
  pull(edit exercise, :figure(:part(part), frame), across, up)
}

// No lean takes these joints to a limit. A bend of 0 is a straight limb, which shows creep the
// most.
type Raise = Int where 5 <= it <= 100
type Bend = Int where 0 <= it <= 120
data Draft { lean: Lean, shoulder: Raise, elbow: Bend, knee: Bend }

// The figure stands on its far foot with its near one raised, and holds that for three seconds.
fn Draft.exercise(self) -> Exercise {
  arm = ArmAngles { shoulder: F64(@shoulder), elbow: F64(@elbow) }
  body = Skeleton(Posture {
    hips: at(1000, 860),
    lean: F64(@lean),
    near_leg: LegAngles { hip: F64(@lean + 50), knee: F64(@knee) },
    near_arm: arm,
    far_arm: ArmAngles { ..arm, elbow: 0.0 },
  })

  var pose = Pose { ..standing, lean: @lean }
  for part in Part.all.filter(it => it != :far_foot) { pose.put(part, body.place(part)) }
  var exercise = standing_with([on_floor(:far_foot, 0, 60)])
  exercise.set_low(:shoulder, -90)
  exercise.set_high(:shoulder, 180)
  exercise.set_pose(0, pose)
  exercise
}

test "moving a hand or a foot changes no other place in any key pose, even one that's hidden" (
  example: Example,
  key: u8,
  most_raise: u8,
  moves: List<(Limb, Distance, Distance)>,
) {
  var exercise = example.exercise()
  frame = exercise.keys[Int(key) % exercise.keys.size].frame
  exercise.set_high(:shoulder, 170 - Int(most_raise))
  for (limb, across, up) in moves {
    var expected = copy exercise.keys
    nudge(edit exercise, frame, limb, across, up)
    for index, keyframe in exercise.keys {
      expected[index].pose.put(limb, keyframe.pose.place(limb))
    }

    expect exercise.keys == expected
  }
}

test "a hand that's moved on one frame after another leaves the other limbs alone on them all" (
  draft: Draft,
  moves: [(Distance, Distance); 12],
) {
  var exercise = draft.exercise()
  before = body_at(exercise, 0)
  for index, (across, up) in moves {
    nudge(edit exercise, 5 * index, :near_hand, across, up)
    after = body_at(exercise, 5 * index)
    expect after.near_leg == before.near_leg and after.far_leg == before.far_leg
    expect after.far_arm == before.far_arm
  }
}

test "a lean that goes away and back, in any steps, leaves the pose just as it was" (
  draft: Draft,
  leans: List<Lean>,
) {
  var exercise = draft.exercise()
  for lean in leans + [draft.lean] { set_lean(edit exercise, 0, lean) }
  expect exercise == draft.exercise()
}

test "a lean that's stepped against its limit or the hip's, and put back, leaves no trace" (
  draft: Draft,
  most: Raise,
) {
  var exercise = draft.exercise()
  exercise.set_high(:hip, draft.lean + 55 + most)
  before = copy exercise
  for _ in 0..80 { set_lean(edit exercise, 0, shown_pose(exercise, 0).lean + 1) }
  set_lean(edit exercise, 0, draft.lean)
  expect exercise == before
}

// The hips stay ahead of where they began and below it, so each leg stays long enough.
test "hips that go away and back leave the pose just as it was, whatever the raised foot's tilt" (
  draft: Draft,
  tilt: Step,
  places: List<(Step, Step)>,
) {
  var exercise = Draft { ..draft, knee: draft.knee / 3 }.exercise()
  set_tilt(edit exercise, 0, :near_foot, tilt)
  before = copy exercise
  for (across, down) in places + [(0, 0)] {
    hips = body_at(exercise, 0).hips
    nudge(edit exercise, 0, :hips, 1000 + across.abs() - hips.x, 860 - down.abs() - hips.y)
  }

  expect exercise == before
}

type BentLimb = Limb where it != :far_hand

test "a hand or a foot that's nudged away and back, free or planted, leaves the pose as it was" (
  draft: Draft,
  limb: BentLimb,
  steps: List<(Step, Step)>,
) {
  var exercise =
    Draft { ..draft, elbow: 50 + draft.elbow / 2, knee: 50 + draft.knee / 2 }.exercise()
  before = copy exercise
  for (across, up) in steps {
    nudge(edit exercise, 0, limb, across, up)
    nudge(edit exercise, 0, limb, -across, -up)
  }

  expect exercise == before
}

test "a limb that a contact overrides is still as it was posed once it's released" (
  draft: Draft,
  lean: Lean,
) {
  var exercise = draft.exercise()
  for part in [Part.near_hand, Part.near_foot] { plant(edit exercise, part, 0) }
  for to in [lean, draft.lean] { set_lean(edit exercise, 0, to) }
  for part in [Part.near_hand, Part.near_foot] {
    release(edit exercise, part, 0)
    expect exercise.keys[0].pose.place(part) == draft.exercise().keys[0].pose.place(part)
  }
}

test "a planted hand goes along with its own surface, and not with hips that are on the seat" (
  across: Step,
  up: Step,
  is_on_seat: Bool,
) {
  var chair = Example.chair.exercise()
  chair.set_prop(:rail, Prop { left: 1200, top: 700 })
  chair.set_pose(0, Pose {
    ..chair.keys[0].pose,
    near_hand: at(if is_on_seat { 950 } else { 1300 }, 543),
  })

  plant(edit chair, :near_hand, 0)
  expect chair.clips[3].surface == if is_on_seat { Surface.seat } else { Surface.rail }
  posed = chair.keys[0].pose.near_hand
  pull(edit chair, :prop(:seat), across, up)
  nudge(edit chair, 0, :hips, -20, 0)
  expect chair.keys[0].pose.near_hand == if is_on_seat { posed.moved(across, up) } else { posed }
}

test "a foot that's shown higher to clear the floor isn't left there by a move of the hips" {
  var exercise = standing_with([on_floor(:far_foot, 0, 60), on_floor(:near_foot, 50, 60)])
  set_tilt(edit exercise, 0, :near_foot, 30)
  expect body_at(exercise, 0).near_leg.ankle.y > 110
  nudge(edit exercise, 0, :hips, 0, -10)
  expect exercise.keys[0].pose.near_foot == standing.near_foot
}

test "no suggestion moves a foot in a key pose" (draft: Draft, tilt: Step) {
  set_time_limit(120s)
  var exercise = draft.exercise()
  set_tilt(edit exercise, 0, :far_foot, tilt)
  (checkup, posed) = (Checkup(exercise), exercise.keys[0].pose)
  for suggestion in checkup.findings.flat_map(it => suggest(exercise, checkup.frames, it)) {
    pose = suggestion.exercise.keys[0].pose
    expect pose.near_foot == posed.near_foot and pose.far_foot == posed.far_foot
  }
}
