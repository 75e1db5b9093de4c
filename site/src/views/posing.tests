import test_tabs
import test_tabs
import test_tabs
import test_tabs
import test_tabs { css }
import ../rules/body { Part }
import ../rules/contacts
import ../rules/examples { Example }
import ../rules/exercise { Exercise }
import ../rules/frames { solve }
import ../rules/geometry { Point }
import ../rules/room { Surface }
import ../rules/timeline { Pose }
import ./helpers {
  body_at, dot, drag_dot, enter, kept, knob, offers, open_draft, open_example, release, set_most,
  tally,
}

with test_tabs

test "stepping the lean up and back leaves the hands, the check and the advice as they were" {
  set_time_limit(120s)
  tab = open_example("Rise from a chair")
  tab.click("Key pose at 1.50 s")
  before = body_at(tab, 30)
  tab.click("Lean")
  for (key, lean) in [("up", "30"), ("down", "20"), ("up", "30"), ("down", "20")] {
    for _ in 0..10 { tab.press(key) }
    expect tab.value("Lean") == lean and tab.is_enabled("Undo")
  }

  for hand in [Part.near_hand, Part.far_hand] {
    expect body_at(tab, 30).place(hand).distance_to(before.place(hand)) <= 2.0
  }

  expect tally(tab) == "78 of 91 frames steady"
  expect offers(tab) == ["Lean forward to 38° at 1.50 s, from 20°."]
}

test "ten nudges or drags of a hand leave a raised, straight leg exactly where it was" {
  set_time_limit(120s)
  is_dragged = each(false, true)
  var squat = Example.squat.exercise()
  contacts.release(edit squat, :near_foot, 0)
  squat.set_pose(0, Pose { ..squat.keys[0].pose, near_foot: Point { x: 1763, y: 517 } })
  tab = open_draft(squat)
  tab.click("Key pose at 0.00 s")
  before = body_at(tab, 0)
  tab.click(dot("Far hand"))
  for _ in 0..10 {
    if is_dragged {
      hand = body_at(tab, 0).far_arm.hand
      drag_dot(tab, "Far hand", hand.x + 30, hand.y + 10)
    } else {
      tab.press("right")
    }
  }

  expect body_at(tab, 0).far_arm.hand.x > before.far_arm.hand.x + 80
  expect body_at(tab, 0).near_leg == before.near_leg
}

test "the trunk gives way to a raised foot at the hip's limit, and comes back with the foot" {
  tab = open_example("New exercise")
  enter(tab, "Lean", "20")
  set_most(tab, "Hip", "60")
  tab.click("Pose")
  release(tab, 0, ["near foot"])
  before = kept(tab)
  tab.focus(knob("Near foot"))
  for (key, lean) in [("shift+up", "13"), ("shift+down", "20")] {
    for _ in 0..6 { tab.press(key) }
    expect tab.value("Lean") == lean
  }

  expect kept(tab) == before
}

test "a planted foot slides only as far as the step's edge, and its other contact stays" {
  tab = open_example("Step up")
  tab.click("Key pose at 5.60 s")
  for _ in 0..3 { tab.press_in(knob("Near foot"), "shift+left") }
  expect kept(tab).clips.filter(it => it.part == :near_foot).map(it => (it.surface, Int(it.along)))
    == [(Surface.floor, 940), (Surface.step, 0)]
  expect tab.texts(css(".verdict em")) == ["Near foot out of reach"]
}

fn with_near_hand(exercise: Exercise, frame: Int, x: Int, y: Int) -> Exercise {
  var changed = exercise
  changed.set_pose(frame, Pose { ..exercise.keys[0].pose, near_hand: Point { x, y } })
  changed
}

fn behind_the_neck() -> Exercise { with_near_hand(Example.blank.exercise(), 80, 1010, 1550) }

test "a hand gets behind the neck by way of the front, with no jump" {
  tab = open_draft(behind_the_neck())
  frames = solve(kept(tab))
  shoulders = frames.map(it => it.posture.near_arm.shoulder)
  expect shoulders[0].is_near(-6.0, 1.0) and shoulders[80].is_near(157.0, 1.0)
  expect shoulders.all(it => it >= -15.0)
  for number in 1..=80 {
    expect frames[number].body.near_arm.hand.distance_to(frames[number - 1].body.near_arm.hand)
      <= 60.0
  }

  expect tab.is_visible("Balanced on every frame")
}

test "from overhead, a hand goes behind the neck without dropping" {
  tab = open_draft(with_near_hand(behind_the_neck(), 40, 1280, 2015))
  expect solve(kept(tab))[40..].all(it => it.body.near_arm.hand.y > it.body.shoulder.y)
  expect tab.is_visible("Balanced on every frame")
}
