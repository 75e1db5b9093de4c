import test_tabs { css }
import ../rules/body { Part }
import ../rules/contacts { release }
import ../rules/examples { Example }
import ../rules/geometry { Point }
import ../rules/timeline { Pose }
import ./helpers { body_at, offers, open_draft, open_example, tally }

with test_tabs

test "stepping the lean up and back leaves the hands, the check and the advice as they were" {
  set_time_limit(120s)
  tab = open_example("Rise from a chair")
  tab.click("Key pose at 1.50 s")
  before = body_at(tab, 30)
  tab.click("Lean")
  for (key, lean) in [("up", "30"), ("down", "20"), ("up", "30"), ("down", "20")] {
    for _ in 0..10 { tab.press(key) }
    expect tab.value("Lean") == lean and tab.is_enabled("Undo")
  }

  for hand in [Part.near_hand, Part.far_hand] {
    expect body_at(tab, 30).place(hand).distance_to(before.place(hand)) <= 2.0
  }

  expect tally(tab) == "78 of 91 frames steady"
  expect offers(tab) == ["Lean forward to 38° at 1.50 s, from 20°."]
}

test "ten nudges or drags of a hand leave a raised, straight leg exactly where it was" {
  set_time_limit(120s)
  is_dragged = each(false, true)
  var squat = Example.squat.exercise()
  release(edit squat, :near_foot, 0)
  squat.set_pose(0, Pose { ..squat.keys[0].pose, near_foot: Point { x: 1763, y: 517 } })
  tab = open_draft(squat)
  tab.click("Key pose at 0.00 s")
  before = body_at(tab, 0)
  dot = css(".knob[aria-label='Far hand'] .dot")
  tab.click(dot)
  for _ in 0..10 {
    if is_dragged {
      hand = body_at(tab, 0).far_arm.hand
      tab.hover(dot)
      tab.pointer_down()
      tab.point_at(css("#stage"), F64(hand.x + 30), F64(-hand.y - 10))
      tab.pointer_up()
    } else {
      tab.press("right")
    }
  }

  expect body_at(tab, 0).far_arm.hand.x > before.far_arm.hand.x + 80
  expect body_at(tab, 0).near_leg == before.near_leg
}
