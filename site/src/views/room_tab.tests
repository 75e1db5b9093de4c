import test_tabs { css, open_tab, role }
import ../rules/examples { Example }
import ../rules/geometry { Point }
import ../rules/timeline { Pose }
import ./helpers { enter, kept, open_draft, place_of, release }

with test_tabs

test "furniture is raised, taken away with its contacts, and brought back by undo" {
  tab = open_tab("/")
  tab.type("Playhead", "0")
  tab.click("Room")
  enter(tab, "Seat height", "52")
  expect place_of(tab, "Hips") == "translate(930 -615)"
  tab.click(role(:switch, "Seat"))
  expect tab.count(css(".prop-seat")) == 0 and tab.count(css(".on-seat")) == 0
  tab.click("Undo")
  expect tab.count(css(".prop-seat")) == 1 and tab.count(css(".on-seat")) == 1
}

test "a hand that's planted on the seat rises with it, just as far as the hips do" {
  var chair = Example.chair.exercise()
  chair.set_pose(0, Pose { ..chair.keys[0].pose, near_hand: Point { x: 960, y: 543 } })
  tab = open_draft(chair)
  tab.click("Key pose at 0.00 s")
  tab.click("Plant near hand")
  tab.click("Room")
  enter(tab, "Seat height", "55")
  release(tab, 0, ["near hand"])
  pose = kept(tab).keys[0].pose
  expect pose.near_hand == Point { x: 960, y: 643 } and pose.hips == Point { x: 930, y: 645 }
}
