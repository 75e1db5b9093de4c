import test_tabs { css, open_tab, role }
import ./helpers { enter, place_of }

with test_tabs

test "furniture is raised, taken away with its contacts, and brought back by undo" {
  tab = open_tab("/")
  tab.type("Playhead", "0")
  tab.click("Room")
  enter(tab, "Seat height", "52")
  expect place_of(tab, "Hips") == "translate(930 -615)"
  tab.click(role(:switch, "Seat"))
  expect tab.count(css(".prop-seat")) == 0 and tab.count(css(".on-seat")) == 0
  tab.click("Undo")
  expect tab.count(css(".prop-seat")) == 1 and tab.count(css(".on-seat")) == 1
}
