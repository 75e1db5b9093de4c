import test_tabs { BrowserTab, css, open_tab }
import ./helpers {
  clock, dot, drag, drag_dot, enter, finish_search, hold, is_inside, knob, on_stage, open_example,
  place_of, problems,
}

with test_tabs

const bow: List<(Int, Int)> = [(1180, 1397), (1900, 950)]

test "dragging the shoulders leans the trunk as far as its limit, in one step of undo" {
  tab = open_example("New exercise")
  drag(tab, on_stage(bow + [(2000, 900)]))

  // The trunk is 490 mm long, and is at 60° from the hips at (1180, 907).
  expect place_of(tab, "Shoulders") == "translate(1604 -1152)"
  tab.click("Undo")
  expect place_of(tab, "Shoulders") == "translate(1180 -1397)"
  expect tab.value("Title") == "New exercise"
}

test "Escape abandons a drag, even if the pointer goes on moving" {
  tab = open_example("New exercise")
  hold(tab, on_stage(bow))
  expect place_of(tab, "Shoulders") == "translate(1604 -1152)"
  tab.press("escape")
  tab.point_at(css("#stage"), 1800.0, -1000.0)
  tab.pointer_up()
  expect place_of(tab, "Shoulders") == "translate(1180 -1397)"
}

test "clicking a dot changes nothing" {
  tab = open_tab("/")
  tab.click(knob("Hips"))
  expect tab.is_disabled("Undo")
}

test "the arrow keys move a dot, and leave the playhead alone" {
  tab = open_example("New exercise")
  tab.press_in(knob("Hips"), "shift+down")
  tab.press("right")
  expect place_of(tab, "Hips") == "translate(1190 -857)" and clock(tab) == "0.00 s"
}

test "a hand is flagged when its rail is dragged out of reach" {
  tab = open_example("Squat at the rail")
  expect tab.count(css(".missed")) == 0
  drag(tab, on_stage([(1900, 962), (2300, 962)]))
  expect tab.texts(css(".verdict em")) == ["Near hand out of reach"]
  expect tab.attribute(css(".missed circle"), "cx") == "1650"
  expect problems(tab).has("Near hand out of reach")

  // Only the feet bear weight now.
  expect tab.attribute(css(".base"), "width") == "280"
}

test "suggestions and playing both wait for a drag to end" {
  tab = open_tab("/")
  tab.type("Playhead", "0")
  hold(tab, on_stage([(947, 1035), (1000, 1035)]))
  tab.press("p")
  finish_search(tab)
  expect tab.count(css(".offer")) == 0 and tab.is_visible("Play")
  tab.pointer_up()
  finish_search(tab)
  expect tab.count(css(".offer")) == 1
  tab.press("p")
  expect tab.is_visible("Pause")
}

fn expect_every_dot_on_stage(tab: BrowserTab) {
  stage = tab.bounding_box(css(".stage"))
  expect tab.bounding_boxes(css(".knob .dot")).all(it => is_inside(it, stage))
}

test "a hand that's raised overhead on the step stays in sight" {
  tab = open_example("Step up")
  tab.click("Key pose at 5.60 s")
  drag_dot(tab, "Far hand", 1490, 2300)
  expect is_inside(tab.bounding_box(dot("Far hand")), tab.bounding_box(css(".stage")))
}

test "wherever the figure is dragged, every dot can be taken hold of again" {
  set_time_limit(120s)
  tab = open_example("New exercise")
  for foot in ["near", "far"] { tab.click("Release {foot} foot") }
  for (x, y) in [(-950, 900), (3800, 900), (1200, 2200), (1200, -400)] {
    drag_dot(tab, "Hips", x, y)
    expect_every_dot_on_stage(tab)
    tab.click("Undo")
  }
}

test "the longest reason stays clear of the hint, at any width" {
  tab = open_example("Squat at the rail")
  for foot in ["near", "far"] { tab.click("Release {foot} foot") }
  expect tab.has_text(css(".verdict"), "Hands alone")
  for width in [360, 900, 1060, 1280] {
    tab.resize(width, 800)
    expect not tab.bounding_box(css(".verdict")).overlaps(tab.bounding_box(css(".hint")))
  }
}

test "dragging a heel's small dot tilts its foot, and makes the frame a key pose" {
  tab = open_example("New exercise")
  tab.type("Playhead", "20")

  // The dot is 290 mm from the ball, which is at 1270.
  drag(tab, on_stage([(980, 0), (1019, 145)]))
  expect tab.value("Near foot tilt") == "30" and tab.value("Far foot tilt") == "0"
  expect tab.is_visible("Key pose, at 1.00 s") and place_of(tab, "Hips") == "translate(1180 -907)"
  tab.click("Undo")
  expect tab.value("Near foot tilt") == "0" and tab.count(css(".key-pose")) == 1

  // The far one is 240 mm behind the heel, which is at 1120.
  drag(tab, on_stage([(880, 0), (884, -42)]))
  expect tab.value("Near foot tilt") == "0" and tab.value("Far foot tilt") == "-10"
  tab.press_in(knob("Tilt the far foot"), "down")
  expect tab.value("Far foot tilt") == "-12"
}

test "at the steepest tilts, every dot is still on the stage" {
  tab = open_example("New exercise")
  for degrees in ["90", "-90"] {
    enter(tab, "Far foot tilt", degrees)
    expect_every_dot_on_stage(tab)
  }
}
