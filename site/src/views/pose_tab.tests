import test_tabs { css, open_tab, role, wait }
import ./helpers { body_at, enter, is_about, kept, knob, open_example, release, tally, tilt }

with test_tabs

test "a key pose is added, captioned and deleted, but the only one stays" {
  tab = open_example("New exercise")
  expect tab.is_disabled("Delete key pose")
  tab.type("Playhead", "20")
  expect tab.is_disabled("Caption for the strip")
  tab.click("Add key pose")

  // The caption is left unfinished, and still goes to the pose that it was typed for.
  tab.type("Caption for the strip", "Bow")
  tab.click("Key pose at 0.00 s")
  expect tab.value("Caption for the strip") == ""
  tab.click("Key pose at 1.00 s")
  expect tab.value("Caption for the strip") == "Bow"
  tab.click("Delete key pose")
  expect tab.count(css(".key-pose")) == 1
}

test "a number that's out of range becomes the nearest that's allowed" {
  tab = open_tab("/")
  tab.click("Key pose at 4.20 s")
  for _ in 0..2 {
    enter(tab, "Lean", "999")
    expect tab.value("Lean") == "60"
  }

  enter(tab, "Length", "1")
  expect tab.value("Length") == "4.2"
  enter(tab, "Length", "99")
  expect tab.count(css(".margin")) == 301
}

test "a tilt that's out of range becomes the nearest that's allowed" {
  tab = open_example("New exercise")
  for (entered, shown) in [(91, "90"), (999, "90"), (-91, "-90")] {
    tilt(tab, 0, ["Far"], entered)
    expect tab.value("Far foot tilt") == shown
  }
}

test "a foot in the air tilts about its ankle, and other posing leaves its tilt alone" {
  tab = open_example("Step up")
  tilt(tab, 30, ["Near"], 20)
  leg = body_at(tab, 30).near_leg
  expect is_about(leg.ankle.x, 1020) and is_about(leg.ankle.y, 330)

  // The sole is 250 mm long, so at 20° its heel is 86 mm above its tip.
  expect is_about(leg.heel.y - leg.toe.y, 86) and tally(tab) == "109 of 121 frames steady"
  tab.press_in(knob("Near hand"), "shift+left")
  enter(tab, "Lean", "12")
  expect kept(tab).clips[0].along < 390 and tab.value("Lean") == "12"
  expect tab.value("Near foot tilt") == "20"
}

test "going to a pose's field pauses the playing" {
  tab = open_tab("/")
  tab.click("Play")
  wait(500ms)
  tab.focus("Lean")
  expect tab.is_visible("Play")
}

test "a contact that Length trims then lasts to the end, even once that's later again" {
  tab = open_example("Squat at the rail")
  enter(tab, "Length", "6")
  release(tab, 110, ["near hand"])
  expect tab.is_visible(role(:img, "Near hand on the rail, 0.00–5.45 s"))
  for seconds in ["5", "6"] {
    enter(tab, "Length", seconds)
    expect tab.is_visible(role(:img, "Near hand on the rail, 0.00–{seconds}.00 s"))
  }
}
