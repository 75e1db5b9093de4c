import test_tabs { css, open_tab, wait }
import ./views/helpers { clock, enter, open_example, periods, problems, tally }

with test_tabs

test "the README's example leads from the opening draft to a strip with no draft mark" {
  tab = open_tab("/")
  expect tab.value("Title") == "Rise from a chair" and tally(tab) == "78 of 91 frames steady"
  expect problems(tab) == ["Topples backward"] and periods(tab) == ["1.55–2.15 s"]
  tab.click("Apply: Lean forward to 38° at 1.50 s, from 20°.")
  expect tab.is_visible("Balanced on every frame")

  tab.click("Pose strip")
  expect tab.texts(css(".sheet text"))[0] == "Rise from a chair" and tab.count(css(".alert")) == 0
  expect tab.texts(css(".sheet text[text-anchor=middle]")) == ["1", "2", "3", "4"]
  tab.click("Download SVG")
  expect tab.downloads().map(it => it.name) == ["rise-from-a-chair.svg"]
}

test "scrubbing shows the fall that begins when the seat is left" {
  tab = open_tab("/")
  tab.type("Playhead", "30")
  expect tab.texts(css(".verdict strong")) == ["Steady"]

  // The support runs from 10 cm behind the hips to the far toe.
  expect tab.attribute(css(".base"), "x") == "830" and tab.attribute(css(".base"), "width") == "600"
  expect tab.count(css(".footing")) == 3 and tab.count(css(".fall")) == 0

  tab.type("Playhead", "31")
  expect tab.texts(css(".verdict strong")) == ["Topples backward"]
  expect tab.attribute(css(".base"), "x") == "1150"
    and tab.attribute(css(".base"), "width") == "280"
  expect tab.count(css(".footing")) == 2 and tab.count(css(".fall")) == 1

  // The arrow is drawn pointing forward, and is mirrored for a fall backward.
  expect tab.count(css(".fall[transform$='scale(-1 1)']")) == 1

  // By hand, the shares of x are: trunk 504, head 93, thighs 222, shins 119, feet 39, arms 135.
  expect tab.attribute(css(".plumb"), "x1") == "1112"
  expect tab.texts(css(".verdict span")) == ["The weight is 3.8 cm outside the support."]
}

test "it plays in real time, loops, and stops when it's scrubbed" {
  tab = open_tab("/")
  tab.type("Playhead", "0")
  tab.click("Play")
  wait(2040ms)
  expect clock(tab) == "2.00 s"
  wait(3s)
  expect clock(tab) == "0.45 s"
  tab.type("Playhead", "20")
  wait(1s)
  expect clock(tab) == "1.00 s" and tab.is_visible("Play")
}

test "the keys step through frames and key poses, and undo" {
  tab = open_example("Step up")
  tab.type("Playhead", "0")
  for (name, time) in [
    ("k", "1.50 s"), ("right", "1.55 s"), ("k", "2.20 s"), ("left", "2.15 s"), ("j", "1.50 s"),
  ] {
    tab.press(name)
    expect clock(tab) == time
  }

  tab.press("ctrl+z")
  expect tab.value("Title") == "Rise from a chair"
}

test "another tab's change shows here, and can't be undone from here" {
  tab = open_example("Step up")
  tab.type("Playhead", "120")
  _ = open_example("Squat at the rail")
  expect tab.value("Title") == "Squat at the rail" and tab.is_disabled("Undo")
  expect clock(tab) == "4.00 s"
}

test "every tab of settings fits a phone" {
  tab = open_example("Step up")
  tab.resize(360, 740)
  enter(tab, "Length", "15")
  for topic in ["Contacts", "Joint limits", "Room", "Pose"] {
    tab.click(topic)
    expect not tab.overflows_horizontally(css("html"))
    expect not tab.overflows_horizontally(css("[role=tabpanel]"))
  }
}

test "random use doesn't break the page" {
  set_time_limit(120s)
  open_tab("/").run_random_steps(80)
}
