import test_tabs { css, open_tab }
import ./helpers { open_example, problems }

with test_tabs

test "the page opens on a fall, and a suggested lean mends it" {
  tab = open_tab("/")
  expect tab.texts(css(".verdict strong")) == ["Topples backward"]
  expect problems(tab) == ["Topples backward"] and tab.texts(css(".period")) == ["1.55–2.15 s"]
  expect tab.texts(css(".tally")) == ["78 of 91 frames steady"]

  tab.click("Apply: Lean forward to 38° at 1.50 s, from 20°.")
  expect problems(tab) == [] and tab.is_visible("Balanced on every frame")
  expect tab.texts(css(".tally")) == ["91 of 91 frames steady"]
  expect tab.texts(css(".verdict strong")) == ["Steady"]

  tab.click("Undo")
  expect problems(tab) == ["Topples backward"] and tab.count(css(".preview")) == 0
  tab.click("Redo")
  tab.reload()
  expect tab.is_visible("Balanced on every frame")
}

test "stepping up is mended by a later release" {
  tab = open_example("Step up")
  tab.click("Apply: Keep the far foot on the floor until 3.10 s, not 2.50 s.")
  expect tab.texts(css(".tally")) == ["121 of 121 frames steady"]
}

test "pointing at a suggestion shows it without making it" {
  tab = open_tab("/")
  tab.hover(css(".offer"))
  expect tab.count(css(".preview")) == 1 and tab.is_disabled("Undo")
  tab.hover("Play")
  expect tab.count(css(".preview")) == 0
}

test "a finding takes the playhead to its worst frame" {
  tab = open_tab("/")
  tab.type("Playhead", "80")
  tab.click(css(".problem > button"))
  expect tab.texts(css(".clock")) == ["1.55 s"]
}

test "another tab's change shows here, and can't be undone from here" {
  tab = open_example("Step up")
  tab.type("Playhead", "120")
  _ = open_example("Squat at the rail")
  expect tab.value("Title") == "Squat at the rail" and tab.is_disabled("Undo")
  expect tab.texts(css(".clock")) == ["4.00 s"]
}

test "a suggestion's preview is what applying it gives" {
  tab = open_tab("/")
  expect tab.has_text(css(".offer"), "That steadies all of this stretch.")
  tab.focus(css(".offer button"))
  ghost_sleeve = tab.attribute(css(".preview path:last-child"), "d")
  expect ghost_sleeve != tab.attribute(css(".figure path:last-child"), "d")

  // On the graph, all 91 frames would be above the line.
  promise = tab.attribute(css(".promise"), "d") else panic("nothing is promised")
  expect promise.split_text("V-").list().size - 1 == 91
  tab.click(css(".offer button"))
  expect ghost_sleeve == tab.attribute(css(".figure path:last-child"), "d")
}
