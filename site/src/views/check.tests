import test_tabs { css, open_tab, role }
import ./helpers {
  clock, enter, expect_no_support, offers, open_example, periods, problems, release, tally,
}

with test_tabs

test "a finding takes the playhead to its worst frame" {
  tab = open_tab("/")
  tab.type("Playhead", "80")
  tab.click(css(".problem > button"))
  expect clock(tab) == "1.55 s"
}

test "with every frame steady, a missed contact or a warning still makes it a draft" {
  (field, entry, problem) = each(
    ("Rail from the left", "150", "Near hand out of reach"),
    ("Step from the left", "100", "Passes through the step"),
  )

  tab = open_example("Squat at the rail")
  tab.click("Room")
  tab.click(role(:switch, "Step"))
  expect tab.is_visible("Balanced on every frame")
  enter(tab, field, entry)
  expect tally(tab) == "81 of 81 frames steady" and problems(tab).has(problem)
  expect not tab.is_visible("Balanced on every frame")
  tab.click("Pose strip")
  expect tab.count(css(".alert")) == 1
  expect tab.texts(css(".sheet text"))[0].starts_with("Squat at the rail (draft: ")
}

test "a single bad frame is listed, even if it's the first or the last" {
  tab = open_example("New exercise")
  tab.click("Contacts")
  for foot in ["Near", "Far"] {
    enter(tab, "{foot} foot on the floor, from", "0.05")
    enter(tab, "{foot} foot on the floor, to", "3.95")
  }

  expect problems(tab) == ["No support", "No support"]
  expect periods(tab) == ["0.00 s", "4.00 s"]
  expect not tab.is_visible("Balanced on every frame")
}

const about_hands = "Hands alone can't hold the figure up. Plant a foot or the hips."

test "a figure on its hands alone has no support, wherever its weight is" {
  (hands, lean) = each((1, "0"), (1, "2"), (2, "4"))
  tab = open_example("New exercise")
  tab.click("Room")
  tab.click(role(:switch, "Rail"))
  enter(tab, "Rail from the left", "90")
  for hand in ["near", "far"][..hands] { tab.click("Plant {hand} hand") }
  release(tab, 0, ["near foot", "far foot"])
  tab.click("Pose")
  enter(tab, "Lean", lean)

  expect_no_support(tab, "0 of 81", "0.00–4.00 s")
  expect tab.texts(css(".problem > .muted")) == [about_hands]
  expect offers(tab) == [] and tab.count(css(".no-offer")) == 1
  expect tab.texts(css(".verdict > *")) == ["No support", about_hands]
  expect tab.count(css(".base")) == 0
  tab.click("Pose strip")
  expect tab.texts(css(".sheet text"))[0].starts_with("New exercise (draft: ")
}

test "the reason about hands is given wherever one is planted with no foot or hips" {
  about_contacts = "No contact is holding the figure up."
  tab = open_example("Squat at the rail")
  release(tab, 20, ["near hand", "near foot", "far foot"])
  expect tab.texts(css(".problem > .muted")) == [about_contacts]

  // The stretch now begins with no contact, and ends on a hand.
  tab.type("Playhead", "60")
  tab.click("Plant near hand")
  expect_no_support(tab, "20 of 81", "1.00–4.00 s")
  expect tab.texts(css(".problem > .muted")) == [about_hands]
  expect tab.texts(css(".verdict span")) == [about_hands]
  tab.type("Playhead", "59")
  expect tab.texts(css(".verdict span")) == [about_contacts]

  // Bringing this hand back within reach wouldn't help.
  tab.type("Playhead", "60")
  tab.click("Room")
  enter(tab, "Rail from the left", "150")
  expect tab.texts(css(".verdict > *")) == ["No support", about_hands, "Near hand out of reach"]
}

test "a hand widens the support alongside a foot" {
  tab = open_example("Step up")
  tab.click("Apply: Keep the far foot on the floor until 3.10 s, not 2.50 s.")
  expect tally(tab) == "121 of 121 frames steady"
  tab.click("Contacts")
  tab.click("Near hand on the rail, delete")
  expect tally(tab) == "120 of 121 frames steady"
  expect problems(tab) == ["Wobbles backward"] and periods(tab) == ["3.15 s"]
}
