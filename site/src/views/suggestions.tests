// What the Check list offers for a fall, and what previewing or applying that does.
import test_tabs { BrowserTab, css, open_tab }
import ../rules/frames { solve }
import ./helpers {
  apply_only_cure, body_at, enter, expect_no_support, finish_search, hips_untried, is_about, kept,
  no_offer, offers, offers_with_outcomes, open_example, periods, problems, release, set_most, tally,
  tilt,
}

with test_tabs

test "the page opens on a fall, and a suggested lean mends it" {
  tab = open_tab("/")
  expect tab.texts(css(".verdict strong")) == ["Topples backward"]
  expect problems(tab) == ["Topples backward"] and periods(tab) == ["1.55–2.15 s"]
  expect tally(tab) == "78 of 91 frames steady"

  tab.click("Apply: Lean forward to 38° at 1.50 s, from 20°.")
  expect problems(tab) == [] and tab.is_visible("Balanced on every frame")
  expect tally(tab) == "91 of 91 frames steady"
  expect tab.texts(css(".verdict strong")) == ["Steady"]

  tab.click("Undo")
  expect problems(tab) == ["Topples backward"] and tab.count(css(".preview")) == 0
  tab.click("Redo")
  tab.reload()
  expect tab.is_visible("Balanced on every frame")
}

test "stepping up is mended by a later release" {
  tab = open_example("Step up")
  tab.click("Apply: Keep the far foot on the floor until 3.10 s, not 2.50 s.")
  expect tally(tab) == "121 of 121 frames steady"
}

test "pointing at a suggestion shows it without making it" {
  tab = open_tab("/")
  tab.hover(css(".offer"))
  expect tab.count(css(".preview")) == 1 and tab.is_disabled("Undo")
  tab.hover("Play")
  expect tab.count(css(".preview")) == 0
}

test "a suggestion's preview is what applying it gives" {
  tab = open_tab("/")
  finish_search(tab)
  expect tab.has_text(css(".offer"), "That steadies all of this stretch.")
  tab.focus(css(".offer button"))
  ghost_sleeve = tab.attribute(css(".preview path:last-child"), "d")
  expect ghost_sleeve != tab.attribute(css(".figure path:last-child"), "d")

  // On the graph, all 91 frames would be above the line.
  promise = tab.attribute(css(".promise"), "d") else panic("nothing is promised")
  expect promise.split_text("V-").list().size - 1 == 91
  tab.click(css(".offer button"))
  expect ghost_sleeve == tab.attribute(css(".figure path:last-child"), "d")
}

test "a preview doesn't outlast its suggestion" {
  tab = open_tab("/")
  tab.click(css(".offer button"))
  tab.click("Undo")
  tab.focus(css(".offer button"))
  expect tab.count(css(".preview")) == 1

  // The button goes without hearing that it has lost the focus, and a new one comes.
  for shortcut in ["ctrl+shift+z", "ctrl+z"] { tab.press(shortcut) }
  tab.focus("Play")
  finish_search(tab)
  expect tab.count(css(".offer")) == 1 and tab.count(css(".preview")) == 0
}

fn squat_leaning(lean: Str) -> BrowserTab {
  tab = open_example("Squat at the rail")
  tab.click("Key pose at 2.00 s")
  enter(tab, "Lean", lean)
  tab
}

test "an upright squat is offered the smallest lean that steadies it" {
  (lean, problem, period) =
    each(("0", "Topples backward", "1.30–2.70 s"), ("12", "Wobbles backward", "1.85–2.15 s"))
  tab = squat_leaning(lean)
  expect problems(tab) == [problem] and periods(tab) == [period]
  apply_only_cure(tab, "Lean forward to 14° at 2.00 s, from {lean}°.", 81)
  expect tab.value("Lean") == "14"
}

test "a lean right up to the trunk's limit is offered" {
  tab = squat_leaning("0")
  set_most(tab, "Trunk", "13")
  apply_only_cure(tab, "Lean forward to 13° at 2.00 s, from 0°.", 81)
}

test "if the trunk's limit rules out a cure, a lean that helps is offered" {
  tab = squat_leaning("0")
  set_most(tab, "Trunk", "12")
  outcome = "That helps, and leaves 7 frames of this stretch to mend."
  expect offers_with_outcomes(tab) == ["Lean forward to 12° at 2.00 s, from 0°. {outcome}"]
}

test "rising from a high or a low seat is steadied by one lean" {
  (height, lean) = each(("58", 40), ("38", 38))
  tab = open_tab("/")
  tab.click("Room")
  enter(tab, "Seat height", height)
  apply_only_cure(tab, "Lean forward to {lean}° at 1.50 s, from 20°.", 91)
}

test "a lean that the hip's limit would stop isn't offered" {
  tab = open_tab("/")
  expect offers(tab) == ["Lean forward to 38° at 1.50 s, from 20°."]
  set_most(tab, "Hip", "110")
  expect offers(tab) == [] and tab.count(css(".no-offer")) == 1
}

test "a squat that's left hanging from the rail is mended by keeping a foot down" {
  tab = open_example("Squat at the rail")
  release(tab, 20, ["near foot", "far foot"])
  expect_no_support(tab, "20 of 81", "1.00–4.00 s")
  apply_only_cure(tab, "Keep the near foot on the floor until 4.00 s, not 0.95 s.", 81)
  expect tab.is_visible("Balanced on every frame")
}

test "a heel raise is steadied by moving the hips or by a lean, and neither changes a tilt" {
  (hips, lean) =
    ("Move the hips 10 cm forward at 0.00 s.", "Lean forward to 22° at 0.00 s, from 0°.")
  chosen = each(hips, lean)
  tab = open_example("New exercise")
  tilt(tab, 0, ["Near", "Far"], 30)
  expect offers(tab) == [hips, lean]
  tab.focus("Apply: {chosen}")
  sleeve = tab.attribute(css(".preview path:last-child"), "d")
  expect sleeve != tab.attribute(css(".figure path:last-child"), "d")
  tab.click("Apply: {chosen}")
  expect sleeve == tab.attribute(css(".figure path:last-child"), "d")
  expect tab.is_visible("Balanced on every frame")
  expect tab.value("Near foot tilt") == "30" and tab.value("Far foot tilt") == "30"
  expect body_at(tab, 0).hips.y == 907
}

fn plain_heel_raise() -> BrowserTab {
  tab = open_example("New exercise")
  tab.type("Playhead", "80")
  tab.click("Add key pose")
  tilt(tab, 40, ["Near", "Far"], 25)
  tab
}

test "a plain heel raise is steadied by bringing the hips over the toes, and never bows" {
  tab = plain_heel_raise()
  expect tally(tab) == "12 of 81 frames steady"
  expect problems(tab) == ["Topples backward"] and periods(tab) == ["0.30–3.70 s"]

  first = "Move the hips 15 cm forward and a little down at 0.00 s."
  expect offers(tab) == [first]
  expect tab.has_text(css(".check"), "{first} That helps, and leaves 60 frames of this stretch")
  tab.click("Apply: {first}")
  expect body_at(tab, 0).hips.x == 1330 and is_about(body_at(tab, 0).hips.y, 889)

  for next in ["15 cm forward and a little down at 4.00 s", "10 cm forward at 2.00 s"] {
    expect offers(tab)[0] == "Move the hips {next}."
    tab.click("Apply: Move the hips {next}.")
  }

  expect tab.is_visible("Balanced on every frame")
  expect solve(kept(tab)).all(it => it.posture.lean == 0.0)
  tab.type("Playhead", "40")
  expect tab.value("Near foot tilt") == "25" and tab.value("Far foot tilt") == "25"
}

fn heel_raises_without(time: Str) -> BrowserTab {
  tab = open_example("Heel raises at the rail")
  tab.click("Key pose at {time}")
  tab.click("Delete key pose")
  tab
}

test "a move that sinks is previewed, keeps a hand on the rail, and is undone in one step" {
  tab = heel_raises_without("0.80 s")
  hips = "Move the hips 12 cm forward and a little down at 0.00 s."
  expect tally(tab) == "53 of 81 frames steady"
  expect offers(tab) == [hips, "Lean forward to 28° at 0.00 s, from 0°."]

  before = kept(tab)
  tab.type("Playhead", "0")
  tab.focus("Apply: {hips}")
  sleeve = tab.attribute(css(".preview path:last-child"), "d")
  expect sleeve != tab.attribute(css(".figure path:last-child"), "d")
  tab.click("Apply: {hips}")
  expect sleeve == tab.attribute(css(".figure path:last-child"), "d")
  body = body_at(tab, 0)
  expect is_about(body.hips.y, 907 - 12) and tab.is_visible("Balanced on every frame")
  expect is_about(body.near_arm.hand.x, 1400) and is_about(body.near_arm.hand.y, 1045)
  tab.click("Undo")
  expect kept(tab) == before
}

test "heels that come down as the hips go back are steadied by a move that sinks, or by a lean" {
  hips = "Move the hips 12 cm forward and a little down at 4.00 s."
  lean = "Lean forward to 28° at 4.00 s, from 0°."
  tab = heel_raises_without("3.20 s")
  expect tally(tab) == "58 of 81 frames steady" and offers(tab) == [hips, lean]
  tab.click("Apply: {each(hips, lean)}")
  expect tab.is_visible("Balanced on every frame")
}

test "where the hips were tried and nothing was found, the message says so" {
  tab = open_example("New exercise")
  tilt(tab, 0, ["Near", "Far"], -10)
  expect tally(tab) == "0 of 81 frames steady" and problems(tab) == ["Topples forward"]
  expect tab.texts(css(".looking")) == ["Looking for a way to steady this…"]
  outcome =
    "No move of the hips, lean within the limits, or later release was found to steady this."
  expect no_offer(tab) == ["{outcome} Try moving the feet, or adding a contact."]
}

test "the hips aren't said to have been tried for a fall on level feet" {
  tab = open_example("Rise from a chair")
  tilt(tab, 0, ["Near"], 30)
  tab.click("Joint limits")
  enter(tab, "Hip, most", "110")
  expect no_offer(tab) == [hips_untried]
}
