// What the Check list offers for a fall, and what previewing or applying that does.
import test_tabs { BrowserTab, css }
import ../rules/frames { solve }
import ./helpers {
  body_at, enter, hips_untried, is_about, kept, no_offer, offers, open_example, periods, problems,
  tally, tilt,
}

with test_tabs

test "a heel raise is steadied by moving the hips or by a lean, and neither changes a tilt" {
  (hips, lean) =
    ("Move the hips 10 cm forward at 0.00 s.", "Lean forward to 22° at 0.00 s, from 0°.")
  chosen = each(hips, lean)
  tab = open_example("New exercise")
  tilt(tab, 0, ["Near", "Far"], 30)
  expect offers(tab) == [hips, lean]
  tab.focus("Apply: {chosen}")
  sleeve = tab.attribute(css(".preview path:last-child"), "d")
  expect sleeve != tab.attribute(css(".figure path:last-child"), "d")
  tab.click("Apply: {chosen}")
  expect sleeve == tab.attribute(css(".figure path:last-child"), "d")
  expect tab.is_visible("Balanced on every frame")
  expect tab.value("Near foot tilt") == "30" and tab.value("Far foot tilt") == "30"
  expect body_at(tab, 0).hips.y == 907
}

fn plain_heel_raise() -> BrowserTab {
  tab = open_example("New exercise")
  tab.type("Playhead", "80")
  tab.click("Add key pose")
  tilt(tab, 40, ["Near", "Far"], 25)
  tab
}

test "a plain heel raise is steadied by bringing the hips over the toes, and never bows" {
  tab = plain_heel_raise()
  expect tally(tab) == "12 of 81 frames steady"
  expect problems(tab) == ["Topples backward"] and periods(tab) == ["0.30–3.70 s"]

  first = "Move the hips 15 cm forward and a little down at 0.00 s."
  expect offers(tab) == [first]
  expect tab.has_text(css(".check"), "{first} That helps, and leaves 60 frames of this stretch")
  tab.click("Apply: {first}")
  expect body_at(tab, 0).hips.x == 1330 and is_about(body_at(tab, 0).hips.y, 889)

  for next in ["15 cm forward and a little down at 4.00 s", "10 cm forward at 2.00 s"] {
    expect offers(tab)[0] == "Move the hips {next}."
    tab.click("Apply: Move the hips {next}.")
  }

  expect tab.is_visible("Balanced on every frame")
  expect solve(kept(tab)).all(it => it.posture.lean == 0.0)
  tab.type("Playhead", "40")
  expect tab.value("Near foot tilt") == "25" and tab.value("Far foot tilt") == "25"
}

fn heel_raises_without(time: Str) -> BrowserTab {
  tab = open_example("Heel raises at the rail")
  tab.click("Key pose at {time}")
  tab.click("Delete key pose")
  tab
}

test "a move that sinks is previewed, keeps a hand on the rail, and is undone in one step" {
  tab = heel_raises_without("0.80 s")
  hips = "Move the hips 12 cm forward and a little down at 0.00 s."
  expect tally(tab) == "53 of 81 frames steady"
  expect offers(tab) == [hips, "Lean forward to 28° at 0.00 s, from 0°."]

  before = kept(tab)
  tab.type("Playhead", "0")
  tab.focus("Apply: {hips}")
  sleeve = tab.attribute(css(".preview path:last-child"), "d")
  expect sleeve != tab.attribute(css(".figure path:last-child"), "d")
  tab.click("Apply: {hips}")
  expect sleeve == tab.attribute(css(".figure path:last-child"), "d")
  body = body_at(tab, 0)
  expect is_about(body.hips.y, 907 - 12) and tab.is_visible("Balanced on every frame")
  expect is_about(body.near_arm.hand.x, 1400) and is_about(body.near_arm.hand.y, 1045)
  tab.click("Undo")
  expect kept(tab) == before
}

test "heels that come down as the hips go back are steadied by a move that sinks, or by a lean" {
  hips = "Move the hips 12 cm forward and a little down at 4.00 s."
  lean = "Lean forward to 28° at 4.00 s, from 0°."
  tab = heel_raises_without("3.20 s")
  expect tally(tab) == "58 of 81 frames steady" and offers(tab) == [hips, lean]
  tab.click("Apply: {each(hips, lean)}")
  expect tab.is_visible("Balanced on every frame")
}

test "where the hips were tried and nothing was found, the message says so" {
  tab = open_example("New exercise")
  tilt(tab, 0, ["Near", "Far"], -10)
  expect tally(tab) == "0 of 81 frames steady" and problems(tab) == ["Topples forward"]
  expect tab.texts(css(".looking")) == ["Looking for a way to steady this…"]
  outcome =
    "No move of the hips, lean within the limits, or later release was found to steady this."
  expect no_offer(tab) == ["{outcome} Try moving the feet, or adding a contact."]
}

test "the hips aren't said to have been tried for a fall on level feet" {
  tab = open_example("Rise from a chair")
  tilt(tab, 0, ["Near"], 30)
  tab.click("Joint limits")
  enter(tab, "Hip, most", "110")
  expect no_offer(tab) == [hips_untried]
}
