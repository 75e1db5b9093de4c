// How the page shows and judges a foot that's tilted.
import test_tabs { BrowserTab, css, role }
import ../rules/frames { solve }
import ./helpers {
  body_at, enter, hips_untried, is_about, kept, no_offer, offers, open_example, periods, place_of,
  problems, push_off, tally, tilt,
}

with test_tabs

fn support(tab: BrowserTab) -> (Int, Int) {
  back = tab.attribute(css(".base"), "x")?.to_int() else panic("no support is marked")
  (back, back + (tab.attribute(css(".base"), "width")?.to_int() else panic("it has no width")))
}

test "a raised heel bears no weight, and with both up the figure topples" {
  tab = open_example("New exercise")
  tilt(tab, 0, ["Near"], 30)
  body = body_at(tab, 0)
  expect is_about(body.near_leg.heel.y, 90) and is_about(body.near_leg.ball.x, 1270)
  expect place_of(tab, "Hips") == "translate(1180 -907)"
  expect support(tab) == (1120, 1370) and tally(tab) == "81 of 81 frames steady"
  expect tab.count(css(".footing[x1='1270'][x2='1340']")) == 1

  tilt(tab, 0, ["Far"], 30)
  expect support(tab) == (1270, 1370) and tally(tab) == "0 of 81 frames steady"
  expect problems(tab) == ["Topples backward"]
  expect tab.texts(css(".verdict span")) == ["The weight is 6.0 cm outside the support."]

  tab.click("Undo")
  tab.reload()
  expect tab.value("Near foot tilt") == "30" and tab.value("Far foot tilt") == "0"
}

test "the whole soles bear weight until the heels are over 5 mm up" {
  tab = open_example("New exercise")
  tilt(tab, 10, ["Near", "Far"], 25)
  expect tab.is_visible("Key pose, at 0.50 s")
  for (frame, height, back) in [(1, 2, 1090), (2, 8, 1270)] {
    tab.type("Playhead", "{frame}")
    expect is_about(body_at(tab, frame).near_leg.heel.y, height) and support(tab) == (back, 1370)
  }

  expect tally(tab) == "2 of 81 frames steady"
  expect problems(tab) == ["Topples backward"] and periods(tab) == ["0.10–4.00 s"]
}

test "with the toes up only the heels bear weight, so it takes a hand on the rail" {
  tab = open_example("New exercise")
  tilt(tab, 0, ["Near", "Far"], -10)
  body = body_at(tab, 0)
  expect is_about(body.near_leg.toe.y, 43) and is_about(body.far_leg.toe.y, 43)
  expect support(tab) == (1090, 1120) and tally(tab) == "0 of 81 frames steady"
  expect problems(tab) == ["Topples forward"] and tab.count(css(".margin.is-toppling")) == 81

  tab.click("Room")
  tab.click(role(:switch, "Rail"))
  enter(tab, "Rail from the left", "90")
  tab.click("Plant near hand")
  expect support(tab).0 == 1090 and is_about(support(tab).1, 1250)
  expect tab.is_visible("Balanced on every frame")
}

test "one heel's point is marked, though it has no width" {
  tab = open_example("New exercise")
  tilt(tab, 0, ["Near"], -10)
  expect tab.count(css(".point")) == 0
  tab.click("Release far foot")
  expect support(tab) == (1090, 1090) and tab.attribute(css(".point"), "cx") == "1090"
}

test "heels that overhang the step bear nothing once the toes are up" {
  tab = open_example("New exercise")
  tab.click("Room")
  tab.click(role(:switch, "Step"))
  enter(tab, "Step height", "5")
  enter(tab, "Step from the left", "115")
  tab.click("Contacts")
  for side in ["Near", "Far"] { tab.type("{side} foot on the floor, surface", "Step") }
  expect tally(tab) == "81 of 81 frames steady" and tab.count(css(".footing")) == 2

  tilt(tab, 0, ["Near", "Far"], -5)
  expect tally(tab) == "0 of 81 frames steady" and tab.count(css(".footing")) == 0
  expect problems(tab) == ["No support"] and periods(tab) == ["0.00–4.00 s"]
  expect no_offer(tab) == [hips_untried]
}

test "a seated figure's heel rises as far as the ankle's limit allows" {
  tab = open_example("Rise from a chair")
  tilt(tab, 0, ["Near"], 30)
  expect is_about(body_at(tab, 0).near_leg.heel.y, 90) and body_at(tab, 0).hips.y == 545
  expect tally(tab) == "78 of 91 frames steady" and problems(tab) == ["Topples backward"]
  expect offers(tab) == ["Lean forward to 38° at 1.50 s, from 20°."]

  tilt(tab, 0, ["Near"], 60)
  expect problems(tab) == ["Near foot out of reach", "Topples backward"]
  expect periods(tab)[0].starts_with("0.00–") and tab.value("Near foot tilt") == "60"
  expect tab.has_text(css(".check"), "The foot can't take its tilt in its place")
  tab.click("Joint limits")
  enter(tab, "Ankle, least", "-70")
  expect problems(tab) == ["Topples backward"]
  expect tab.texts(css(".limit-ankle small"))[0].starts_with("Uses -59° to")
}

test "pushing off from the toes keeps the back foot in reach, and out of the floor" {
  tab = push_off()
  expect is_about(body_at(tab, 70).far_leg.heel.y, 127) and support(tab) == (1090, 1490)
  expect tab.is_visible("Balanced on every frame")
  expect solve(kept(tab)).all(it => it.body.far_leg.toe.y >= -3)
}

test "the heel raises are upright, lift both heels and lower them, and pass the check" {
  tab = open_example("Heel raises at the rail")
  expect tab.is_visible("Balanced on every frame")
  frames = solve(kept(tab))
  expect frames.all(it => it.posture.lean == 0.0)

  // At 25°, a heel that's 180 mm from its ball is 76 mm up.
  for (frame, height, back) in [(0, 0, 940), (44, 76, 1120), (80, 0, 940)] {
    tab.type("Playhead", "{frame}")
    body = frames[frame].body
    expect is_about(body.near_leg.heel.y, height) and is_about(body.far_leg.heel.y, height)
    expect support(tab) == (back, 1440)
  }
}
