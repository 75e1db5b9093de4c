import json
import test_tabs { css, open_tab, role, wait }
import ../rules/examples { Example }
import ../rules/timeline { Clip }
import ./helpers { enter, offers, open_example, place_of, problems }

with test_tabs

test "a key pose is added, captioned and deleted, but the only one stays" {
  tab = open_example("New exercise")
  expect tab.is_disabled("Delete key pose")
  tab.type("Playhead", "20")
  expect tab.is_disabled("Caption for the strip")
  tab.click("Add key pose")

  // The caption is left unfinished, and still goes to the pose that it was typed for.
  tab.type("Caption for the strip", "Bow")
  tab.click("Key pose at 0.00 s")
  expect tab.value("Caption for the strip") == ""
  tab.click("Key pose at 1.00 s")
  expect tab.value("Caption for the strip") == "Bow"
  tab.click("Delete key pose")
  expect tab.count(css(".key-pose")) == 1
}

test "a number that's out of range becomes the nearest that's allowed" {
  tab = open_tab("/")
  tab.click("Key pose at 4.20 s")
  for _ in 0..2 {
    enter(tab, "Lean", "999")
    expect tab.value("Lean") == "60"
  }

  enter(tab, "Length", "1")
  expect tab.value("Length") == "4.2"
  enter(tab, "Length", "99")
  expect tab.count(css(".margin")) == 301
}

test "going to a pose's field pauses the playing" {
  tab = open_tab("/")
  tab.click("Play")
  wait(500ms)
  tab.focus("Lean")
  expect tab.is_visible("Play")
}

test "a contact is retimed, moved to another surface and deleted" {
  tab = open_example("Squat at the rail")
  tab.click("Contacts")
  enter(tab, "Near hand on the rail, from", "1")
  enter(tab, "Near hand on the rail, to", "2.5")
  tab.type("Near hand on the rail, surface", "Floor")
  expect tab.is_visible(role(:img, "Near hand on the floor, 1.00–2.50 s"))
  expect problems(tab).has("Near hand out of reach")
    and tab.count(css(".lane-near_hand .slip")) == 1
  tab.click("Near hand on the floor, delete")
  expect tab.count(css(".clip")) == 2 and problems(tab) == []
}

test "of many contacts only those in sight are drawn, and the last can be scrolled to" {
  var exercise = Example.blank.exercise()
  exercise.end_at(300)
  for frame in 0..=300 {
    expect exercise.add_clip(Clip {
      part: :hips,
      surface: :floor,
      along: 0,
      first: frame,
      last: frame,
    })
  }

  tab = open_tab("/")
  tab.store(:local, "exercise", json.encode(exercise))
  tab.click("Contacts")
  tab.scroll_by(role(:tabpanel), 0.0, 20_000.0)
  wait(100ms)
  expect tab.count("Hips on the floor, delete") < 100
  tab.click("Far foot on the floor, delete")
  expect tab.count(css(".lane-far_foot .clip")) == 0 and tab.count(css(".clip")) == 302
}

test "a tighter limit takes away the suggestion that would break it" {
  tab = open_tab("/")
  tab.click("Joint limits")
  expect tab.texts(css(".limit-trunk small")) == ["Uses 0° to 20°"]
  enter(tab, "Trunk, most", "37")
  expect offers(tab) == ["Lean forward to 37° at 1.50 s, from 20°."]
  expect tab.has_text(css(".offer"), "That helps, and leaves")
  enter(tab, "Trunk, most", "15")
  expect tab.texts(css(".limit-trunk small")) == ["Uses 0° to 15°"]
  expect not offers(tab).any(it => it.starts_with("Lean"))
  enter(tab, "Trunk, least", "50")
  expect tab.value("Trunk, least") == "15"
  tab.click("Reset limits")
  expect tab.value("Trunk, most") == "60"
}

test "knees that can't bend enough leave the feet out of reach" {
  tab = open_example("Squat at the rail")
  tab.click("Joint limits")
  enter(tab, "Knee, most", "60")
  expect problems(tab).has("Near foot out of reach") and problems(tab).has("Far foot out of reach")
  tab.type("Playhead", "40")
  expect tab.texts(css(".verdict em")) == ["Near foot out of reach", "Far foot out of reach"]
  expect tab.count(css(".missed")) == 2
}

test "furniture is raised, taken away with its contacts, and brought back by undo" {
  tab = open_tab("/")
  tab.type("Playhead", "0")
  tab.click("Room")
  enter(tab, "Seat height", "52")
  expect place_of(tab, "Hips") == "translate(930 -615)"
  tab.click(role(:switch, "Seat"))
  expect tab.count(css(".prop-seat")) == 0 and tab.count(css(".on-seat")) == 0
  tab.click("Undo")
  expect tab.count(css(".prop-seat")) == 1 and tab.count(css(".on-seat")) == 1
}

test "each joint shows the angles that both sides use" {
  tab = open_example("New exercise")
  tab.click("Joint limits")

  // By the law of cosines, legs of 830 mm span 827 and 827.5, and arms of 630 mm span 623.
  used = [(0, 0), (2, 5), (9, 10), (5, 6), (-6, 6), (17, 17)]
  expect tab.texts(css(".limits small")) == used.map(it => "Uses {it.0}° to {it.1}°")
}
