import json
import test_tabs { css, open_tab, role, wait }
import ../rules/examples { Example }
import ./helpers { enter, open_example, problems }

with test_tabs

test "a contact is retimed, moved to another surface and deleted" {
  tab = open_example("Squat at the rail")
  tab.click("Contacts")
  enter(tab, "Near hand on the rail, from", "1")
  enter(tab, "Near hand on the rail, to", "2.5")
  tab.type("Near hand on the rail, surface", "Floor")
  expect tab.is_visible(role(:img, "Near hand on the floor, 1.00–2.50 s"))
  expect problems(tab).has("Near hand out of reach")
    and tab.count(css(".lane-near_hand .slip")) == 1
  tab.click("Near hand on the floor, delete")
  expect tab.count(css(".clip")) == 2 and problems(tab) == []
}

test "of many contacts only those in sight are drawn, and the last can be scrolled to" {
  var exercise = Example.blank.exercise()
  exercise.end_at(300)
  for frame in 0..=300 {
    expect exercise.add_clip(Clip {
      part: :hips,
      surface: :floor,
      along: 0,
      first: frame,
      last: frame,
    })
  }

  tab = open_tab("/")
  tab.store(:local, "exercise", json.encode(exercise))
  tab.click("Contacts")
  tab.scroll_by(role(:tabpanel), 0.0, 20_000.0)
  wait(100ms)
  expect tab.count("Hips on the floor, delete") < 100
  tab.click("Far foot on the floor, delete")
  expect tab.count(css(".lane-far_foot .clip")) == 0 and tab.count(css(".clip")) == 302
}
