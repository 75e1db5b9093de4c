import test_tabs { BrowserTab, css, open_tab }
import ./helpers { clock, dot }

with test_tabs

test "a caption that's left by scrubbing is kept" {
  tab = open_tab("/")
  tab.click("Key pose at 1.50 s")
  tab.type("Caption for the strip", "Nose over toes")
  tab.point_at(css(".tracks"), 500.0, 70.0)
  tab.pointer_down()
  tab.pointer_up()
  tab.click("Key pose at 1.50 s")
  expect tab.value("Caption for the strip") == "Nose over toes"
}

type Exit = click_graph | touch_graph | drag_key_pose | touch_key_pose | drag_dot | tab_key | reload

// A place on the timeline, measured from the corner of its tracks.
fn middle_of(tab: BrowserTab, target: Str) -> (F64, F64) {
  (box, tracks) = (tab.bounding_box(target), tab.bounding_box(css(".tracks")))
  (box.x + box.width / 2.0 - tracks.x, box.y + box.height / 2.0 - tracks.y)
}

fn leave(tab: BrowserTab, exit: Exit) {
  tracks = css(".tracks")
  (x, y) = match exit {
    :tab_key => return tab.press("tab")
    :reload => return tab.reload()
    :drag_dot => return press_and_move(tab, dot("Far hand"), -30.0, false)
    :click_graph | :touch_graph => middle_of(tab, "Playhead")
    :drag_key_pose | :touch_key_pose => middle_of(tab, "Key pose at 4.20 s")
  }

  // The pointer comes back, so a key pose only takes the playhead along, and ends where it was.
  if exit is :click_graph | :drag_key_pose {
    tab.point_at(tracks, x, y)
    tab.pointer_down()
    for across in [x - 40.0, x] { tab.point_at(tracks, across, y) }
    tab.pointer_up()
  } else {
    tab.finger_down(tracks, x, y)
    for across in [x - 40.0, x] { tab.finger_move(tracks, across, y) }
    tab.finger_up()
  }
}

test "however a field is left, the exercise is as it would be after Enter" {
  set_time_limit(120s)
  (playhead, field, text) = each(
    ("30", "Caption for the strip", "Nose over toes"),
    ("30", "Lean", "30"),
    ("20", "Lean", "30"),  // This one adds a key pose.
    ("30", "Title", "Sit to stand"),
  )

  tab = open_tab("/")
  changed = Exit.all.filter(exit => {
    saved = [true, false].map(presses_enter => {
      tab.focus("Play")
      tab.store(:local, "exercise", none)
      tab.type("Playhead", playhead)
      tab.type(field, text)
      if presses_enter { tab.press("enter") }
      leave(tab, exit)
      tab.stored(:local, "exercise")
    })

    saved[0] is none or saved[1] != saved[0]
  })

  expect changed == []
}

// Presses something's middle, and moves this many pixels along before letting go.
fn press_and_move(tab: BrowserTab, target: Str, across: F64, is_by_touch: Bool) {
  (page, box) = (css("main"), tab.bounding_box(target))
  (x, y) = (box.x + box.width / 2.0, box.y + box.height / 2.0)
  if is_by_touch {
    tab.finger_down(page, x, y)
    if across != 0.0 { tab.finger_move(page, x + across, y) }
    tab.finger_up()
  } else {
    tab.point_at(page, x, y)
    tab.pointer_down()
    tab.point_at(page, x + across, y)
    tab.pointer_up()
  }
}

test "any press on the timeline does what it would after Enter, and is a step of its own to undo" {
  set_time_limit(120s)
  is_by_touch = each(false, true)
  (playhead, field, text) = each(
    ("30", "Caption for the strip", "Nose over toes"),
    ("20", "Lean", "30"),   // This one adds a key pose.
    ("20", "Length", "5"),  // This one moves all that's on the timeline.
  )

  presses: List<(Text, F64)> = [
    ("Key pose at 0.00 s", 40.0),
    ("Key pose at 3.30 s", 40.0),
    ("Key pose at 3.30 s", 0.0),
    (css(".lane-hips .clip-start"), 40.0),
    (css(".lane-hips .clip-body"), 40.0),
    (css(".lane-hips .clip-end"), 40.0),
  ]

  tab = open_tab("/")
  changed = presses.filter(((target, across)) => {
    outcomes = [true, false].map(presses_enter => {
      tab.focus("Play")
      tab.store(:local, "exercise", none)
      tab.type("Playhead", playhead)
      tab.type(field, text)
      if presses_enter { tab.press("enter") }
      press_and_move(tab, target, across, is_by_touch)
      (pressed, clock) = (tab.stored(:local, "exercise"), clock(tab))
      tab.click("Undo")
      expect not presses_enter or tab.is_enabled("Undo") == (across != 0.0)
      (pressed, clock, tab.stored(:local, "exercise"))
    })

    outcomes[1] != outcomes[0]
  })

  expect changed == []
}

test "however Retime to is left, a number that was stepped to counts just as a typed one does" {
  set_time_limit(120s)
  (typed, keys, number) = each(
    ("", ["up", "up", "up", "down", "up", "up", "up"][..], "4.75"),
    ("2.02", ["down", "shift+down", "down"][..], "1.9"),
    ("15", ["up", "up"][..], "15.1"),
  )

  tab = open_tab("/")
  changed = Exit.all.filter(exit => {
    outcomes = [true, false].map(is_stepped => {
      tab.focus("Play")
      tab.store(:local, "exercise", none)
      tab.type("Playhead", "30")
      tab.focus("Retime to")
      if not is_stepped {
        tab.type("Retime to", number)
      } else {
        if typed != "" { tab.type("Retime to", typed) }
        for key in keys { tab.press(key) }
      }

      expect tab.value("Retime to") == number and tab.value("Length") == "4.5"
      leave(tab, exit)
      (tab.stored(:local, "exercise"), clock(tab), tab.value("Retime to"))
    })

    outcomes[0].0 is none or outcomes[0] != outcomes[1]
  })

  expect changed == []
}

test "the other fields' arrows act at once" {
  (topic, field) = each(
    ("Pose", "Lean"),
    ("Pose", "Near foot tilt"),
    ("Pose", "Length"),
    ("Contacts", "Hips on the seat, to"),
    ("Joint limits", "Knee, most"),
    ("Room", "Seat height"),
  )

  tab = open_tab("/")
  tab.click(topic)
  tab.press_in(field, "up")
  expect tab.is_enabled("Undo")
}
