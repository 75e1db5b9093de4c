import test_tabs { BrowserTab, css, open_tab }

with test_tabs

test "a caption that's left by scrubbing is kept" {
  tab = open_tab("/")
  tab.click("Key pose at 1.50 s")
  tab.type("Caption for the strip", "Nose over toes")
  tab.point_at(css(".tracks"), 500.0, 70.0)
  tab.pointer_down()
  tab.pointer_up()
  tab.click("Key pose at 1.50 s")
  expect tab.value("Caption for the strip") == "Nose over toes"
}

type Exit = click_graph | touch_graph | drag_key_pose | touch_key_pose | tab_key | reload

// A place on the timeline, measured from the corner of its tracks.
fn middle_of(tab: BrowserTab, target: Str) -> (F64, F64) {
  (box, tracks) = (tab.bounding_box(target), tab.bounding_box(css(".tracks")))
  (box.x + box.width / 2.0 - tracks.x, box.y + box.height / 2.0 - tracks.y)
}

fn leave(tab: BrowserTab, exit: Exit) {
  tracks = css(".tracks")
  (x, y) = match exit {
    :tab_key => return tab.press("tab")
    :reload => return tab.reload()
    :click_graph | :touch_graph => middle_of(tab, "Playhead")
    :drag_key_pose | :touch_key_pose => middle_of(tab, "Key pose at 4.20 s")
  }

  // The pointer comes back, so a key pose only takes the playhead along, and ends where it was.
  if exit is :click_graph | :drag_key_pose {
    tab.point_at(tracks, x, y)
    tab.pointer_down()
    for across in [x - 40.0, x] { tab.point_at(tracks, across, y) }
    tab.pointer_up()
  } else {
    tab.finger_down(tracks, x, y)
    for across in [x - 40.0, x] { tab.finger_move(tracks, across, y) }
    tab.finger_up()
  }
}

test "however a field is left, the exercise is as it would be after Enter" {
  set_time_limit(120s)
  (playhead, field, text) = each(
    ("30", "Caption for the strip", "Nose over toes"),
    ("30", "Lean", "30"),
    ("20", "Lean", "30"),  // This one adds a key pose.
    ("30", "Title", "Sit to stand"),
  )

  tab = open_tab("/")
  changed = Exit.all.filter(exit => {
    saved = [true, false].map(presses_enter => {
      tab.focus("Play")
      tab.store(:local, "exercise", none)
      tab.type("Playhead", playhead)
      tab.type(field, text)
      if presses_enter { tab.press("enter") }
      leave(tab, exit)
      tab.stored(:local, "exercise")
    })

    saved[0] is none or saved[1] != saved[0]
  })

  expect changed == []
}
