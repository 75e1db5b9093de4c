import test_tabs { BrowserTab, css, open_tab }
import ./helpers { Pointer, Stroke, clock, dot, drag, press }

with test_tabs

test "a caption that's left by scrubbing is kept" {
  tab = open_tab("/")
  tab.click("Key pose at 1.50 s")
  tab.type("Caption for the strip", "Nose over toes")
  drag(tab, Stroke { area: css(".tracks"), places: [(500.0, 70.0)] })
  tab.click("Key pose at 1.50 s")
  expect tab.value("Caption for the strip") == "Nose over toes"
}

type Exit = click_graph | touch_graph | drag_key_pose | touch_key_pose | drag_dot | tab_key | reload

fn leave(tab: BrowserTab, exit: Exit) {
  // The pointer comes back, so a key pose only takes the playhead along, and ends where it was.
  and_back = [-40.0, 0.0]
  match exit {
    :click_graph => press(tab, "Playhead", :mouse, and_back)
    :touch_graph => press(tab, "Playhead", :finger, and_back)
    :drag_key_pose => press(tab, "Key pose at 4.20 s", :mouse, and_back)
    :touch_key_pose => press(tab, "Key pose at 4.20 s", :finger, and_back)
    :drag_dot => press(tab, dot("Far hand"), :mouse, [-30.0])
    :tab_key => tab.press("tab")
    :reload => tab.reload()
  }
}

test "however a field is left, the exercise is as it would be after Enter" {
  set_time_limit(120s)
  (playhead, field, text) = each(
    ("30", "Caption for the strip", "Nose over toes"),
    ("30", "Lean", "30"),
    ("20", "Lean", "30"),  // This one adds a key pose.
    ("30", "Title", "Sit to stand"),
  )

  tab = open_tab("/")
  changed = Exit.all.filter(exit => {
    saved = [true, false].map(presses_enter => {
      tab.focus("Play")
      tab.store(:local, "exercise", none)
      tab.type("Playhead", playhead)
      tab.type(field, text)
      if presses_enter { tab.press("enter") }
      leave(tab, exit)
      tab.stored(:local, "exercise")
    })

    saved[0] is none or saved[1] != saved[0]
  })

  expect changed == []
}

test "any press on the timeline does what it would after Enter, and is a step of its own to undo" {
  set_time_limit(120s)
  pointer = each(Pointer.all)
  (playhead, field, text) = each(
    ("30", "Caption for the strip", "Nose over toes"),
    ("20", "Lean", "30"),   // This one adds a key pose.
    ("20", "Length", "5"),  // This one moves all that's on the timeline.
  )

  presses: List<(Text, List<F64>)> = [
    ("Key pose at 0.00 s", [40.0]),
    ("Key pose at 3.30 s", [40.0]),
    ("Key pose at 3.30 s", []),
    (css(".lane-hips .clip-start"), [40.0]),
    (css(".lane-hips .clip-body"), [40.0]),
    (css(".lane-hips .clip-end"), [40.0]),
  ]

  tab = open_tab("/")
  changed = presses.filter(((target, moves)) => {
    outcomes = [true, false].map(presses_enter => {
      tab.focus("Play")
      tab.store(:local, "exercise", none)
      tab.type("Playhead", playhead)
      tab.type(field, text)
      if presses_enter { tab.press("enter") }
      press(tab, target, pointer, moves)
      (pressed, time) = (tab.stored(:local, "exercise"), clock(tab))
      tab.click("Undo")
      expect not presses_enter or tab.is_enabled("Undo") == not moves.is_empty()
      (pressed, time, tab.stored(:local, "exercise"))
    })

    outcomes[1] != outcomes[0]
  })

  expect changed == []
}

test "however Retime to is left, a number that was stepped to counts just as a typed one does" {
  set_time_limit(120s)
  (typed, keys, number) = each(
    ("", ["up", "up", "up", "down", "up", "up", "up"][..], "4.75"),
    ("2.02", ["down", "shift+down", "down"][..], "1.9"),
    ("15", ["up", "up"][..], "15.1"),
  )

  tab = open_tab("/")
  changed = Exit.all.filter(exit => {
    outcomes = [true, false].map(is_stepped => {
      tab.focus("Play")
      tab.store(:local, "exercise", none)
      tab.type("Playhead", "30")
      tab.focus("Retime to")
      if not is_stepped {
        tab.type("Retime to", number)
      } else {
        if typed != "" { tab.type("Retime to", typed) }
        for key in keys { tab.press(key) }
      }

      expect tab.value("Retime to") == number and tab.value("Length") == "4.5"
      leave(tab, exit)
      (tab.stored(:local, "exercise"), clock(tab), tab.value("Retime to"))
    })

    outcomes[0].0 is none or outcomes[0] != outcomes[1]
  })

  expect changed == []
}

test "the other fields' arrows act at once" {
  (topic, field) = each(
    ("Pose", "Lean"),
    ("Pose", "Near foot tilt"),
    ("Pose", "Length"),
    ("Contacts", "Hips on the seat, to"),
    ("Joint limits", "Knee, most"),
    ("Room", "Seat height"),
  )

  tab = open_tab("/")
  tab.click(topic)
  tab.press_in(field, "up")
  expect tab.is_enabled("Undo")
}
