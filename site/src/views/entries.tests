// An entry that's left unfinished is kept, and whatever leaves it then acts as it would after
// Enter.
import test_tabs { BrowserTab, css, open_tab }
import ./helpers {
  Pointer, Stroke, by_frames, clock, dot, drag, finish_search, has_length, kept, key_times, offers,
  open_example, press, problems, release, tally, width_of,
}

with test_tabs

test "a caption that's left by scrubbing is kept" {
  tab = open_tab("/")
  tab.click("Key pose at 1.50 s")
  tab.type("Caption for the strip", "Nose over toes")
  drag(tab, Stroke { area: css(".tracks"), places: [(500.0, 70.0)] })
  tab.click("Key pose at 1.50 s")
  expect tab.value("Caption for the strip") == "Nose over toes"
}

type Exit = click_graph | touch_graph | drag_key_pose | touch_key_pose | drag_dot | tab_key | reload

fn leave(tab: BrowserTab, exit: Exit) {
  // The pointer comes back, so a key pose only takes the playhead along, and ends where it was.
  and_back = [-40.0, 0.0]
  match exit {
    :click_graph => press(tab, "Playhead", :mouse, and_back)
    :touch_graph => press(tab, "Playhead", :finger, and_back)
    :drag_key_pose => press(tab, "Key pose at 4.20 s", :mouse, and_back)
    :touch_key_pose => press(tab, "Key pose at 4.20 s", :finger, and_back)
    :drag_dot => press(tab, dot("Far hand"), :mouse, [-30.0])
    :tab_key => tab.press("tab")
    :reload => tab.reload()
  }
}

test "however a field is left, the exercise is as it would be after Enter" {
  set_time_limit(120s)
  (playhead, field, text) = each(
    ("30", "Caption for the strip", "Nose over toes"),
    ("30", "Lean", "30"),
    ("20", "Lean", "30"),  // This one adds a key pose.
    ("30", "Title", "Sit to stand"),
  )

  tab = open_tab("/")
  changed = Exit.all.filter(exit => {
    saved = [true, false].map(presses_enter => {
      tab.focus("Play")
      tab.store(:local, "exercise", none)
      tab.type("Playhead", playhead)
      tab.type(field, text)
      if presses_enter { tab.press("enter") }
      leave(tab, exit)
      tab.stored(:local, "exercise")
    })

    saved[0] is none or saved[1] != saved[0]
  })

  expect changed == []
}

test "any press on the timeline does what it would after Enter, and is a step of its own to undo" {
  set_time_limit(120s)
  pointer = each(Pointer.all)
  (playhead, field, text) = each(
    ("30", "Caption for the strip", "Nose over toes"),
    ("20", "Lean", "30"),   // This one adds a key pose.
    ("20", "Length", "5"),  // This one moves all that's on the timeline.
  )

  presses: List<(Text, List<F64>)> = [
    ("Key pose at 0.00 s", [40.0]),
    ("Key pose at 3.30 s", [40.0]),
    ("Key pose at 3.30 s", []),
    (css(".lane-hips .clip-start"), [40.0]),
    (css(".lane-hips .clip-body"), [40.0]),
    (css(".lane-hips .clip-end"), [40.0]),
  ]

  tab = open_tab("/")
  changed = presses.filter(((target, moves)) => {
    outcomes = [true, false].map(presses_enter => {
      tab.focus("Play")
      tab.store(:local, "exercise", none)
      tab.type("Playhead", playhead)
      tab.type(field, text)
      if presses_enter { tab.press("enter") }
      press(tab, target, pointer, moves)
      (pressed, time) = (tab.stored(:local, "exercise"), clock(tab))
      tab.click("Undo")
      expect not presses_enter or tab.is_enabled("Undo") == not moves.is_empty()
      (pressed, time, tab.stored(:local, "exercise"))
    })

    outcomes[1] != outcomes[0]
  })

  expect changed == []
}

test "however Retime to is left, a number that was stepped to counts just as a typed one does" {
  set_time_limit(120s)
  (typed, keys, number) = each(
    ("", ["up", "up", "up", "down", "up", "up", "up"][..], "4.75"),
    ("2.02", ["down", "shift+down", "down"][..], "1.9"),
    ("15", ["up", "up"][..], "15.1"),
  )

  tab = open_tab("/")
  changed = Exit.all.filter(exit => {
    outcomes = [true, false].map(is_stepped => {
      tab.focus("Play")
      tab.store(:local, "exercise", none)
      tab.type("Playhead", "30")
      tab.focus("Retime to")
      if not is_stepped {
        tab.type("Retime to", number)
      } else {
        if typed != "" { tab.type("Retime to", typed) }
        for key in keys { tab.press(key) }
      }

      expect tab.value("Retime to") == number and tab.value("Length") == "4.5"
      leave(tab, exit)
      (tab.stored(:local, "exercise"), clock(tab), tab.value("Retime to"))
    })

    outcomes[0].0 is none or outcomes[0] != outcomes[1]
  })

  expect changed == []
}

test "a key pose drags straight after a caption is typed" {
  tab = open_tab("/")
  tab.click("Key pose at 1.50 s")
  tab.type("Caption for the strip", "Nose over toes")
  drag(tab, by_frames(tab, "Key pose at 4.20 s", -4.0))
  expect key_times(tab) == ["0.00", "1.50", "3.30", "4.00"]
  expect tab.value("Caption for the strip") == "Stand tall"
  tab.click("Key pose at 1.50 s")
  expect tab.value("Caption for the strip") == "Nose over toes"
}

test "the key pose that was pressed drags, though finishing the entry adds one before it" {
  tab = open_tab("/")
  tab.type("Playhead", "20")
  tab.type("Lean", "30")
  drag(tab, by_frames(tab, "Key pose at 4.20 s", -4.0))
  expect key_times(tab) == ["0.00", "1.00", "1.50", "3.30", "4.00"]
  expect clock(tab) == "4.00 s" and tab.is_focused("Key pose at 4.00 s")
  tab.click("Undo")
  expect key_times(tab) == ["0.00", "1.00", "1.50", "3.30", "4.20"]
  tab.click("Undo")
  expect key_times(tab) == ["0.00", "1.50", "3.30", "4.20"]
}

test "the key pose that's pressed is the one that's dragged, though the entry moves it" {
  tab = open_example("Squat at the rail")
  tab.type("Retime to", "8")

  // The last key pose is pressed, and the entry puts the middle one at its time.
  press(tab, "Key pose at 4.00 s", each(Pointer.all), [width_of(tab, -20.0, 161)])
  expect key_times(tab) == ["0.00", "4.00", "7.00"] and clock(tab) == "7.00 s"
  tab.click("Undo")
  expect key_times(tab) == ["0.00", "4.00", "8.00"]
}

test "a press on a key pose, the graph or a finding that finishes a retiming goes to its new time" {
  set_time_limit(120s)
  pointer = each(Pointer.all)
  tab = open_example("Rise from a chair")
  tab.type("Retime to", "9")
  press(tab, "Key pose at 3.30 s", pointer)
  expect has_length(tab, "9") and clock(tab) == "6.60 s"

  tab.type("Retime to", "6")
  press(tab, "Playhead", pointer)
  expect has_length(tab, "6") and clock(tab) == "3.00 s"

  expect tab.has_text(css(".problem"), "It's worst at 2.05 s.")
  tab.type("Retime to", "12")
  press(tab, css(".problem > button"), pointer)
  expect has_length(tab, "12") and clock(tab) == "4.10 s"
}

test "a press on the caption leaves the focus there, though its key pose moves" {
  tab = open_example("Rise from a chair")
  tab.click("Key pose at 1.50 s")
  tab.type("Retime to", "9")
  press(tab, "Caption for the strip", each(Pointer.all))
  expect clock(tab) == "3.00 s" and tab.is_focused("Caption for the strip")
}

// Finishing the entry at the press would take the offers away, and so move this one from under it.
test "with an entry unfinished, a later finding still takes the playhead to its worst frame" {
  tab = open_tab("/")
  tab.resize(800, 2000)  // At this width an offer is one line tall.
  release(tab, 80, ["near foot", "far foot"])
  tab.click("Key pose at 1.50 s")
  expect offers(tab).size == 2
  tab.type("Caption for the strip", "Nose over toes")
  press(tab, css(".problem:last-of-type > button"))
  expect clock(tab) == "4.00 s" and kept(tab).keys[1].caption == "Nose over toes"
}

test "Apply never takes a suggestion that came after it was pressed" {
  tab = open_tab("/")
  tab.click("Contacts")
  tab.type("Hips on the seat, to", "3.3")

  // The press finishes the entry, and so changes what's suggested.
  press(tab, "Apply: Lean forward to 38° at 1.50 s, from 20°.")
  finish_search(tab)
  expect tab.value("Hips on the seat, to") == "3.3" and problems(tab) == ["Topples backward"]
}

test "with any entry unfinished, Apply does what it said, or nothing if that's no longer offered" {
  set_time_limit(120s)
  instruction = "Apply: Lean forward to 38° at 1.50 s, from 20°."
  (topic, field, text, is_still_offered) = each(
    ("Pose", "Title", "Sit to stand", true),
    ("Joint limits", "Trunk, most", "38", true),
    ("Joint limits", "Trunk, most", "37", false),
    ("Room", "Seat height", "58", false),
  )

  tab = open_tab("/")
  tab.click(topic)
  tab.type(field, text)
  tab.press("enter")
  finish_search(tab)
  expect tab.is_visible(instruction) == is_still_offered
  if is_still_offered { tab.click(instruction) }
  expected = tab.stored(:local, "exercise")

  for pointer in Pointer.all {
    tab.store(:local, "exercise", none)
    finish_search(tab)
    tab.type(field, text)
    press(tab, instruction, pointer)
    finish_search(tab)
    expect tab.stored(:local, "exercise") == expected
  }
}

test "an Apply that's waiting for the search is dropped at the next change, for good" {
  tab = open_tab("/")
  finish_search(tab)
  tab.type("Title", "Sit to stand")
  tab.click("Apply: Lean forward to 38° at 1.50 s, from 20°.")
  for command in ["Undo", "Redo"] { tab.click(command) }
  expect offers(tab).size == 1 and tab.value("Title") == "Sit to stand"
  expect tally(tab) == "78 of 91 frames steady"
}

test "Apply doesn't take a suggestion for the old times" {
  tab = open_example("Rise from a chair")
  finish_search(tab)
  tab.type("Retime to", "9")
  press(tab, "Apply: Lean forward to 38° at 1.50 s, from 20°.", each(Pointer.all))
  finish_search(tab)
  expect key_times(tab) == ["0.00", "3.00", "6.60", "8.40"] and kept(tab).keys[1].pose.lean == 20
}
