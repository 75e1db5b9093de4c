import test_tabs { BrowserTab, css, open_tab }
import ../rules/examples { Example }
import ../rules/exercise { Exercise }
import ./helpers { enter, kept, key_times, open_example, tally }

with test_tabs

test "Ctrl+Z after Enter undoes a retiming for good, and Ctrl+Shift+Z redoes it" {
  tab = open_example("Rise from a chair")
  enter(tab, "Retime to", "1")
  tab.press("ctrl+z")
  expect tab.value("Retime to") == "4.5" and tab.value("Length") == "4.5"
  expect key_times(tab) == ["0.00", "1.50", "3.30", "4.20"]
  if each(false, true) {
    tab.press("ctrl+shift+z")
    expect tab.value("Retime to") == "1" and tab.value("Length") == "1"
    expect key_times(tab) == ["0.00", "0.35", "0.75", "0.95"]
  } else {
    tab.click("Play")
    expect kept(tab) == Example.chair.exercise()
    tab.reload()
    expect kept(tab) == Example.chair.exercise() and tab.value("Length") == "4.5"
  }
}

test "Ctrl+Z after Enter leaves no key pose behind, and before Enter only takes back the entry" {
  tab = open_example("Rise from a chair")
  tab.type("Playhead", "37")
  enter(tab, "Lean", "30")
  tab.press("ctrl+z")
  tab.click(css("h1"))
  expect tab.value("Lean") == "18" and tab.count(css(".key-pose")) == 4
  expect tally(tab) == "78 of 91 frames steady"

  tab.type("Playhead", "30")
  enter(tab, "Lean", "30")
  tab.type("Lean", "40")
  tab.press("ctrl+z")
  tab.click(css("h1"))
  expect tab.value("Lean") == "30" and kept(tab).keys[1].pose.lean == 30
}

const typed_in = "input:is([type=number], :not([type]))"

// These are found on the page, so that a field that's added later is tried too.
fn fields_in(tab: BrowserTab, area: Str) -> List<Text> {
  var names = List<Text>()
  while names.size < tab.count(css("{area} {typed_in}")) {
    tab.press("tab")
    if tab.count(css("{area} {typed_in}:focus")) == 1 { names.push(tab.name_of(css(":focus"))) }
  }

  names
}

fn state(tab: BrowserTab, field: Str) -> (Exercise, Text) { (kept(tab), tab.value(field)) }

fn after_keys(tab: BrowserTab, field: Str, keys: Str) -> (Exercise, Text) {
  tab.press_in(field, keys)
  state(tab, field)
}

fn expect_keys_to_undo(tab: BrowserTab, field: Str) {
  (undo, redo) = ("ctrl+z", "ctrl+shift+z")
  before = state(tab, field)
  for text in ["1", "5"] {
    if kept(tab) == before.0 { enter(tab, field, text) }
  }

  after = state(tab, field)
  expect after.0 != before.0

  // While an entry is unfinished, the keys only take it back and type it again.
  tab.type(field, "77")
  expect after_keys(tab, field, undo) == after
  expect after_keys(tab, field, redo) == (after.0, "77")
  expect after_keys(tab, field, undo) == after

  expect after_keys(tab, field, undo) == before
  expect after_keys(tab, field, redo) == after
  expect after_keys(tab, field, undo) == before

  // Now there's a step to redo, which an unfinished entry holds off.
  tab.type(field, "77")
  expect after_keys(tab, field, redo) == (before.0, "77")
  expect after_keys(tab, field, undo) == before
  expect after_keys(tab, field, "tab") == before
  expect after_keys(tab, field, redo) == after
  expect after_keys(tab, field, undo) == before
  expect after_keys(tab, field, "tab") == before and tab.is_disabled("Undo")
}

test "in every field, the keys undo and redo an unfinished entry, or else do what the buttons do" {
  set_time_limit(120s)
  topic = each("", "Pose", "Contacts", "Joint limits", "Room")
  tab = open_tab("/")
  tab.click("Key pose at 1.50 s")
  if topic != "" { tab.click(topic) }
  fields = fields_in(tab, if topic == "" { ".bar" } else { "[role=tabpanel]" })
  expect not fields.is_empty()
  for field in fields { expect_keys_to_undo(tab, field) }
}

test "an entry that's no number is taken back too, and one that's typed again counts" {
  tab = open_tab("/")
  tab.type("Playhead", "37")
  enter(tab, "Lean", "")
  tab.press("ctrl+z")
  expect tab.value("Lean") == "18"
  tab.press("tab")
  expect tab.is_disabled("Undo")

  tab.press_in("Retime to", "up")
  for keys in ["ctrl+z", "ctrl+shift+z", "enter"] { tab.press(keys) }
  expect tab.value("Length") == "4.55"

  // It's only typed again straight afterward.
  for keys in ["up", "ctrl+z", "down", "enter", "ctrl+shift+z"] { tab.press(keys) }
  expect tab.value("Retime to") == "4.5" and tab.value("Length") == "4.5"
}

test "the keys undo from a switch, a menu of surfaces and the playhead" {
  (topic, control) = each(
    ("Room", css("[role=switch]:checked")),
    ("Contacts", "Hips on the seat, surface"),
    ("Pose", "Playhead"),
  )

  tab = open_tab("/")
  enter(tab, "Title", "Sit to stand")
  tab.click(topic)
  tab.press_in(control, "ctrl+z")
  expect kept(tab) == Example.chair.exercise()
}
