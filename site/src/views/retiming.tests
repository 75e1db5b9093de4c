import test_tabs { BrowserTab, css, role }
import ./helpers {
  clock, enter, has_length, key_times, offers, open_example, periods, problems, tally,
}

with test_tabs

fn retimed_example(title: Str, seconds: Str) -> BrowserTab {
  tab = open_example(title)
  enter(tab, "Retime to", seconds)
  tab
}

fn has_contacts(tab: BrowserTab, labels: [Str]) -> Bool {
  tab.count(css(".clip")) == labels.size and labels.all(label => tab.is_visible(role(:img, label)))
}

fn periods_of(tab: BrowserTab, problem: Str) -> List<Text> {
  var found = List<Text>()
  for index, headline in problems(tab) {
    if headline == problem { found.push(periods(tab)[index]) }
  }

  found
}

test "a rise from a chair is slowed down and checked afresh, and one Undo brings it back" {
  tab = retimed_example("Rise from a chair", "9")
  expect has_length(tab, "9") and key_times(tab) == ["0.00", "3.00", "6.60", "8.40"]
  expect has_contacts(tab, [
    "Hips on the seat, 0.00–3.00 s",
    "Near foot on the floor, 0.00–9.00 s",
    "Far foot on the floor, 0.00–9.00 s",
  ])

  expect tally(tab) == "155 of 181 frames steady"
  expect periods_of(tab, "Topples backward") == ["3.05–4.30 s"]
  expect offers(tab) == ["Lean forward to 38° at 3.00 s, from 20°."]

  tab.click("Undo")
  expect has_length(tab, "4.5") and tally(tab) == "78 of 91 frames steady"
  expect tab.is_disabled("Undo")
}

fn strip_writing(tab: BrowserTab) -> List<Text> {
  tab.click("Pose strip")
  texts = tab.texts(css(".sheet text"))
  tab.click("Close")
  texts
}

test "a step up is slowed down with its contacts, and its strip keeps its captions" {
  set_time_limit(120s)
  tab = open_example("Step up")
  before = strip_writing(tab)
  enter(tab, "Retime to", "9")
  times: List<Text> = ["0.00", "2.25", "3.30", "5.25", "6.90", "8.40"]
  expect key_times(tab) == times and tally(tab) == "163 of 181 frames steady"
  expect has_contacts(tab, [
    "Near hand on the rail, 1.35–9.00 s",
    "Near foot on the floor, 0.00–1.20 s",
    "Near foot on the step, 3.30–9.00 s",
    "Far foot on the floor, 0.00–3.75 s",
    "Far foot on the step, 8.40–9.00 s",
  ])

  expect strip_writing(tab) == before and before.has("Push up")

  // Each picture is of the figure at its key pose's new time, which it gives if it has no caption.
  var thighs = List<Text>()
  for time in times {
    tab.click("Key pose at {time} s")
    thighs.push(tab.attribute(css(".figure path:nth-child(12)"), "d") else panic("no thigh"))
    enter(tab, "Caption for the strip", "")
  }

  expect strip_writing(tab).filter(it => it.ends_with(" s")) == times.map(time => "{time} s")
  tab.click("Pose strip")
  for index, thigh in thighs {
    expect tab.count(css(".sheet > g:nth-child({2 * index + 3}) path[d='{thigh}']")) == 1
  }
}

test "the playhead stays on its key pose, which takes the later frame on a tie" {
  tab = open_example("Heel raises at the rail")
  tab.click("Key pose at 2.20 s")
  enter(tab, "Retime to", "4.5")
  expect key_times(tab) == ["0.00", "0.90", "2.50", "3.60", "4.50"] and clock(tab) == "2.50 s"
  expect tab.value("Near foot tilt") == "25" and tab.value("Far foot tilt") == "25"
  expect tally(tab) == "91 of 91 frames steady" and tab.is_visible("Balanced on every frame")
}

test "retiming stops at 15 s, and the length that's already there adds no step to undo" {
  tab = retimed_example("Squat at the rail", "20")
  expect has_length(tab, "15") and key_times(tab) == ["0.00", "7.50", "15.00"]
  expect tally(tab) == "301 of 301 frames steady"
  for seconds in ["15", "20"] { enter(tab, "Retime to", seconds) }
  expect has_length(tab, "15")
  tab.click("Undo")
  expect has_length(tab, "4") and key_times(tab) == ["0.00", "2.00", "4.00"]
}

test "retiming stops at 1 s, and has no memory of earlier times" {
  tab = retimed_example("Rise from a chair", "0.5")
  expect has_length(tab, "1") and key_times(tab) == ["0.00", "0.35", "0.75", "0.95"]
  expect tally(tab) == "19 of 21 frames steady"
  expect periods_of(tab, "Too quick to judge") == ["0.50–0.65 s", "0.85–0.90 s"]
  enter(tab, "Retime to", "4.5")
  expect key_times(tab) == ["0.00", "1.60", "3.40", "4.30"]
  expect tab.is_visible(role(:img, "Hips on the seat, 0.00–1.60 s"))
}

test "time that Length added is retimed too, and it's the same after a reload" {
  tab = open_example("Squat at the rail")
  enter(tab, "Length", "6")
  expect has_length(tab, "6") and key_times(tab) == ["0.00", "2.00", "4.00"]
  enter(tab, "Retime to", "3")
  for _ in 0..2 {
    expect has_length(tab, "3") and key_times(tab) == ["0.00", "1.00", "2.00"]
    expect has_contacts(tab, [
      "Near hand on the rail, 0.00–3.00 s",
      "Near foot on the floor, 0.00–3.00 s",
      "Far foot on the floor, 0.00–3.00 s",
    ])

    tab.reload()
  }
}

test "the playhead goes along from beyond the new end, and an entry is rounded to a frame" {
  tab = open_example("Squat at the rail")
  tab.type("Playhead", "70")
  enter(tab, "Retime to", "2.02")
  expect has_length(tab, "2") and clock(tab) == "1.75 s"
  tab.click("Undo")
  expect has_length(tab, "4") and clock(tab) == "1.75 s"
}

test "a squeeze that would lose a key pose shows the length that it took, as does the playhead" {
  tab = open_example("Squat at the rail")
  tab.type("Playhead", "1")
  tab.click("Add key pose")
  tab.type("Playhead", "40")
  enter(tab, "Retime to", "1")
  expect has_length(tab, "2") and key_times(tab) == ["0.00", "0.05", "1.00", "2.00"]
  expect clock(tab) == "1.00 s"

  // From the new times, the second key pose is on a tie, and so stays clear of the first.
  enter(tab, "Retime to", "1")
  expect has_length(tab, "1") and key_times(tab) == ["0.00", "0.05", "0.50", "1.00"]
}

test "a squeeze that can get no nearer shows the old length again, and adds no step to undo" {
  tab = retimed_example("New exercise", "1.05")
  for frame in ["10", "11"] {
    tab.type("Playhead", frame)
    tab.click("Add key pose")
  }

  enter(tab, "Retime to", "1")
  expect has_length(tab, "1.05") and key_times(tab) == ["0.00", "0.50", "0.55"]
  tab.click("Undo")
  expect key_times(tab) == ["0.00", "0.50"]
}

test "the arrow keys only change the number, which is then one retiming and one step to undo" {
  set_time_limit(120s)
  tab = open_example("Rise from a chair")
  tab.click("Retime to")
  for _ in 0..90 { tab.press("up") }
  expect tab.value("Retime to") == "9" and tab.value("Length") == "4.5"
  tab.press("enter")
  expect key_times(tab) == ["0.00", "3.00", "6.60", "8.40"]
  tab.click("Undo")
  expect key_times(tab) == ["0.00", "1.50", "3.30", "4.20"] and tab.is_disabled("Undo")

  tab.click("Retime to")
  for _ in 0..30 { tab.press("down") }
  expect tab.value("Retime to") == "3"
  tab.click(css("h1"))
  expect key_times(tab) == ["0.00", "1.00", "2.20", "2.80"]
  expect tally(tab) == "53 of 61 frames steady" and problems(tab) == ["Topples backward"]
}

test "a length of four digits fits its fields" {
  tab = retimed_example("Step up", "14.45")
  for field in ["Length", "Retime to"] { expect not tab.overflows_horizontally(field) }
}
