import test_tabs { BrowserTab, css, open_tab, role }
import ./helpers {
  Stroke, by_frames, clock, drag, hold, kept, key_times, knob, open_example, periods, place_of,
  problems, release, width_of,
}

with test_tabs

fn seat_clip(tab: BrowserTab) -> Text? { tab.attribute(css(".lane-hips .clip"), "aria-label") }

test "the graph has a bar for each frame, and a fall hangs below the line" {
  tab = open_tab("/")
  expect tab.count(css(".margin")) == 91 and tab.count(css(".margin.is-steady")) == 78
  expect tab.attribute(css(".trouble"), "x") == "31"
    and tab.attribute(css(".trouble"), "width") == "13"

  // On frame 31 the weight is 38 mm outside.
  bar = css(".margin.is-toppling[x='31.1']")
  expect tab.attribute(bar, "y") == "0" and tab.attribute(bar, "height") == "{38.0.sqrt()}"
}

test "a clip is dragged by either end, or as a whole" {
  tab = open_tab("/")
  drag(tab, by_frames(tab, css(".lane-hips .clip-end"), 10.0))
  expect seat_clip(tab) == "Hips on the seat, 0.00–2.00 s"
  drag(tab, by_frames(tab, css(".lane-hips .clip-body"), 20.0))
  drag(tab, by_frames(tab, css(".lane-hips .clip-start"), -4.0))
  expect seat_clip(tab) == "Hips on the seat, 0.80–3.00 s"

  (bar, tracks) = (tab.bounding_box(css(".lane-hips .clip")), tab.bounding_box(css(".tracks")))
  expect (bar.x - tracks.x).is_near(width_of(tab, 16.0, 91), 0.5)
  expect bar.width.is_near(width_of(tab, 45.0, 91), 0.5)
}

test "dragging a key pose takes the playhead along, and a rushed rise is reported" {
  tab = open_tab("/")
  drag(tab, by_frames(tab, "Key pose at 3.30 s", -26.0))
  expect tab.is_visible("Key pose at 2.00 s") and clock(tab) == "2.00 s"
  expect problems(tab).has("Too quick to judge")
}

test "the arrow keys move a key pose and the playhead, and stop a frame short of its neighbor" {
  tab = open_example("Rise from a chair")
  tab.press_in("Key pose at 3.30 s", "shift+right")
  expect key_times(tab) == ["0.00", "1.50", "3.55", "4.20"]
  for _ in 0..3 { tab.press("shift+right") }
  expect key_times(tab) == ["0.00", "1.50", "4.15", "4.20"] and clock(tab) == "4.15 s"
  tab.click("Undo")
  expect key_times(tab) == ["0.00", "1.50", "4.05", "4.20"]
}

test "a drag ends if another tab takes its clip away" {
  tab = open_tab("/")
  hold(tab, by_frames(tab, css(".lane-far_foot .clip-end"), -10.0))
  _ = open_example("New exercise")
  tab.point_at(css(".tracks"), 50.0, 150.0)
  tab.pointer_up()
  expect tab.value("Title") == "New exercise" and tab.is_disabled("Undo")
}

test "releasing both feet leaves no support, and planting one brings it back" {
  tab = open_example("New exercise")
  tab.type("Playhead", "40")
  tab.click("Release near foot")
  tab.click("Release far foot")
  expect problems(tab) == ["No support"] and periods(tab) == ["2.00–4.00 s"]
  expect tab.count(css(".base")) == 0
  tab.click("Plant far foot")
  expect problems(tab) == [] and tab.is_visible(role(:img, "Far foot on the floor, 0.00–4.00 s"))
}

test "planting on the frame just after a contact carries it on, wherever the part is posed" {
  tab = open_example("Squat at the rail")
  release(tab, 40, ["near hand"])
  before = place_of(tab, "Near hand")
  tab.press_in(knob("Near hand"), "shift+left")
  expect place_of(tab, "Near hand") != before
  tab.click("Plant near hand")
  expect kept(tab).clips.filter(it => it.part == :near_hand)
    == [Clip { part: :near_hand, surface: :rail, along: 150, first: 0, last: 80 }]
  expect tab.is_visible("Balanced on every frame")
}

test "dragging along the graph scrubs to the frame under the pointer" {
  tab = open_tab("/")
  hold(tab, Stroke { area: css(".tracks"), places: [(width_of(tab, 10.5, 91), 70.0)] })
  expect clock(tab) == "0.50 s"
  tab.point_at(css(".tracks"), width_of(tab, 80.5, 91), 70.0)
  expect clock(tab) == "4.00 s"
}
