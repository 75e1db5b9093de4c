import json
import test_tabs { BoundingBox, BrowserTab, becomes_true, css, open_tab }
import ../rules/body { Skeleton }
import ../rules/examples { Example }
import ../rules/exercise { Exercise }
import ../rules/frames { solve }
import ../rules/opening { read_exercise }

pub fn open_example(title: Str) -> BrowserTab {
  tab = open_tab("/")
  tab.click("Start from")
  tab.click(title)
  tab
}

pub fn open_draft(exercise: Exercise) -> BrowserTab {
  tab = open_tab("/")
  tab.store(:local, "exercise", json.encode(exercise))
  tab.reload()
  tab
}

pub fn open_file(tab: BrowserTab, text: Str) {
  tab.add_file("exercise.json", "application/json", text.bytes)
  tab.type(css("input[type=file]"), "exercise.json")
}

pub fn saved_copy(tab: BrowserTab) -> Text {
  tab.click("Save a copy")
  (tab.downloads().last() else panic("nothing was saved")).text()
}

pub fn tally(tab: BrowserTab) -> Text { tab.texts(css(".tally")).join("") }

pub fn problems(tab: BrowserTab) -> List<Text> { tab.texts(css(".problem strong")) }

pub fn periods(tab: BrowserTab) -> List<Text> { tab.texts(css(".period")) }

pub fn clock(tab: BrowserTab) -> Text { tab.texts(css(".clock")).join("") }

// The times of the key poses in seconds, on which the timeline and the kept exercise have to agree.
pub fn key_times(tab: BrowserTab) -> List<Text> {
  times = kept(tab).keys.map(it => (F64(it.frame) / 20.0).to_fixed(2))
  expect tab.count(css(".key-pose")) == times.size
  for index, time in times {
    expect tab.name_of(css(".key-pose:nth-of-type({index + 1})")) == "Key pose at {time} s"
    expect tab.is_visible("Key pose at {time} s")
  }

  times
}

pub fn has_length(tab: BrowserTab, seconds: Str) -> Bool {
  tab.value("Length") == seconds and tab.value("Retime to") == seconds
}

pub fn knob(label: Str) -> Text { css(".knob[aria-label='{label}']") }
pub fn dot(label: Str) -> Text { css(".knob[aria-label='{label}'] .dot") }
pub fn place_of(tab: BrowserTab, label: Str) -> Text? { tab.attribute(knob(label), "transform") }

pub fn finish_search(tab: BrowserTab) {
  expect becomes_true(1s, () => tab.count(css(".looking")) == 0)
}

pub fn offers(tab: BrowserTab) -> List<Text> {
  finish_search(tab)
  tab.texts(css(".offer b"))
}

// Gives each offer with the sentence about how much it mends.
pub fn offers_with_outcomes(tab: BrowserTab) -> List<Text> {
  finish_search(tab)
  tab.texts(css(".offer p"))
}

pub fn no_offer(tab: BrowserTab) -> List<Text> {
  expect offers(tab) == []
  tab.texts(css(".no-offer"))
}

pub const hips_untried = "No lean within the limits, or later release, was found to steady this. "
  + "Try moving the hips or feet, or adding a contact."

pub fn kept(tab: BrowserTab) -> Exercise {
  text = tab.stored(:local, "exercise") else return Example.chair.exercise()
  :opened(exercise) = read_exercise(text) else panic("what's kept should open")
  exercise
}

pub fn body_at(tab: BrowserTab, frame: Int) -> Skeleton { solve(kept(tab))[frame].body }

pub fn enter(tab: BrowserTab, field: Str, text: Str) {
  tab.type(field, text)
  tab.press("enter")
}

pub fn tilt(tab: BrowserTab, frame: Int, sides: [Str], degrees: Int) {
  tab.click("Pose")
  tab.type("Playhead", "{frame}")
  for side in sides { enter(tab, "{side} foot tilt", "{degrees}") }
}

// Places are right to within 3 mm.
pub fn is_about(millimeters: Int, expected: Int) -> Bool { (millimeters - expected).abs() <= 3 }

pub fn set_most(tab: BrowserTab, joint: Str, degrees: Str) {
  tab.click("Joint limits")
  enter(tab, "{joint}, most", degrees)
}

pub fn release(tab: BrowserTab, frame: Int, parts: [Str]) {
  tab.type("Playhead", "{frame}")
  for part in parts { tab.click("Release {part}") }
}

pub fn expect_no_support(tab: BrowserTab, steady: Str, period: Str) {
  expect tally(tab) == "{steady} frames steady"
  expect problems(tab) == ["No support"] and periods(tab) == [period]
}

pub fn apply_only_cure(tab: BrowserTab, instruction: Str, frames: Int) {
  expect offers_with_outcomes(tab) == ["{instruction} That steadies all of this stretch."]
  tab.click("Apply: {instruction}")
  expect tally(tab) == "{frames} of {frames} frames steady" and problems(tab) == []
}

// Steps up from the back foot's toes, which keeps that foot in reach.
pub fn push_off() -> BrowserTab {
  tab = open_example("Step up")
  tab.click("Contacts")
  enter(tab, "Far foot on the floor, to", "3.9")
  expect problems(tab) == ["Far foot out of reach"] and periods(tab) == ["3.70–3.90 s"]
  tilt(tab, 70, ["Far"], 45)
  tab
}

pub fn is_inside(inner: BoundingBox, outer: BoundingBox) -> Bool {
  outer.x <= inner.x
    and inner.x + inner.width <= outer.x + outer.width
    and outer.y <= inner.y
    and inner.y + inner.height <= outer.y + outer.height
}

pub type Pointer = mouse | finger

// The pointer goes down on the first of these places in `area`, and moves through the others.
pub data Stroke { area: Text, places: List<(F64, F64)>, pointer: Pointer = :mouse }

// Goes down on something's middle, and moves to each of these distances to its right, in pixels.
pub fn from_middle(tab: BrowserTab, target: Str, pointer: Pointer, moves: [F64]) -> Stroke {
  // This fails if the target is covered, so that a press can't miss it unnoticed.
  if pointer == :mouse { tab.hover(target) }
  (page, box) = (tab.bounding_box(css("main")), tab.bounding_box(target))
  (x, y) = (box.x + box.width / 2.0 - page.x, box.y + box.height / 2.0 - page.y)
  Stroke { area: css("main"), places: [(x, y)] + moves.map(across => (x + across, y)), pointer }
}

// Leaves the pointer down at the end of the stroke.
pub fn hold(tab: BrowserTab, stroke: Stroke) {
  for index, (x, y) in stroke.places {
    match stroke.pointer {
      :finger if index == 0 => tab.finger_down(stroke.area, x, y)
      :finger => tab.finger_move(stroke.area, x, y)
      :mouse => {
        tab.point_at(stroke.area, x, y)
        if index == 0 { tab.pointer_down() }
      }
    }
  }
}

pub fn drag(tab: BrowserTab, stroke: Stroke) {
  hold(tab, stroke)
  if stroke.pointer == :finger { tab.finger_up() } else { tab.pointer_up() }
}

pub fn press(tab: BrowserTab, target: Str, pointer: Pointer = :mouse, moves: [F64] = []) {
  drag(tab, from_middle(tab, target, pointer, moves))
}

// These places are in the room, where y grows upward.
pub fn on_stage(places: [(Int, Int)]) -> Stroke {
  Stroke { area: css("#stage"), places: places.map(((x, y)) => (F64(x), F64(-y))) }
}

// Drags a dot from wherever it is to a place in the room.
pub fn drag_dot(tab: BrowserTab, label: Str, x: Int, y: Int) {
  hold(tab, from_middle(tab, dot(label), :mouse, []))
  tab.point_at(css("#stage"), F64(x), F64(-y))
  tab.pointer_up()
}

// How many pixels this many frames take on a timeline that has `frame_count` in all.
pub fn width_of(tab: BrowserTab, frames: F64, frame_count: Int) -> F64 {
  frames * tab.bounding_box(css(".tracks")).width / F64(frame_count)
}

// Goes along the chair example's timeline, which has 91 frames.
pub fn by_frames(tab: BrowserTab, target: Str, frames: F64) -> Stroke {
  from_middle(tab, target, :mouse, [width_of(tab, frames, 91)])
}
