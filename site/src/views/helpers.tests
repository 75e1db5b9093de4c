import json
import test_tabs { BoundingBox, BrowserTab, becomes_true, css, open_tab }
import ../rules/body { Skeleton }
import ../rules/examples { Example }
import ../rules/exercise { Exercise }
import ../rules/frames { solve }
import ../rules/opening { read_exercise }

pub fn open_example(title: Str) -> BrowserTab {
  tab = open_tab("/")
  tab.click("Start from")
  tab.click(title)
  tab
}

pub fn open_draft(exercise: Exercise) -> BrowserTab {
  tab = open_tab("/")
  tab.store(:local, "exercise", json.encode(exercise))
  tab.reload()
  tab
}

pub fn open_file(tab: BrowserTab, text: Str) {
  tab.add_file("exercise.json", "application/json", text.bytes)
  tab.type(css("input[type=file]"), "exercise.json")
}

pub fn saved_copy(tab: BrowserTab) -> Text {
  tab.click("Save a copy")
  (tab.downloads().last() else panic("nothing was saved")).text()
}

pub fn tally(tab: BrowserTab) -> Text { tab.texts(css(".tally")).join("") }

pub fn problems(tab: BrowserTab) -> List<Text> { tab.texts(css(".problem strong")) }

pub fn periods(tab: BrowserTab) -> List<Text> { tab.texts(css(".period")) }

pub fn clock(tab: BrowserTab) -> Text { tab.texts(css(".clock")).join("") }

// The times of the key poses in seconds, on which the timeline and the kept exercise have to agree.
pub fn key_times(tab: BrowserTab) -> List<Text> {
  times = kept(tab).keys.map(it => (F64(it.frame) / 20.0).to_fixed(2))
  expect tab.count(css(".key-pose")) == times.size
  for index, time in times {
    expect tab.name_of(css(".key-pose:nth-of-type({index + 1})")) == "Key pose at {time} s"
    expect tab.is_visible("Key pose at {time} s")
  }

  times
}

pub fn knob(label: Str) -> Text { css(".knob[aria-label='{label}']") }
pub fn dot(label: Str) -> Text { css(".knob[aria-label='{label}'] .dot") }
pub fn place_of(tab: BrowserTab, label: Str) -> Text? { tab.attribute(knob(label), "transform") }

pub fn finish_search(tab: BrowserTab) {
  expect becomes_true(1s, () => tab.count(css(".looking")) == 0)
}

pub fn offers(tab: BrowserTab) -> List<Text> {
  finish_search(tab)
  tab.texts(css(".offer b"))
}

// Gives each offer with the sentence about how much it mends.
pub fn offers_with_outcomes(tab: BrowserTab) -> List<Text> {
  finish_search(tab)
  tab.texts(css(".offer p"))
}

pub fn kept(tab: BrowserTab) -> Exercise {
  text = tab.stored(:local, "exercise") else return Example.chair.exercise()
  :opened(exercise) = read_exercise(text) else panic("what's kept should open")
  exercise
}

pub fn body_at(tab: BrowserTab, frame: Int) -> Skeleton { solve(kept(tab))[frame].body }

pub fn enter(tab: BrowserTab, field: Str, text: Str) {
  tab.type(field, text)
  tab.press("enter")
}

pub fn is_inside(inner: BoundingBox, outer: BoundingBox) -> Bool {
  outer.x <= inner.x
    and inner.x + inner.width <= outer.x + outer.width
    and outer.y <= inner.y
    and inner.y + inner.height <= outer.y + outer.height
}
