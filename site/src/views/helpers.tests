import json
import test_tabs { BrowserTab, becomes_true, css, open_tab }
import ../rules/body { Skeleton }
import ../rules/examples { Example }
import ../rules/exercise { Exercise }
import ../rules/frames { solve }
import ../rules/opening { read_exercise }

pub fn open_example(title: Str) -> BrowserTab {
  tab = open_tab("/")
  tab.click("Start from")
  tab.click(title)
  tab
}

pub fn open_draft(exercise: Exercise) -> BrowserTab {
  tab = open_tab("/")
  tab.store(:local, "exercise", json.encode(exercise))
  tab.reload()
  tab
}

pub fn tally(tab: BrowserTab) -> Text { tab.texts(css(".tally")).join("") }

pub fn problems(tab: BrowserTab) -> List<Text> { tab.texts(css(".problem strong")) }

pub fn finish_search(tab: BrowserTab) {
  expect becomes_true(1s, () => tab.count(css(".looking")) == 0)
}

pub fn offers(tab: BrowserTab) -> List<Text> {
  finish_search(tab)
  tab.texts(css(".offer b"))
}

pub fn kept(tab: BrowserTab) -> Exercise {
  text = tab.stored(:local, "exercise") else return Example.chair.exercise()
  :opened(exercise) = read_exercise(text) else panic("what's kept should open")
  exercise
}

pub fn body_at(tab: BrowserTab, frame: Int) -> Skeleton { solve(kept(tab))[frame].body }

pub fn enter(tab: BrowserTab, field: Str, text: Str) {
  tab.type(field, text)
  tab.press("enter")
}
