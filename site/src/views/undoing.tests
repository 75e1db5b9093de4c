import test_tabs { BrowserTab, css }
import ../rules/examples { Example }
import ./helpers { enter, kept, open_example, tally }

with test_tabs

fn key_frames(tab: BrowserTab) -> List<Int> { kept(tab).keys.map(it => Int(it.frame)) }

test "Ctrl+Z after Enter undoes a retiming for good, and Ctrl+Shift+Z redoes it" {
  tab = open_example("Rise from a chair")
  enter(tab, "Retime to", "1")
  tab.press("ctrl+z")
  expect tab.value("Retime to") == "4.5" and tab.value("Length") == "4.5"
  expect key_frames(tab) == [0, 30, 66, 84]
  if each(false, true) {
    tab.press("ctrl+shift+z")
    expect tab.value("Retime to") == "1" and tab.value("Length") == "1"
    expect key_frames(tab) == [0, 7, 15, 19]
  } else {
    tab.click("Play")
    expect kept(tab) == Example.chair.exercise()
    tab.reload()
    expect kept(tab) == Example.chair.exercise() and tab.value("Length") == "4.5"
  }
}

test "Ctrl+Z after Enter leaves no key pose behind, and before Enter only takes back the entry" {
  tab = open_example("Rise from a chair")
  tab.type("Playhead", "37")
  enter(tab, "Lean", "30")
  tab.press("ctrl+z")
  tab.click(css("h1"))
  expect tab.value("Lean") == "18" and tab.count(css(".key-pose")) == 4
  expect tally(tab) == "78 of 91 frames steady"

  tab.type("Playhead", "30")
  enter(tab, "Lean", "30")
  tab.type("Lean", "40")
  tab.press("ctrl+z")
  tab.click(css("h1"))
  expect tab.value("Lean") == "30" and kept(tab).keys[1].pose.lean == 30
}
