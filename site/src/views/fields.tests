import test_tabs { BrowserTab, css, open_tab }

with test_tabs

test "a caption that's left by scrubbing is kept" {
  tab = open_tab("/")
  tab.click("Key pose at 1.50 s")
  tab.type("Caption for the strip", "Nose over toes")
  tab.point_at(css(".tracks"), 500.0, 70.0)
  tab.pointer_down()
  tab.pointer_up()
  tab.click("Key pose at 1.50 s")
  expect tab.value("Caption for the strip") == "Nose over toes"
}
