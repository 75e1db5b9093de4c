import test_tabs { css, open_tab, wait }

with test_tabs

test "scrubbing shows the fall that begins when the seat is left" {
  tab = open_tab("/")
  tab.type("Playhead", "30")
  expect tab.texts(css(".verdict strong")) == ["Steady"]

  // The support runs from 10 cm behind the hips to the far toe.
  expect tab.attribute(css(".base"), "x") == "830" and tab.attribute(css(".base"), "width") == "600"
  expect tab.count(css(".footing")) == 3 and tab.count(css(".fall")) == 0

  tab.type("Playhead", "31")
  expect tab.texts(css(".verdict strong")) == ["Topples backward"]
  expect tab.attribute(css(".base"), "x") == "1150"
    and tab.attribute(css(".base"), "width") == "280"
  expect tab.count(css(".footing")) == 2 and tab.count(css(".fall")) == 1

  // By hand, the shares of x are: trunk 504, head 93, thighs 222, shins 119, feet 39, arms 135.
  expect tab.attribute(css(".plumb"), "x1") == "1112"
  expect tab.texts(css(".verdict span")) == ["The weight is 3.8 cm outside the support."]
}

test "it plays in real time, loops, and stops when it's scrubbed" {
  tab = open_tab("/")
  tab.type("Playhead", "0")
  tab.click("Play")
  wait(2040ms)
  expect tab.texts(css(".clock")) == ["2.00 s"]
  wait(3s)
  expect tab.texts(css(".clock")) == ["0.45 s"]
  tab.type("Playhead", "20")
  wait(1s)
  expect tab.texts(css(".clock")) == ["1.00 s"] and tab.is_visible("Play")
}
