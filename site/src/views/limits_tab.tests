import test_tabs { css, open_tab }
import ./helpers { enter, offers, open_example, problems }

with test_tabs

test "a tighter limit takes away the suggestion that would break it" {
  tab = open_tab("/")
  tab.click("Joint limits")
  expect tab.texts(css(".limit-trunk small")) == ["Uses 0° to 20°"]
  enter(tab, "Trunk, most", "37")
  expect offers(tab) == ["Lean forward to 37° at 1.50 s, from 20°."]
  expect tab.has_text(css(".offer"), "That helps, and leaves")
  enter(tab, "Trunk, most", "15")
  expect tab.texts(css(".limit-trunk small")) == ["Uses 0° to 15°"]
  expect not offers(tab).any(it => it.starts_with("Lean"))
  enter(tab, "Trunk, least", "50")
  expect tab.value("Trunk, least") == "15"
  tab.click("Reset limits")
  expect tab.value("Trunk, most") == "60"
}

test "knees that can't bend enough leave the feet out of reach" {
  tab = open_example("Squat at the rail")
  tab.click("Joint limits")
  enter(tab, "Knee, most", "60")
  expect problems(tab).has("Near foot out of reach") and problems(tab).has("Far foot out of reach")
  tab.type("Playhead", "40")
  expect tab.texts(css(".verdict em")) == ["Near foot out of reach", "Far foot out of reach"]
  expect tab.count(css(".missed")) == 2
}

test "each joint shows the angles that both sides use" {
  tab = open_example("New exercise")
  tab.click("Joint limits")

  // By the law of cosines, legs of 830 mm span 827 and 827.5, and arms of 630 mm span 623.
  used = [(0, 0), (2, 5), (9, 10), (5, 6), (-6, 6), (17, 17)]
  expect tab.texts(css(".limits small")) == used.map(it => "Uses {it.0}° to {it.1}°")
}
