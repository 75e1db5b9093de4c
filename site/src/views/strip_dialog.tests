import test_tabs { BoundingBox, BrowserTab, css, open_tab }
import ./helpers { enter, is_inside, open_example }

with test_tabs

fn download(tab: BrowserTab) -> Text {
  tab.click("Download SVG")
  (tab.downloads().last() else panic("nothing was downloaded")).text()
}

// Everything that's written on the strip, in order.
fn writing(svg: Str) -> Text {
  svg.split_text("<text").list()[1..].map(it => (it.cut('>').1 else "").cut('<').0).join("|")
}

test "the strip has each key pose with its caption, drawn as it is on the stage" {
  tab = open_example("Squat at the rail")
  tab.type("Playhead", "40")
  thigh = tab.attribute(css(".figure path:nth-child(12)"), "d") else panic("no thigh is drawn")
  tab.click("Pose strip")
  expect tab.count(css(".alert")) == 0
  svg = download(tab)
  expect tab.texts(css(".sheet text")).join("|") == writing(svg)
  expect tab.count(css(".sheet path[d='{thigh}']")) == 1
  expect tab.downloads()[0].name == "squat-at-the-rail.svg"
  expect writing(svg)
    == "Squat at the rail|1|Stand tall and hold the rail"
      + "|2|Sit back, reaching forward|3|Stand up slowly"

  // After the paper, each panel has a layer for its backdrop and one for its scene.
  expect svg.split_text("<g ").list()[1..].find_where(layer => layer.contains(thigh)) == 4
}

test "a strip of a movement that topples says that it's a draft" {
  tab = open_tab("/")
  tab.click("Pose strip")
  expect tab.count(css(".alert")) == 1
  tab.type("Poses to show", "6 evenly spaced")
  expect writing(download(tab))
    == "Rise from a chair (draft: 1 problem to mend)"
      + "|1|Sit tall near the front of|the seat|2|0.90 s|3|Lean forward and reach|4|2.70 s"
      + "|5|Steady yourself, arms out|6|Stand tall"

  // The last four poses are on the feet alone.
  expect not download(tab).contains("M1150 35h280")
  tab.click("Show weight and support")
  expect download(tab).split_text("M1150 35h280").list().size - 1 == 4
}

test "the strip that's printed and the one that's downloaded have their panels in the same places" {
  tab = open_tab("/")
  tab.click("Pose strip")
  tab.type("Poses to show", "12 evenly spaced")
  svg = download(tab)
  expect svg.contains("viewBox=\"{tab.attribute(css(".sheet"), "viewBox") else "none"}\"")
  layers = svg.split_text(`<g transform="`).list()
  expect layers.size - 1 == 25 and tab.count(css(".sheet > g")) == 25
  for index, layer in layers[1..] {
    expect tab.attribute(css(".sheet > g:nth-child({index + 1})"), "transform") == layer.cut('"').0
  }
}

test "a title can't put markup in the strip" {
  tab = open_example("New exercise")
  enter(tab, "Title", "<b>Sit & stand")
  tab.click("Pose strip")
  expect writing(download(tab)) == "&lt;b&gt;Sit &amp; stand|1|0.00 s"
}

test "a printout has the whole strip on one sheet, and nothing else" {
  set_time_limit(120s)

  // These are the pixels inside the margins of A4 paper, upright and on its side.
  (width, height) = each((718, 1047), (1047, 718))
  (spacing, poses) = each(("Each key pose", 4), ("12 evenly spaced", 12))
  tab = open_tab("/")
  tab.resize(width, height)
  tab.click("Pose strip")
  tab.type("Poses to show", spacing)
  others = [
    ".bar", ".stage", ".timeline", ".side-panel", ".strip header", ".strip footer", ".alert",
  ]
  expect others.all(it => tab.is_visible(css(it)))

  tab.set_printing(true)
  expect others.filter(it => tab.is_visible(css(it))) == []
  paper = BoundingBox { x: 0.0, y: 0.0, width: F64(width), height: F64(height) }
  for selector in ["html", ".strip", ".sheet"] {
    expect is_inside(tab.bounding_box(css(selector)), paper)
  }

  drawn = tab.bounding_box(css(".sheet > g:first-child"))
  expect is_inside(drawn, paper)
    and max(drawn.width / paper.width, drawn.height / paper.height) > 0.85
  expect tab.texts(css(".sheet text"))[0] == "Rise from a chair (draft: 1 problem to mend)"
  expect tab.texts(css(".sheet text[text-anchor=middle]")) == List.filled_by(poses, i => "{i + 1}")
}

test "the printout of a tall strip is whole on one sheet" {
  set_time_limit(120s)

  // These are for A4 upright, and for Letter on its side.
  (width, height) = each((718, 1047), (980, 740))
  (title, added) = each(("New exercise", false), ("Step up", true))
  tab = open_example(title)
  tab.type("Playhead", "10")
  if added { tab.click("Add key pose") }
  tab.resize(width, height)
  tab.click("Pose strip")
  tab.set_printing(true)
  paper = BoundingBox { x: 0.0, y: 0.0, width: F64(width), height: F64(height) }
  drawn = tab.bounding_box(css(".sheet > g:first-child"))
  expect is_inside(tab.bounding_box(css(".strip")), paper) and is_inside(drawn, paper)
  expect max(drawn.width / paper.width, drawn.height / paper.height) > 0.85
}

test "wide letters don't push the draft mark off the strip, or a caption out of its panel" {
  set_time_limit(120s)
  text = each(
    "HOLD ON AND MOVE DOWN SLOWLY NOW",
    "warm up, then move down and come home with two slow bows",
    "МЕДЛЕННО ПОДНИМИТЕСЬ, ДЕРЖАСЬ ЗА ПОРУЧЕНЬ, ШАГ ЗА ШАГОМ",
    "W".repeat(60),
    "🙂".repeat(30),
  )

  tab = open_example("New exercise")
  enter(tab, "Title", text)
  enter(tab, "Caption for the strip", text)
  for foot in ["near", "far"] { tab.click("Release {foot} foot") }
  tab.click("Pose strip")
  tab.set_printing(true)
  expect tab.texts(css(".sheet text"))[0] == "{text} (draft: 1 problem to mend)"
  paper = tab.bounding_box(css(".sheet > g:nth-child(1) > path"))
  expect tab.bounding_boxes(css(".sheet text")).all(line => is_inside(line, paper))
  panel = tab.bounding_box(css(".sheet > g:nth-child(2) > path:first-child"))
  expect tab.bounding_boxes(css(".sheet > g:nth-child(2) > text"))
    .all(it => it.width <= panel.width)
}
