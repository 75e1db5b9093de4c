import ./examples { Example }
import ./joints { Joint, Range }
import ./room { Prop, Surface }

// Each file is the chair's, with one value replaced.
fn expect_edge(from: Str, at_edge: Str, beyond: Str, excess: Excess) {
  file = json.encode(Example.chair.exercise())
  (allowed, refused) = (file.replace(from, at_edge), file.replace(from, beyond))
  expect json.try_decode<Exercise>(refused) is none
  for text in [allowed, in_first_version(allowed)] {
    expect read_exercise(text) is :opened(exercise) and json.encode(exercise) == allowed
  }

  for text in [refused, in_first_version(refused)] {
    expect read_exercise(text) == :out_of_range(excess)
  }
}

fn in_first_version(file: Str) -> Text {
  "\{" + (file.strip_prefix(`{"stet_version":2,`) else panic("it should start with its version"))
}

fn range_text(joint: Joint, low: Int, high: Int) -> Text {
  "\"{joint.name}\":\{\"low\":{low},\"high\":{high}"
}

fn prop_text(surface: Surface, left: Int, top: Int) -> Text {
  "\"{surface.name}\":\{\"left\":{left},\"top\":{top}"
}

test "a file's limits go as far as the fields do, and not a degree farther" {
  (joint, low, high) = each(
    (Joint.trunk, -45, 100),
    (Joint.hip, -45, 160),
    (Joint.knee, 0, 160),
    (Joint.ankle, -70, 50),
    (Joint.shoulder, -90, 180),
    (Joint.elbow, 0, 160),
  )

  var chair = Example.chair.exercise()
  from = range_text(joint, chair.limits.range(joint).low, chair.limits.range(joint).high)
  widest = range_text(joint, low, high)
  expect_edge(from, widest, range_text(joint, low - 1, high), :limit)

  // An angle over 180° can't be read at all.
  if high < 180 {
    expect_edge(from, widest, range_text(joint, low, high + 1), :limit)
  }

  chair.set_low(joint, -999)
  chair.set_high(joint, 999)
  expect chair.limits.range(joint) == Range { low, high }
}

test "a file's furniture goes as far as the fields do, whether or not it's in the room" {
  (surface, farthest, lowest, highest) = each(
    (Surface.seat, 1960, 300, 650),
    (Surface.step, 1880, 50, 300),
    (Surface.rail, 1500, 650, 1300),
  )
  prop = Example.chair.exercise().room.prop(surface)
  from = prop_text(surface, prop.left, prop.top)
  expect_edge(from, prop_text(surface, 0, lowest), prop_text(surface, 0, lowest - 1), :furniture)
  corner = prop_text(surface, farthest, highest)
  expect_edge(from, corner, prop_text(surface, farthest, highest + 1), :furniture)
  expect_edge(from, corner, prop_text(surface, farthest + 1, highest), :furniture)
  expect surface.placed(-9999, -9999) == Prop { left: 0, top: lowest }
  expect surface.placed(9999, 9999) == Prop { left: farthest, top: highest }
}

test "a file's leans, title and captions go as far as the fields do" {
  expect_edge(`"lean":20`, `"lean":100`, `"lean":101`, :lean)
  expect_edge(`"lean":20`, `"lean":-45`, `"lean":-46`, :lean)
  expect_edge("Rise from a chair", "é".repeat(60), "é".repeat(61), :title)
  expect_edge("Stand tall", "é".repeat(70), "é".repeat(71), :caption)
}

test "a file's tilts go as far as the fields do" {
  for name in [`"near_tilt":`, `"far_tilt":`] {
    expect_edge("{name}0", "{name}90", "{name}91", :tilt)
    expect_edge("{name}0", "{name}-90", "{name}-91", :tilt)
  }
}

// An unknown field can nest too deeply to be looked at, while the decoder just skips it.
test "an old file whose values can't be looked at isn't opened" {
  file = in_first_version(json.encode(Example.chair.exercise())).replace(`"top":450`, `"top":2000`)
  nested = "[".repeat(300) + "]".repeat(300)
  expect read_exercise(file.replace(`"title"`, "\"extra\":{nested},\"title\"")) == :unreadable
}
