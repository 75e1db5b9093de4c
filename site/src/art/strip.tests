import ../rules/examples { Example }
import ../rules/helpers { on_both_feet, tilt_both }
import ../rules/room { Surface }

test "each panel shows its own frame, whole, in reading order and clear of the others" {
  checkup = Checkup(Example.step.exercise())
  (spacing, numbers) = each(
    (Spacing.key_poses, "0 30 44 70 92 112"),
    (Spacing.six, "0 24 48 72 96 120"),
    (Spacing.twelve, "0 10 21 32 43 54 65 76 87 98 109 120"),
  )

  frames = checkup.frames.filter(it => numbers.words().list().has("{it.number}"))
  drawing = draw_strip(checkup, Options { spacing })
  crop = crop_around(checkup.exercise, frames)
  expect drawing.layers.size == 1 + 2 * frames.size
  for index, frame in frames {
    (panel, picture) = (drawing.layers[1 + 2 * index], drawing.layers[2 + 2 * index])
    expect panel.labels[0].text == "{index + 1}"
    expect figure_shapes(frame.body).all(shape => picture.shapes.has(shape))
    expect panel.x + crop.width < drawing.width and panel.y - crop.top > 220
    expect panel.labels.all(label => panel.y + label.y < drawing.height)

    // The flesh reaches up to 170 mm from a joint.
    for joint in frame.body.joints() {
      expect panel.x + 170 < picture.x + joint.x < panel.x + crop.width - 170
      expect panel.y - crop.top + 170 < picture.y - joint.y < panel.y + 10
    }

    if index > 0 {
      before = drawing.layers[2 * index - 1]
      expect if panel.y == before.y {
        panel.x > before.x + crop.width
      } else {
        before.labels.all(label => before.y + label.y < panel.y - crop.top)
      }
    }
  }
}

test "the weight is red on just the poses that aren't steady" {
  // Of frames 0, 18, 36, 54, 72 and 90, only the third is in the fall.
  drawing =
    draw_strip(Checkup(Example.chair.exercise()), Options { spacing: :six, shows_balance: true })
  are_red =
    List.filled_by(6, index => drawing.layers[2 + 2 * index].shapes.any(it => it.color == red))
  expect are_red == [false, false, true, false, false, false]
}

test "every panel has the furniture that's in the room, and no other" {
  (example, present) =
    each((Example.chair, "seat"), (Example.step, "step rail"), (Example.blank, ""))

  exercise = example.exercise()
  drawing = draw_strip(Checkup(exercise), Options { spacing: :six })
  for index in 0..6 {
    picture = drawing.layers[2 + 2 * index]
    for surface in [Surface.seat, Surface.step, Surface.rail] {
      expect prop_shapes(exercise.room, surface)
        .all(shape => picture.shapes.has(shape) == present.contains(surface.name))
    }
  }
}

test "the weight's line hangs from its center, and misses the support in a fall" {
  // These are the places that the stage shows as the seat is left.
  frame = Checkup(Example.chair.exercise()).frames[31]
  center = Point { x: 1112, y: frame.center.y }
  expect balance_marks(frame) == [
    block(1107, center.y, 10, center.y + 35, red),
    disc(center, 44, "#ffffff"),
    disc(center, 32, red),
    block(1150, -35, 280, 30, green),
  ]
}

fn writing_under(exercise: Exercise, spacing: Spacing) -> List<Text> {
  panels = draw_strip(Checkup(exercise), Options { spacing }).layers[1..].chunks(2)
  panels.map(layers => layers[0].labels[1..].map(it => it.text).join(" "))
}

test "six evenly spaced pictures of stepping up have its six captions, in order" {
  exercise = Example.step.exercise()
  expect writing_under(exercise, :six) == exercise.keys.map(it => it.caption)
}

test "a caption goes to the nearest picture, the earlier on a tie, and several keep their order" {
  // The pictures are of frames 0, 16, 32, 48, 64 and 80.
  var exercise = Example.blank.exercise()
  for (frame, caption) in [(8, "A"), (9, "B"), (16, "C"), (24, "D"), (48, " "), (73, "E")] {
    exercise.set_pose(frame, copy exercise.keys[0].pose)
    exercise.set_caption(frame, caption)
  }

  expect writing_under(exercise, :six) == ["A", "B C D", "1.60 s", "2.40 s", "3.20 s", "E"]
  expect writing_under(exercise, :key_poses) == ["0.00 s", "A", "B", "C", "D", "2.40 s", "E"]
}

test "a support that's only the heels' point is still marked" {
  var exercise = on_both_feet()
  tilt_both(edit exercise, 0, -10)
  expect balance_marks(Checkup(exercise).frames[0]).has(disc(Point { x: 940, y: -50 }, 15, green))
}
