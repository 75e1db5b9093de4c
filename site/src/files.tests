// Saving and opening an exercise, as a file or in the browser's own storage.
import test_tabs { css, open_tab, wait }
import ./views/helpers { enter, open_example, open_file, push_off, saved_copy, tally }

with test_tabs

test "an exercise is saved to a file and opened again, and a damaged file changes nothing" {
  tab = open_example("Step up")
  tab.click("Save a copy")
  file = tab.downloads()[0]
  tab.click("Undo")
  tab.add_file("damaged.json", "application/json", file.body[..200])
  tab.type(css("input[type=file]"), "damaged.json")
  expect tab.is_visible("That file isn't an exercise that this page can read.")
  expect tab.value("Title") == "Rise from a chair"
  tab.add_file(file.name, "application/json", file.body)
  tab.type(css("input[type=file]"), "step-up.json")
  expect tab.value("Title") == "Step up" and tab.count(css(".clip")) == 5
}

test "a copy is named by the words of its title, or is just an exercise if there are none" {
  (title, name) = each(("  Sit  to Stand", "sit-to-stand.json"), (" ", "exercise.json"))
  tab = open_tab("/")
  enter(tab, "Title", title)
  tab.click("Save a copy")
  expect tab.downloads().map(it => it.name) == [name]
}

// The first version of the page saved this.
const old_chair: [u8] = embed "samples/chair-version-1.json"

// The chair's third caption has been reworded since.
fn as_first_worded(file: Str) -> Text {
  file.replace("Steady yourself, arms out", "Push up through your feet")
}

fn with_backward_knees(file: Str) -> Text {
  file.replace(`"knee":{"low":0,"high":135}`, `"knee":{"low":-120,"high":-60}`)
}

fn with_tall_seat(file: Str) -> Text { file.replace(`"top":450`, `"top":2000`) }

test "a file of either version opens, unless it has a value that no field allows" {
  chair = as_first_worded(saved_copy(open_tab("/", browser: "other")))
  file = if each(true, false) { chair } else { old_chair.utf8_lossy() }
  tab = open_example("Step up")
  step = saved_copy(tab)
  open_file(tab, with_backward_knees(with_tall_seat(file)))
  expect tab.is_visible(
    "That file wasn't opened, since a joint limit is beyond what can be entered."
  )
  open_file(tab, with_tall_seat(file))
  expect tab.is_visible(
    "That file wasn't opened, since some furniture is too high, too low or outside the room."
  )
  expect saved_copy(tab) == step
  open_file(tab, file)
  expect saved_copy(tab) == chair
}

test "if the first version kept such values in the browser, they become the nearest allowed" {
  tab = open_tab("/")
  chair = as_first_worded(saved_copy(tab))
  tab.store(:local, "exercise", with_backward_knees(with_tall_seat(old_chair.utf8_lossy())))
  tab.reload()
  expect saved_copy(tab)
    == chair.replace(`"high":135`, `"high":0`).replace(`"top":450`, `"top":650`)
}

test "the page says so if it has changed what the browser kept, or couldn't read it" {
  old = old_chair.utf8_lossy()
  changed = "The exercise that this browser kept was changed to fit, since"
  unread = "The exercise that this browser kept couldn't be read, so this is an example."
  (kept, notice) = each(
    (old, ""),
    (with_backward_knees(old), "{changed} a joint limit is beyond what can be entered."),
    (with_tall_seat(old), "{changed} some furniture is too high, too low or outside the room."),
    (old.first_bytes(200), unread),
    ("\{\"stet_version\":3\}", unread),
  )

  tab = open_tab("/")
  expect not tab.has_text(css("body"), "this browser kept")
  tab.store(:local, "exercise", kept)
  tab.reload()
  wait(1m)
  expect if notice == "" {
    not tab.has_text(css("body"), "this browser kept")
  } else {
    tab.is_visible(notice)
  }
}

fn without_tilts(file: Str) -> Text { file.replace(`,"near_tilt":0,"far_tilt":0`, "") }

test "a file or a kept exercise from before there were tilts opens with each at 0, and no message" {
  tab = open_tab("/")
  chair = as_first_worded(saved_copy(tab))
  old = if each(true, false) { without_tilts(chair) } else { old_chair.utf8_lossy() }
  expect not old.contains("tilt")
  if each(true, false) {
    open_file(tab, old)
  } else {
    tab.store(:local, "exercise", old)
    tab.reload()
    expect tab.count(css(".toast")) == 0
  }

  expect saved_copy(tab) == chair and tally(tab) == "78 of 91 frames steady"
}

test "a kept tilt or lean that's out of range becomes the nearest allowed, and the page says so" {
  (from, beyond, nearest, reason) = each(
    (`"far_tilt":0`, `"far_tilt":91`, `"far_tilt":90`, "a foot tilts too far"),
    (`"near_tilt":0`, `"near_tilt":-120`, `"near_tilt":-90`, "a foot tilts too far"),
    (`"lean":24`, `"lean":101`, `"lean":100`, "a key pose leans too far"),
  )

  tab = open_example("Step up")
  step = saved_copy(tab)
  tab.store(:local, "exercise", step.replace(from, beyond))
  tab.reload()
  expect tab.is_visible("The exercise that this browser kept was changed to fit, since {reason}.")
  expect saved_copy(tab) == step.replace(from, nearest)
}

test "a tilt is saved in a file, which is refused if the tilt is out of range" {
  tab = push_off()
  file = saved_copy(tab)
  tab.click("Undo")
  open_file(tab, file.replace(`"far_tilt":45`, `"far_tilt":91`))
  expect tab.is_visible("That file wasn't opened, since a foot tilts too far.")
  expect tab.value("Far foot tilt") == "0"

  open_file(tab, file)
  tab.type("Playhead", "70")
  expect tab.value("Far foot tilt") == "45" and tab.is_visible("Balanced on every frame")
}
