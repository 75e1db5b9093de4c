import json
import test_tabs { BrowserTab, css, open_tab, role, wait }
import ../rules/advice { suggest }
import ../rules/body { Part }
import ../rules/checkup { Checkup }
import ../rules/examples { Example }
import ../rules/exercise { Exercise }
import ./helpers { Pointer, clock, enter, finish_search, kept, offers, offers_with_outcomes, open_example, periods, press, problems, tally }

with test_tabs

test "the page opens on a fall, and a suggested lean mends it" {
  tab = open_tab("/")
  expect tab.texts(css(".verdict strong")) == ["Topples backward"]
  expect problems(tab) == ["Topples backward"] and periods(tab) == ["1.55–2.15 s"]
  expect tally(tab) == "78 of 91 frames steady"

  tab.click("Apply: Lean forward to 38° at 1.50 s, from 20°.")
  expect problems(tab) == [] and tab.is_visible("Balanced on every frame")
  expect tally(tab) == "91 of 91 frames steady"
  expect tab.texts(css(".verdict strong")) == ["Steady"]

  tab.click("Undo")
  expect problems(tab) == ["Topples backward"] and tab.count(css(".preview")) == 0
  tab.click("Redo")
  tab.reload()
  expect tab.is_visible("Balanced on every frame")
}

test "stepping up is mended by a later release" {
  tab = open_example("Step up")
  tab.click("Apply: Keep the far foot on the floor until 3.10 s, not 2.50 s.")
  expect tally(tab) == "121 of 121 frames steady"
}

test "pointing at a suggestion shows it without making it" {
  tab = open_tab("/")
  tab.hover(css(".offer"))
  expect tab.count(css(".preview")) == 1 and tab.is_disabled("Undo")
  tab.hover("Play")
  expect tab.count(css(".preview")) == 0
}

test "a finding takes the playhead to its worst frame" {
  tab = open_tab("/")
  tab.type("Playhead", "80")
  tab.click(css(".problem > button"))
  expect clock(tab) == "1.55 s"
}

test "another tab's change shows here, and can't be undone from here" {
  tab = open_example("Step up")
  tab.type("Playhead", "120")
  _ = open_example("Squat at the rail")
  expect tab.value("Title") == "Squat at the rail" and tab.is_disabled("Undo")
  expect clock(tab) == "4.00 s"
}

test "a suggestion's preview is what applying it gives" {
  tab = open_tab("/")
  finish_search(tab)
  expect tab.has_text(css(".offer"), "That steadies all of this stretch.")
  tab.focus(css(".offer button"))
  ghost_sleeve = tab.attribute(css(".preview path:last-child"), "d")
  expect ghost_sleeve != tab.attribute(css(".figure path:last-child"), "d")

  // On the graph, all 91 frames would be above the line.
  promise = tab.attribute(css(".promise"), "d") else panic("nothing is promised")
  expect promise.split_text("V-").list().size - 1 == 91
  tab.click(css(".offer button"))
  expect ghost_sleeve == tab.attribute(css(".figure path:last-child"), "d")
}

fn squat_leaning(lean: Str) -> BrowserTab {
  tab = open_example("Squat at the rail")
  tab.click("Key pose at 2.00 s")
  enter(tab, "Lean", lean)
  tab
}

fn set_most(tab: BrowserTab, joint: Str, degrees: Str) {
  tab.click("Joint limits")
  enter(tab, "{joint}, most", degrees)
}

fn apply_only_cure(tab: BrowserTab, instruction: Str, frames: Int) {
  expect offers_with_outcomes(tab) == ["{instruction} That steadies all of this stretch."]
  tab.click("Apply: {instruction}")
  expect tally(tab) == "{frames} of {frames} frames steady" and problems(tab) == []
}

test "an upright squat is offered the smallest lean that steadies it" {
  (lean, problem, period) =
    each(("0", "Topples backward", "1.30–2.70 s"), ("12", "Wobbles backward", "1.85–2.15 s"))
  tab = squat_leaning(lean)
  expect problems(tab) == [problem] and periods(tab) == [period]
  apply_only_cure(tab, "Lean forward to 14° at 2.00 s, from {lean}°.", 81)
  expect tab.value("Lean") == "14"
}

test "a lean right up to the trunk's limit is offered" {
  tab = squat_leaning("0")
  set_most(tab, "Trunk", "13")
  apply_only_cure(tab, "Lean forward to 13° at 2.00 s, from 0°.", 81)
}

test "if the trunk's limit rules out a cure, a lean that helps is offered" {
  tab = squat_leaning("0")
  set_most(tab, "Trunk", "12")
  outcome = "That helps, and leaves 7 frames of this stretch to mend."
  expect offers_with_outcomes(tab) == ["Lean forward to 12° at 2.00 s, from 0°. {outcome}"]
}

test "rising from a high or a low seat is steadied by one lean" {
  (height, lean) = each(("58", 40), ("38", 38))
  tab = open_tab("/")
  tab.click("Room")
  enter(tab, "Seat height", height)
  apply_only_cure(tab, "Lean forward to {lean}° at 1.50 s, from 20°.", 91)
}

test "a lean that the hip's limit would stop isn't offered" {
  tab = open_tab("/")
  expect offers(tab) == ["Lean forward to 38° at 1.50 s, from 20°."]
  set_most(tab, "Hip", "110")
  expect offers(tab) == [] and tab.count(css(".no-offer")) == 1
}

test "with every frame steady, a missed contact or a warning still makes it a draft" {
  (field, entry, problem) = each(
    ("Rail from the left", "150", "Near hand out of reach"),
    ("Step from the left", "100", "Passes through the step"),
  )

  tab = open_example("Squat at the rail")
  tab.click("Room")
  tab.click(role(:switch, "Step"))
  expect tab.is_visible("Balanced on every frame")
  enter(tab, field, entry)
  expect tally(tab) == "81 of 81 frames steady" and problems(tab).has(problem)
  expect not tab.is_visible("Balanced on every frame")
  tab.click("Pose strip")
  expect tab.count(css(".alert")) == 1
  expect tab.texts(css(".sheet text"))[0].starts_with("Squat at the rail (draft: ")
}

test "a single bad frame is listed, even if it's the first or the last" {
  tab = open_example("New exercise")
  tab.click("Contacts")
  for foot in ["Near", "Far"] {
    enter(tab, "{foot} foot on the floor, from", "0.05")
    enter(tab, "{foot} foot on the floor, to", "3.95")
  }

  expect problems(tab) == ["No support", "No support"]
  expect periods(tab) == ["0.00 s", "4.00 s"]
  expect not tab.is_visible("Balanced on every frame")
}

const about_hands = "Hands alone can't hold the figure up. Plant a foot or the hips."

fn release(tab: BrowserTab, frame: Int, parts: [Str]) {
  tab.type("Playhead", "{frame}")
  for part in parts { tab.click("Release {part}") }
}

fn expect_no_support(tab: BrowserTab, steady: Str, period: Str) {
  expect tally(tab) == "{steady} frames steady"
  expect problems(tab) == ["No support"] and periods(tab) == [period]
}

test "a figure on its hands alone has no support, wherever its weight is" {
  (hands, lean) = each((1, "0"), (1, "2"), (2, "4"))
  tab = open_example("New exercise")
  tab.click("Room")
  tab.click(role(:switch, "Rail"))
  enter(tab, "Rail from the left", "90")
  for hand in ["near", "far"][..hands] { tab.click("Plant {hand} hand") }
  release(tab, 0, ["near foot", "far foot"])
  tab.click("Pose")
  enter(tab, "Lean", lean)

  expect_no_support(tab, "0 of 81", "0.00–4.00 s")
  expect tab.texts(css(".problem > .muted")) == [about_hands]
  expect offers(tab) == [] and tab.count(css(".no-offer")) == 1
  expect tab.texts(css(".verdict > *")) == ["No support", about_hands]
  expect tab.count(css(".base")) == 0
  tab.click("Pose strip")
  expect tab.texts(css(".sheet text"))[0].starts_with("New exercise (draft: ")
}

test "a squat that's left hanging from the rail is mended by keeping a foot down" {
  tab = open_example("Squat at the rail")
  release(tab, 20, ["near foot", "far foot"])
  expect_no_support(tab, "20 of 81", "1.00–4.00 s")
  apply_only_cure(tab, "Keep the near foot on the floor until 4.00 s, not 0.95 s.", 81)
  expect tab.is_visible("Balanced on every frame")
}

test "the reason about hands is given wherever one is planted with no foot or hips" {
  about_contacts = "No contact is holding the figure up."
  tab = open_example("Squat at the rail")
  release(tab, 20, ["near hand", "near foot", "far foot"])
  expect tab.texts(css(".problem > .muted")) == [about_contacts]

  // The stretch now begins with no contact, and ends on a hand.
  tab.type("Playhead", "60")
  tab.click("Plant near hand")
  expect_no_support(tab, "20 of 81", "1.00–4.00 s")
  expect tab.texts(css(".problem > .muted")) == [about_hands]
  expect tab.texts(css(".verdict span")) == [about_hands]
  tab.type("Playhead", "59")
  expect tab.texts(css(".verdict span")) == [about_contacts]

  // Bringing this hand back within reach wouldn't help.
  tab.type("Playhead", "60")
  tab.click("Room")
  enter(tab, "Rail from the left", "150")
  expect tab.texts(css(".verdict > *")) == ["No support", about_hands, "Near hand out of reach"]
}

test "a hand widens the support alongside a foot" {
  tab = open_example("Step up")
  tab.click("Apply: Keep the far foot on the floor until 3.10 s, not 2.50 s.")
  expect tally(tab) == "121 of 121 frames steady"
  tab.click("Contacts")
  tab.click("Near hand on the rail, delete")
  expect tally(tab) == "120 of 121 frames steady"
  expect problems(tab) == ["Wobbles backward"] and periods(tab) == ["3.15 s"]
}

test "Apply never takes a suggestion that came after it was pressed" {
  tab = open_tab("/")
  tab.click("Contacts")
  tab.type("Hips on the seat, to", "3.3")

  // The press finishes the entry, and so changes what's suggested.
  press(tab, "Apply: Lean forward to 38° at 1.50 s, from 20°.")
  finish_search(tab)
  expect tab.value("Hips on the seat, to") == "3.3" and problems(tab) == ["Topples backward"]
}

test "with any entry unfinished, Apply does what it said, or nothing if that's no longer offered" {
  set_time_limit(120s)
  instruction = "Apply: Lean forward to 38° at 1.50 s, from 20°."
  (topic, field, text, is_still_offered) = each(
    ("Pose", "Title", "Sit to stand", true),
    ("Joint limits", "Trunk, most", "38", true),
    ("Joint limits", "Trunk, most", "37", false),
    ("Room", "Seat height", "58", false),
  )

  tab = open_tab("/")
  tab.click(topic)
  tab.type(field, text)
  tab.press("enter")
  finish_search(tab)
  expect tab.is_visible(instruction) == is_still_offered
  if is_still_offered { tab.click(instruction) }
  expected = tab.stored(:local, "exercise")

  for pointer in Pointer.all {
    tab.store(:local, "exercise", none)
    finish_search(tab)
    tab.type(field, text)
    press(tab, instruction, pointer)
    finish_search(tab)
    expect tab.stored(:local, "exercise") == expected
  }
}

test "an Apply that's waiting for the search is dropped at the next change, for good" {
  tab = open_tab("/")
  finish_search(tab)
  tab.type("Title", "Sit to stand")
  tab.click("Apply: Lean forward to 38° at 1.50 s, from 20°.")
  for command in ["Undo", "Redo"] { tab.click(command) }
  expect offers(tab).size == 1 and tab.value("Title") == "Sit to stand"
  expect tally(tab) == "78 of 91 frames steady"
}

// Finishing the entry at the press would take the offers away, and so move this one from under it.
test "with an entry unfinished, a later finding still takes the playhead to its worst frame" {
  tab = open_tab("/")
  tab.resize(800, 2000)  // At this width an offer is one line tall.
  release(tab, 80, ["near foot", "far foot"])
  tab.click("Key pose at 1.50 s")
  expect offers(tab).size == 2
  tab.type("Caption for the strip", "Nose over toes")
  press(tab, css(".problem:last-of-type > button"))
  expect clock(tab) == "4.00 s" and kept(tab).keys[1].caption == "Nose over toes"
}

test "a preview doesn't outlast its suggestion" {
  tab = open_tab("/")
  tab.click(css(".offer button"))
  tab.click("Undo")
  tab.focus(css(".offer button"))
  expect tab.count(css(".preview")) == 1

  // The button goes without hearing that it has lost the focus, and a new one comes.
  for shortcut in ["ctrl+shift+z", "ctrl+z"] { tab.press(shortcut) }
  tab.focus("Play")
  finish_search(tab)
  expect tab.count(css(".offer")) == 1 and tab.count(css(".preview")) == 0
}

// This fails by running out of time. Solving every hold in full takes seconds for each edit.
test "editing keeps up when a long exercise has no contact after its first second" {
  tab = open_example("Squat at the rail")
  tab.type("Playhead", "20")
  for part in ["near hand", "near foot", "far foot"] { tab.click("Release {part}") }
  for length in 0..20 {
    enter(tab, "Length", if length % 2 == 0 { "14" } else { "15" })
  }

  expect offers_with_outcomes(tab) == [
    "Keep the near foot on the floor until 15.00 s, not 0.95 s. That steadies all of this stretch.",
  ]
}

const looking = "Looking for a way to steady this…"

fn long_fall() -> BrowserTab {
  tab = open_example("Squat at the rail")
  tab.click("Key pose at 4.00 s")
  tab.click("Delete key pose")
  set_most(tab, "Trunk", "10")
  release(tab, 20, ["near hand", "near foot", "far foot"])
  tab.click("Pose")
  enter(tab, "Length", "15")
  tab
}

fn places(tab: BrowserTab) -> List<Text> { tab.texts(css(".looking, .offer p, .no-offer")) }

test "each edit of a long fall shows before the search for a suggestion is over" {
  set_time_limit(120s)  // In a test, even a search that's stopped is run to its end.
  tab = long_fall()
  for draft in 0..10 {
    enter(tab, "Title", "Draft {draft}")
    expect_no_support(tab, "20 of 301", "1.00–15.00 s")
    expect places(tab) == [looking]
  }

  for (length, frames) in [(14, 281), (15, 301)] {
    enter(tab, "Length", "{length}")
    expect_no_support(tab, "20 of {frames}", "1.00–{length}.00 s")
    expect places(tab) == [looking]
  }

  wait(1s)
  instruction = "Keep the near foot on the floor until 1.70 s, not 0.95 s."
  expect places(tab) == ["{instruction} That helps, and leaves 266 frames of this stretch to mend."]
  tab.click("Apply: {instruction}")
  expect tab.value("Title") == "Draft 9" and tally(tab) == "35 of 301 frames steady"
}

test "a search that's overtaken by another exercise offers nothing for it" {
  set_time_limit(120s)
  tab = long_fall()
  enter(tab, "Length", "14")
  tab.click("Start from")
  tab.click("Rise from a chair")
  instruction = "Lean forward to 38° at 1.50 s, from 20°."
  always(() => tab.texts(css(".offer b")).all(it => it == instruction), () => wait(10s))
  apply_only_cure(tab, instruction, 91)
}

// The rest of this file checks the page against a search that's waited for.

// Gives the suggestions for each fall, with its position in the Check list.
fn waited_for(exercise: Exercise) -> List<(Int, List<Suggestion>)> {
  checkup = Checkup(exercise)
  var falls = List<(Int, List<Suggestion>)>()
  for index, finding in checkup.findings {
    if finding.fault is :unsteady(_) | :unsupported {
      falls.push((index + 1, suggest(exercise, checkup.frames, finding)))
    }
  }

  falls
}

// Returns how many falls have an answer. The rest have to say that theirs is being looked for.
fn expect_answers(tab: BrowserTab, falls: [(Int, List<Suggestion>)]) -> Int {
  falls.count(((position, suggestions)) => {
    problem = ".problem:nth-of-type({position})"
    is_looking = tab.texts(css("{problem} .looking")) == [looking]
    expected = suggestions.map(it => "{words.instruction(it.change)} {words.outcome(it)}")
    expect tab.texts(css("{problem} .offer p")) == expected.filter(_ => not is_looking)
    expect tab.is_visible(css("{problem} .no-offer")) == (expected.is_empty() and not is_looking)
    not is_looking
  })
}

type Step =
  | retitle(u8)
  | retime(seconds: u8)
  | lean(frame: u8, degrees: u8)
  | plant_or_release(Part, frame: u8)
  | start_from(Example)
  | in_other_tab(Example)
  | undo
  | preview
  | apply

fn take_step(tab: BrowserTab, step: Step, falls: [(Int, List<Suggestion>)]) {
  shown = tab.texts(css(".offer b")).first()
  match step {
    :retitle(number) => enter(tab, "Title", "Draft {number}")
    // The other steps need 81 frames.
    :retime(seconds) => enter(tab, "Retime to", "{4 + seconds % 3}")
    :lean(frame, degrees) => {
      tab.type("Playhead", "{frame % 81}")
      enter(tab, "Lean", "{degrees % 60}")
    }
    :plant_or_release(part, frame) => {
      tab.type("Playhead", "{frame % 81}")
      tab.click(css(".link[aria-label$='{part.label.lower_ascii()}']"))
    }
    :start_from(example) => for label in ["Start from", example.title] { tab.click(label) }
    :in_other_tab(example) => tab.store(:local, "exercise", json.encode(example.exercise()))
    :undo => if tab.is_enabled("Undo") { tab.click("Undo") }
    :preview => if shown is some(instruction) { tab.focus("Apply: {instruction}") }
    :apply => if shown is some(instruction) {
      tab.click("Apply: {instruction}")
      expect kept(tab) == falls.flat_map(it => it.1).first()?.exercise
    }
  }
}

type Steps = List<(Step, u8)> where it.size <= 6

// In a test each fall's search takes 10 ms, so these pauses end before, among and after them.
test "no edit waits for the search, and only its own suggestions follow it" (steps: Steps) {
  set_time_limit(120s)
  tab = open_tab("/")
  var falls = waited_for(kept(tab))
  wait(1s)
  for (step, pause) in steps {
    before = kept(tab)
    take_step(tab, step, falls)
    if kept(tab) != before {
      falls = waited_for(kept(tab))
      expect expect_answers(tab, falls) == 0 and tab.count(css(".preview")) == 0
    }

    wait(Duration.from_ms(pause % 6 * 5))
    _ = expect_answers(tab, falls)
  }

  wait(1s)
  expect expect_answers(tab, falls) == falls.size
}
