// No edit waits for the search, and what follows it is about the exercise as it is then.
import json
import test_tabs { BrowserTab, css, open_tab, wait }
import ./rules/advice { suggest }
import ./rules/body { Part }
import ./rules/checkup { Checkup }
import ./rules/examples { Example }
import ./rules/exercise { Exercise }
import ./views/helpers {
  apply_only_cure, enter, expect_no_support, kept, offers_with_outcomes, open_example, release,
  set_most, tally,
}

with test_tabs

// This fails by running out of time. Solving every hold in full takes seconds for each edit.
test "editing keeps up when a long exercise has no contact after its first second" {
  tab = open_example("Squat at the rail")
  tab.type("Playhead", "20")
  for part in ["near hand", "near foot", "far foot"] { tab.click("Release {part}") }
  for length in 0..20 {
    enter(tab, "Length", if length % 2 == 0 { "14" } else { "15" })
  }

  expect offers_with_outcomes(tab) == [
    "Keep the near foot on the floor until 15.00 s, not 0.95 s. That steadies all of this stretch.",
  ]
}

const looking = "Looking for a way to steady this…"

fn long_fall() -> BrowserTab {
  tab = open_example("Squat at the rail")
  tab.click("Key pose at 4.00 s")
  tab.click("Delete key pose")
  set_most(tab, "Trunk", "10")
  release(tab, 20, ["near hand", "near foot", "far foot"])
  tab.click("Pose")
  enter(tab, "Length", "15")
  tab
}

fn places(tab: BrowserTab) -> List<Text> { tab.texts(css(".looking, .offer p, .no-offer")) }

test "each edit of a long fall shows before the search for a suggestion is over" {
  set_time_limit(120s)  // In a test, even a search that's stopped is run to its end.
  tab = long_fall()
  for draft in 0..10 {
    enter(tab, "Title", "Draft {draft}")
    expect_no_support(tab, "20 of 301", "1.00–15.00 s")
    expect places(tab) == [looking]
  }

  for (length, frames) in [(14, 281), (15, 301)] {
    enter(tab, "Length", "{length}")
    expect_no_support(tab, "20 of {frames}", "1.00–{length}.00 s")
    expect places(tab) == [looking]
  }

  wait(1s)
  instruction = "Keep the near foot on the floor until 1.70 s, not 0.95 s."
  expect places(tab) == ["{instruction} That helps, and leaves 266 frames of this stretch to mend."]
  tab.click("Apply: {instruction}")
  expect tab.value("Title") == "Draft 9" and tally(tab) == "35 of 301 frames steady"
}

test "a search that's overtaken by another exercise offers nothing for it" {
  set_time_limit(120s)
  tab = long_fall()
  enter(tab, "Length", "14")
  tab.click("Start from")
  tab.click("Rise from a chair")
  instruction = "Lean forward to 38° at 1.50 s, from 20°."
  always(() => tab.texts(css(".offer b")).all(it => it == instruction), () => wait(10s))
  apply_only_cure(tab, instruction, 91)
}

// The rest of this file checks the page against a search that's waited for.

// Gives the suggestions for each fall, with its position in the Check list.
fn waited_for(exercise: Exercise) -> List<(Int, List<Suggestion>)> {
  checkup = Checkup(exercise)
  var answers = List<(Int, List<Suggestion>)>()
  for index, finding in checkup.findings {
    if finding.fault is :unsteady(_) | :unsupported {
      answers.push((index + 1, suggest(exercise, checkup.frames, finding)))
    }
  }

  answers
}

// Returns how many falls have an answer. The rest have to say that theirs is being looked for.
fn expect_answers(tab: BrowserTab, answers: [(Int, List<Suggestion>)]) -> Int {
  answers.count(((position, suggestions)) => {
    problem = ".problem:nth-of-type({position})"
    is_looking = tab.texts(css("{problem} .looking")) == [looking]
    expected = suggestions.map(it => "{words.instruction(it.change)} {words.outcome(it)}")
    expect tab.texts(css("{problem} .offer p")) == expected.filter(_ => not is_looking)
    expect tab.is_visible(css("{problem} .no-offer")) == (expected.is_empty() and not is_looking)
    not is_looking
  })
}

type Step =
  | retitle(u8)
  | retime(seconds: u8)
  | lean(frame: u8, degrees: u8)
  | plant_or_release(Part, frame: u8)
  | start_from(Example)
  | in_other_tab(Example)
  | undo
  | preview
  | apply

fn take_step(tab: BrowserTab, step: Step, answers: [(Int, List<Suggestion>)]) {
  shown = tab.texts(css(".offer b")).first()
  match step {
    :retitle(number) => enter(tab, "Title", "Draft {number}")
    // The other steps need 81 frames.
    :retime(seconds) => enter(tab, "Retime to", "{4 + seconds % 3}")
    :lean(frame, degrees) => {
      tab.type("Playhead", "{frame % 81}")
      enter(tab, "Lean", "{degrees % 60}")
    }
    :plant_or_release(part, frame) => {
      tab.type("Playhead", "{frame % 81}")
      tab.click(css(".link[aria-label$='{part.label.lower_ascii()}']"))
    }
    :start_from(example) => for label in ["Start from", example.title] { tab.click(label) }
    :in_other_tab(example) => tab.store(:local, "exercise", json.encode(example.exercise()))
    :undo => if tab.is_enabled("Undo") { tab.click("Undo") }
    :preview => if shown is some(instruction) { tab.focus("Apply: {instruction}") }
    :apply => if shown is some(instruction) {
      tab.click("Apply: {instruction}")
      expect kept(tab) == answers.flat_map(it => it.1).first()?.exercise
    }
  }
}

type Steps = List<(Step, u8)> where it.size <= 6

// In a test each fall's search takes 10 ms, so these pauses end before, among and after them.
test "no edit waits for the search, and only its own suggestions follow it" (steps: Steps) {
  set_time_limit(120s)
  tab = open_tab("/")
  var answers = waited_for(kept(tab))
  wait(1s)
  for (step, pause) in steps {
    before = kept(tab)
    take_step(tab, step, answers)
    if kept(tab) != before {
      answers = waited_for(kept(tab))
      expect expect_answers(tab, answers) == 0 and tab.count(css(".preview")) == 0
    }

    wait(Duration.from_ms(pause % 6 * 5))
    _ = expect_answers(tab, answers)
  }

  wait(1s)
  expect expect_answers(tab, answers) == answers.size
}
