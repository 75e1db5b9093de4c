// The search for suggestions, which runs in a worker so that no edit has to wait for it.
import worker
import ./editor
import ./rules/advice { Advice, Suggestion, suggestions_for }
import ./rules/findings { Finding }
import ./words

live falls = editor.findings.filter(it => it.fault.is_fall())
var found = List<Advice>()

// One fall is taken at a time, which leaves the page a core, and gives it little to copy at once.
pub task search {
  run while not editor.has_draft
  restart on editor.exercise

  @found = []
  checkup = copy editor.checkup
  for fall in copy @falls {
    // If the worker's script can't be loaded, a slow answer is better than none.
    advice = await worker.run(() => Advice(checkup, fall)) else Advice(checkup, fall)
    @found.push(advice)
  }
}

// Gives none while they're being looked for.
pub fn suggestions(finding: Finding) -> List<Suggestion>? {
  suggestions_for(@found, editor.exercise, finding)
}

// The press may have finished an entry. So this takes the suggestion only once it's offered for the
// exercise as it is now, and does nothing if another change comes first.
pub fn apply(instruction: Str) {
  pressed_on = copy editor.exercise
  await until editor.exercise != pressed_on
    or offered(instruction) is not none
    or @falls.all(fall => suggestions(fall) is not none)
  if editor.exercise == pressed_on and offered(instruction) is some(suggestion) {
    editor.replace_with(suggestion.exercise)
  }
}

fn offered(instruction: Str) -> Suggestion? {
  for fall in @falls {
    for suggestion in suggestions(fall) else [] {
      if words.instruction(suggestion.change) == instruction { return suggestion }
    }
  }

  none
}
