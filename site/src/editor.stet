// The exercise that's being edited, which is saved in the browser at each change, and its history.
import storage
import extra/undo
import ./rules/examples { Example }
import ./rules/exercise { Exercise }
import ./rules/findings { review }
import ./rules/frames { solve }

live saved = storage.slot("exercise", Example.chair.exercise(), on.outside_change: start_afresh())
var history = undo.History<Exercise>.new()

pub live exercise = @saved.value
pub live solved = solve(@exercise)
pub live problems = review(@solved, @exercise.room)
pub live can_undo = @history.can_undo()
pub live can_redo = @history.can_redo()

// Makes a change as one step that can be undone.
pub fn change(make_change: fn(edit Exercise)) {
  var next = copy @saved.value
  make_change(edit next)
  replace_with(next)
}

pub fn replace_with(next: Exercise) {
  if next == @saved.value { return }
  @history.record(@saved.value)
  @saved.set(next)
}

pub fn step_back() {
  var next = copy @saved.value
  if @history.undo(edit next) { @saved.set(next) }
}

pub fn step_forward() {
  var next = copy @saved.value
  if @history.redo(edit next) { @saved.set(next) }
}

// Another tab has changed the exercise, and an undo here would erase its work.
fn start_afresh() { @history.clear() }
