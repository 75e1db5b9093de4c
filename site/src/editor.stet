// The exercise that's being edited, which is saved in the browser at each change, and its history.
import storage
import extra/undo
import widgets/toasts
import ./dragging
import ./rules/checkup { Checkup }
import ./rules/examples { Example }
import ./rules/exercise { Exercise }
import ./rules/opening { changed_to_fit, read_exercise }

const slot_name = "exercise"

live saved = storage.slot(slot_name, Example.chair.exercise(), on.outside_change: start_afresh())
var history = undo.History<Exercise>.new()

// What the exercise would be if the drag that's under way ended now.
var draft: Exercise? = none

pub live has_draft = @draft is not none
pub live exercise = @draft else @saved.value
pub live checkup = Checkup(@exercise)
pub live solved = @checkup.frames
pub live findings = @checkup.findings
pub live can_undo = @history.can_undo()
pub live can_redo = @history.can_redo()

// A patient's limits mustn't change unnoticed, so this stays until it's dismissed.
task report_what_was_kept {
  text = Storage.get(:local, slot_name) else return
  if @saved.is_unreadable and changed_to_fit(text) is some(fitted) { @saved.set(fitted) }
  outcome = if @saved.is_unreadable {
    "couldn't be read, so this is an example"
  } else {
    :out_of_range(excess) = read_exercise(text) else return
    "was changed to fit, since {excess.reason}"
  }

  toasts.show("The exercise that this browser kept {outcome}.", kind: :warning, duration: 0s)
}

// Makes a change as one step that can be undone.
pub fn change(make_change: fn(edit Exercise)) {
  var next = copy @saved.value
  make_change(edit next)
  replace_with(next)
}

pub fn try_out(make_change: fn(edit Exercise)) {
  var next = @saved.value
  make_change(edit next)
  @draft = next
}

pub fn keep_draft() { replace_with(copy @exercise) }
pub fn drop_draft() { @draft = none }

// This and each change below ends a drag, whose grip may be on something that's about to go.
pub fn replace_with(next: Exercise) {
  dragging.cancel()
  if next == @saved.value { return }
  @history.record(@saved.value)
  @saved.set(next)
}

pub fn step_back() {
  dragging.cancel()
  var next = copy @saved.value
  if @history.undo(edit next) { @saved.set(next) }
}

pub fn step_forward() {
  dragging.cancel()
  var next = copy @saved.value
  if @history.redo(edit next) { @saved.set(next) }
}

// Another tab has changed the exercise, and an undo here would erase its work.
fn start_afresh() {
  dragging.cancel()
  @history.clear()
}
