// The keys for Undo and Redo in a field. While its entry is unfinished they only affect that, and
// otherwise they go on to the page. The browser's own undo isn't used, since it goes back past
// finished entries, and makes a new one of their old text.
import browser
import widgets/shortcuts
import ../commands { Command }
import ./entries { focused_field, type_over }

// `kept` is the text that the exercise has for the field. An entry is unfinished while it differs.
pub view UndoableInput(kept: Str, ...input) {
  // The entry that was just undone, until any key but Redo is pressed or the field is left.
  var undone: Text? = none

  // A file may have line breaks, which no field shows.
  live finished = kept.replace("\n", "").replace("\r", "")

  // These two return false if there's no entry for them to be about.
  fn undo(field: HTMLInputElement) -> Bool {
    if field.value == @finished { return false }
    @undone = field.value
    field.value = @finished
    true
  }

  fn redo(field: HTMLInputElement) -> Bool {
    if field.value != @finished { return true }
    type_over(field, @undone.take() else return false)
    true
  }

  fn hear(event: KeyEvent) {
    (some(keys), some(field)) = (shortcuts.keys_of(event), focused_field()) else return
    if keys != Command.redo.keys { @undone = none }
    if (keys == Command.undo.keys and undo(field)) or (keys == Command.redo.keys and redo(field)) {
      event.prevent_default()
      event.stop_propagation()
    }
  }

  <input on.keydown={hear(event)} on.focusout={@undone = none} .../>
}
