// The fields to type in, and undoing an entry in one.
import browser
import ../rules/geometry { whole }
import ../rules/timeline { frames_a_second }
import ./entries { focused_field }

// Setting the field's value wouldn't make an entry of it, so Enter or leaving would then do
// nothing.
fn type_over(field: HTMLInputElement, text: Str) {
  field.select()
  _ = document.exec_command(:insert_text, text)
}

// Gives the field that has the focus and what's kept for it, if it shows something else. A file may
// have line breaks, which no field shows.
fn unfinished_entry() -> (HTMLInputElement, Text)? {
  field = try focused_field()
  kept = (try field.get_attribute("data-kept")).replace("\n", "").replace("\r", "")
  if field.value == kept { none } else { (field, kept) }
}

// The entry that was just undone, until any key but Redo is pressed or its field is left.
var undone: Text? = none

pub fn forget_undone_entry() { @undone = none }

// These two return false if there's no entry for them to be about. The browser's own undo isn't
// used, since it goes back past finished entries, and makes a new one of their old text.
pub fn undo_entry() -> Bool {
  (field, kept) = unfinished_entry() else return false
  @undone = field.value
  field.value = kept
  true
}

pub fn redo_entry() -> Bool {
  if unfinished_entry() is not none { return true }
  text = @undone.take() else return false
  type_over(focused_field() else return false, text)
  true
}

// `steps` is how many of the program's whole numbers make one of the unit that's shown.
pub table Unit | symbol: Str | steps: Int      | arrow_step: F64 {
  degrees      | "°"         | 1               | 1.0
  seconds      | "s"         | frames_a_second | 0.05
  centimeters  | "cm"        | 10              | 0.1
}

// Its owner keeps the nearest value that's allowed, and the field then shows that. An arrow key
// finishes the entry, unless `arrows_wait`.
pub view NumberField(
  label: Str,
  number: Int,
  unit: Unit,
  arrows_wait: Bool = false,
  on.enter: Int,
  ...input,
) {
  fn step(event: KeyEvent) {
    if event.key is not "ArrowUp" | "ArrowDown" { return }
    field = focused_field() else return
    event.prevent_default()
    now = field.value.to_float().map(it => it * F64(unit.steps)) else F64(number)
    next = if event.key == "ArrowUp" { now.floor() + 1.0 } else { now.ceil() - 1.0 }
    type_over(field, "{next / F64(unit.steps)}")
  }

  shown = F64(number) / F64(unit.steps)

  <span class="input number-field {unit.name}" on.keydown={if arrows_wait { step(event) }}>
    <input
      type="number"
      aria-label={label}
      step={unit.arrow_step}
      value={shown}
      data-kept="{shown}"
      on.change={on.enter(whole(value * F64(unit.steps)))}
      ...
    />
    <span class="muted">{unit.symbol}</span>
  </span>
}
