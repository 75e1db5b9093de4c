// The fields to type in.
import browser
import ../rules/geometry { whole }
import ../rules/timeline { frames_a_second }
import ./entries { focused_field, type_over }
import ./undoing { UndoableInput }

pub view TextField(text: Str, longest: Int, on.enter: Text, ...UndoableInput) {
  <UndoableInput
    kept={text}
    maxlength={longest}
    value={text}
    on.change={on.enter(value.trim())}
    ...
  />
}

// `steps` is how many of the program's whole numbers make one of the unit that's shown.
pub table Unit | symbol: Str | steps: Int      | arrow_step: F64 {
  degrees      | "°"         | 1               | 1.0
  seconds      | "s"         | frames_a_second | 0.05
  centimeters  | "cm"        | 10              | 0.1
}

// Its owner keeps the nearest value that's allowed, and the field then shows that. An arrow key
// finishes the entry, unless `arrows_wait`.
pub view NumberField(
  label: Str,
  number: Int,
  unit: Unit,
  arrows_wait: Bool = false,
  on.enter: Int,
  ...UndoableInput,
) {
  fn step(event: KeyEvent) {
    if event.key is not "ArrowUp" | "ArrowDown" { return }
    field = focused_field() else return
    event.prevent_default()
    now = field.value.to_float().map(it => it * F64(unit.steps)) else F64(number)
    next = if event.key == "ArrowUp" { now.floor() + 1.0 } else { now.ceil() - 1.0 }
    type_over(field, "{next / F64(unit.steps)}")
  }

  shown = F64(number) / F64(unit.steps)

  <span class="input number-field {unit.name}" on.keydown={if arrows_wait { step(event) }}>
    <UndoableInput
      kept="{shown}"
      type="number"
      aria-label={label}
      step={unit.arrow_step}
      value={shown}
      on.change={on.enter(whole(value * F64(unit.steps)))}
      ...
    />
    <span class="muted">{unit.symbol}</span>
  </span>
}
