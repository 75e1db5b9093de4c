// Which furniture is in the room, and where.
import ../editor
import ../rules/furnishing { move_prop }
import ../rules/room { Prop, Surface, furniture }
import ./fields { NumberField }

pub view RoomTab() {
  <div class="settings">
    <p class="muted">
      "You can also drag the furniture. Its contacts move with it, and go when it does."
    </p>
    for surface in furniture { <PropSettings surface={surface}/> }
  </div>
}

view PropSettings(surface: Surface) {
  prop = editor.exercise.room.prop(surface)

  <label class="row">
    <input
      type="checkbox"
      role="switch"
      checked={prop.is_present}
      on.change={editor.change(it => it.set_prop(surface, Prop { ..prop, is_present: checked }))}
    />
    <b>{surface.label}</b>
  </label>
  if prop.is_present {
    <div class="setting">
      <span>"Height"</span>
      <NumberField
        label="{surface.label} height"
        number={prop.top}
        unit={:centimeters}
        on.enter={editor.change(it => move_prop(edit it, surface, prop.left, value))}
      />
      <span class="second-label">"From the left"</span>
      <NumberField
        label="{surface.label} from the left"
        number={prop.left}
        unit={:centimeters}
        on.enter={editor.change(it => move_prop(edit it, surface, value, prop.top))}
      />
    </div>
  }
}
