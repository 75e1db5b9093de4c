// Every contact clip, with fields for its surface and its times.
import icons { Icon }
import ../editor
import ../rules/body { Part }
import ../rules/contacts
import ../rules/room { Surface }
import ../rules/timeline { Clip }
import ../words
import ./fields { NumberField }

pub view ContactsTab() {
  <div class="settings" tabindex="-1">
    <p class="muted">
      "Only these bear weight. To add one, pose the part near a surface and press its Plant button."
    </p>
    for part in Part.all {
      if editor.exercise.clips.any(clip => clip.part == part) {
        <div class="contact-group">
          <h2>{part.label}</h2>
          // There can be 301 of these, and drawing them all would hold up an edit.
          for index, clip in editor.exercise.clips if clip.part == part key index row_height 36 {
            <ContactRow index={index} clip={clip}/>
          }
        </div>
      }
    }
  </div>
}

view ContactRow(index: Size, clip: Clip) {
  name = words.contact(clip)

  <div class="setting">
    <select
      aria-label="{name}, surface"
      value={clip.surface}
      on.change={editor.change(it => contacts.set_surface(edit it, index, value))}
    >
      for surface in Surface.all {
        if editor.exercise.room.offers(clip.part, surface) {
          <option value={surface.name}>{surface.label}</option>
        }
      }
    </select>
    <NumberField
      label="{name}, from"
      number={clip.first}
      unit={:seconds}
      on.enter={editor.change(it => contacts.set_first(edit it, index, value))}
    />
    "to"
    <NumberField
      label="{name}, to"
      number={clip.last}
      unit={:seconds}
      on.enter={editor.change(it => contacts.set_last(edit it, index, value))}
    />
    <button
      class="ghost icon small"
      aria-label="{name}, delete"
      on.click={editor.change(it => it.remove_clip(index))}
    >
      <Icon name={icons.trash_2}/>
    </button>
  </div>
}
