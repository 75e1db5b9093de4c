// The exercise's title, and the commands that apply to all of it.
import icons { Icon }
import json
import uploads
import widgets/menus
import widgets/shortcuts
import widgets/toasts
import ../commands
import ../editor
import ../playback
import ../rules/examples { Example }
import ../rules/exercise { Exercise, longest_title }
import ../rules/opening { read_exercise }
import ../words
import ./fields { TextField }
import ./strip_dialog { StripDialog }

fn open(exercise: Exercise) {
  if exercise != editor.exercise {
    toasts.show("Opened “{exercise.title}”. Undo brings back what you had.")
  }

  editor.replace_with(exercise)
  playback.show_first_finding()
}

action open_file(file: File) {
  queue if running

  text = await Files.read_text(file) else ""
  match read_exercise(text) {
    :opened(exercise) => open(exercise)
    :out_of_range(excess) =>
      toasts.show("That file wasn't opened, since {excess.reason}.", kind: :error)
    :unreadable => toasts.show("That file isn't an exercise that this page can read.", kind: :error)
  }
}

fn save_file() {
  name = words.file_name(editor.exercise.title, "json")
  Files.download(Files.from_bytes(name, "application/json", json.encode(editor.exercise).bytes))
}

pub view TopBar() {
  var shows_strip = false

  <header class="bar">
    <h1><Icon name={icons.person_standing}/><span>"Figures That Balance"</span></h1>
    <TextField
      class="title"
      aria-label="Title"
      placeholder="Name this exercise"
      text={editor.exercise.title}
      longest={longest_title}
      on.enter={editor.change(it => it.set_title(value))}
    />
    <div class="commands">
      <button
        class="ghost icon"
        aria-label="Undo"
        data-tip="Undo"
        disabled={not editor.can_undo}
        on.click={editor.step_back()}
      >
        <Icon name={icons.undo_2}/>
      </button>
      <button
        class="ghost icon"
        aria-label="Redo"
        data-tip="Redo"
        disabled={not editor.can_redo}
        on.click={editor.step_forward()}
      >
        <Icon name={icons.redo_2}/>
      </button>
      <uploads.FileButton
        class="ghost icon"
        aria-label="Open a file"
        data-tip="Open a file"
        accept=".json"
        multiple={false}
        on.files={for file in value { open_file(file) }}
      >
        <Icon name={icons.folder_open}/>
      </uploads.FileButton>
      <button
        class="ghost icon"
        aria-label="Save a copy"
        data-tip="Save a copy"
        on.click={save_file()}
      >
        <Icon name={icons.save}/>
      </button>
      <KeysHelp/>
      <menus.Menu class="ghost">
        view label() { "Start from" <Icon name={icons.chevron_down}/> }
        for example in Example.all {
          <menus.MenuItem aria-label={example.title} on.click={open(example.exercise())}>
            <span class="example">{example.title}<small class="muted">{example.note}</small></span>
          </menus.MenuItem>
        }
      </menus.Menu>
      <button class="primary" on.click={@shows_strip = true}>
        <Icon name={icons.film}/>"Pose strip"
      </button>
    </div>
  </header>
  if @shows_strip { <StripDialog on.close={@shows_strip = false}/> }
}

view KeysHelp() {
  <menus.Popover
    class="ghost icon wide-only"
    aria-label="Keyboard shortcuts"
    popup_label="Shortcuts"
  >
    view label() { <Icon name={icons.keyboard}/> }
    <shortcuts.Sheet commands={commands.all}/>
    <p class="muted">
      "The arrows move a dot or a key pose that has the focus. Shift moves it farther."
    </p>
  </menus.Popover>
}
