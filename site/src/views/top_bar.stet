// The exercise's title, and the commands that apply to all of it.
import icons { Icon }
import widgets/menus
import widgets/toasts
import ../editor
import ../playback
import ../rules/examples { Example }
import ../rules/exercise { Exercise }
import ./strip_dialog { StripDialog }

fn open(exercise: Exercise) {
  if exercise != editor.exercise {
    toasts.show("Opened “{exercise.title}”. Undo brings back what you had.")
  }

  editor.replace_with(exercise)
  playback.show_first_problem()
}

pub view TopBar() {
  var shows_strip = false

  <header class="bar">
    <h1><Icon name={icons.person_standing}/><span>"Figures That Balance"</span></h1>
    <input
      class="title"
      aria-label="Title"
      placeholder="Name this exercise"
      maxlength="60"
      value={editor.exercise.title}
      on.change={editor.change(it => it.title = value.trim())}
    />
    <div class="commands">
      <button
        class="ghost icon"
        aria-label="Undo"
        data-tip="Undo"
        disabled={not editor.can_undo}
        on.click={editor.step_back()}
      >
        <Icon name={icons.undo_2}/>
      </button>
      <button
        class="ghost icon"
        aria-label="Redo"
        data-tip="Redo"
        disabled={not editor.can_redo}
        on.click={editor.step_forward()}
      >
        <Icon name={icons.redo_2}/>
      </button>
      <menus.Menu class="ghost">
        view label() { "Start from" <Icon name={icons.chevron_down}/> }
        for example in Example.all {
          <menus.MenuItem aria-label={example.title} on.click={open(example.exercise())}>
            <span class="example">{example.title}<small class="muted">{example.note}</small></span>
          </menus.MenuItem>
        }
      </menus.Menu>
      <button class="primary" on.click={@shows_strip = true}>
        <Icon name={icons.film}/>"Pose strip"
      </button>
    </div>
  </header>
  if @shows_strip { <StripDialog on.close={@shows_strip = false}/> }
}
