// Shows the pose strip, which is the very file that's downloaded.
import icons { Icon }
import widgets/dialog
import ../art/strip { Options, Spacing, strip_svg }
import ../editor
import ../words

var options = Options {}

pub view StripDialog(on.close) {
  var picture: File? = none
  live svg = strip_svg(editor.exercise, @options)

  task make_file {
    restart on @svg

    name = words.file_name(editor.exercise.title, "svg")
    @picture = Files.from_bytes(name, "image/svg+xml", @svg.bytes)
  }

  <dialog.Dialog class="strip" aria-label="Pose strip" on.close={on.close()}>
    <header>
      <h2>"Pose strip"</h2>
      <select aria-label="Poses to show" value={edit @options.spacing}>
        for spacing in Spacing.all { <option value={spacing.name}>{spacing.label}</option> }
      </select>
      <label>
        <input type="checkbox" checked={edit @options.shows_balance}/>"Show weight and support"
      </label>
    </header>
    if not editor.problems.is_empty() {
      <p class="alert warning">
        "The check still finds {editor.problems.size.with_noun("problem")}, so this strip is marked as a draft."
      </p>
    }
    if @picture is some(file) {
      <div class="sheet"><img file={file} alt="The poses of {editor.exercise.title}"/></div>
      <footer>
        <button class="ghost" on.click={on.close()}>"Close"</button>
        <button on.click={Window.print()}><Icon name={icons.printer}/>"Print"</button>
        <button class="primary" on.click={Files.download(file)}>
          <Icon name={icons.download}/>"Download SVG"
        </button>
      </footer>
    }
  </dialog.Dialog>
}
