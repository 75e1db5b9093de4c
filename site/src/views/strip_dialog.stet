// Shows the pose strip, to download or print.
import icons { Icon }
import widgets/dialog
import ../art/drawing { Drawing, typeface }
import ../art/strip { Options, Spacing, draw_strip }
import ../editor
import ../words
import ./marks { Shapes }

var options = Options {}

pub view StripDialog(on.close) {
  live strip = draw_strip(editor.checkup, @options)

  fn download() {
    name = words.file_name(editor.exercise.title, "svg")
    Files.download(Files.from_bytes(name, "image/svg+xml", @strip.svg().bytes))
  }

  <dialog.Dialog class="strip" aria-label="Pose strip" on.close={on.close()}>
    <header>
      <h2>"Pose strip"</h2>
      <select aria-label="Poses to show" value={edit @options.spacing}>
        for spacing in Spacing.all { <option value={spacing.name}>{spacing.label}</option> }
      </select>
      <label>
        <input type="checkbox" checked={edit @options.shows_balance}/>"Show weight and support"
      </label>
    </header>
    if not editor.checkup.passes() {
      <p class="alert warning">
        "The check still finds {editor.findings.size.with_noun("problem")}, so this strip is marked as a draft."
      </p>
    }
    <Sheet drawing={@strip}/>
    <footer>
      <button class="ghost" on.click={on.close()}>"Close"</button>
      <button on.click={Window.print()}><Icon name={icons.printer}/>"Print"</button>
      <button class="primary" on.click={download()}>
        <Icon name={icons.download}/>"Download SVG"
      </button>
    </footer>
  </dialog.Dialog>
}

view Sheet(drawing: Drawing) {
  <svg
    class="sheet"
    viewBox="0 0 {drawing.width} {drawing.height}"
    font-family={typeface}
    role="group"
    aria-label="The poses, in order"
  >
    for index, layer in drawing.layers key index {
      <g transform="translate({layer.x} {layer.y})">
        <Shapes shapes={layer.shapes}/>
        for row, label in layer.labels key row {
          style = label.lettering
          <text
            x={label.x}
            y={label.y}
            font-size={style.size}
            font-weight={style.weight}
            text-anchor={style.anchor}
            fill={style.color}
          >
            {label.text}
          </text>
        }
      </g>
    }
  </svg>
}
