// The joint limits, beside how much of each the movement uses.
import ../editor
import ../rules/geometry { whole }
import ../rules/joints { Joint, Limits }
import ./fields { NumberField }

pub view LimitsTab() {
  <div class="settings limits">
    <div class="setting">
      <p class="muted">"Every joint is at 0° when standing."</p>
      <button
        class="small"
        disabled={editor.exercise.limits == Limits {}}
        on.click={editor.change(it => it.reset_limits())}
      >
        "Reset limits"
      </button>
    </div>
    for joint in Joint.all { <LimitRow joint={joint}/> }
  </div>
}

view LimitRow(joint: Joint) {
  range = editor.exercise.limits.range(joint)
  angles = editor.solved.flat_map(frame => frame.posture.angles(joint)).map(whole).sorted()

  <div class="setting limit-{joint.name}">
    <span>
      <b>{joint.label}</b>" {joint.motion}"
      <small>"Uses {angles[0]}° to {angles[angles.size - 1]}°"</small>
    </span>
    <NumberField
      label="{joint.label}, least"
      number={range.low}
      unit={:degrees}
      on.enter={editor.change(it => it.set_low(joint, value))}
    />
    "to"
    <NumberField
      label="{joint.label}, most"
      number={range.high}
      unit={:degrees}
      on.enter={editor.change(it => it.set_high(joint, value))}
    />
  </div>
}
