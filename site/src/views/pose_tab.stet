// The pose under the playhead, and the length and pace of the timeline.
import ../editor
import ../playback
import ../rules/body { feet }
import ../rules/exercise { longest_caption }
import ../rules/geometry { whole }
import ../rules/posing { set_lean, set_tilt }
import ../rules/shown { shown_pose }
import ../words
import ./entries { retiming_field }
import ./fields { NumberField, TextField }

fn add_key_pose(frame: Int) {
  pose = shown_pose(editor.exercise, frame)
  editor.change(it => it.set_pose(frame, pose))
}

pub view PoseTab() {
  frame = playback.playhead
  index = editor.exercise.key_at(frame)
  caption = index.map(it => editor.exercise.keys[it].caption) else ""

  // These fields are about one frame, so the playhead holds still while they're in use.
  <div class="settings" on.focusin={playback.pause()}>
    <div class="setting">
      if index is none {
        <h2>"In between, at {words.time(frame)}"</h2>
        <button class="small" on.click={add_key_pose(frame)}>"Add key pose"</button>
      } else {
        <h2>"Key pose, at {words.time(frame)}"</h2>
        <button
          class="small"
          disabled={editor.exercise.keys.size == 1}
          on.click={editor.change(it => it.remove_key(frame))}
        >
          "Delete key pose"
        </button>
      }
    </div>
    <label>
      "Caption for the strip"
      // This goes by the key pose and not its time, so that a retiming doesn't take the focus away.
      <TextField
        key={index}
        disabled={index is none}
        placeholder={if index is none { "Only a key pose has one" } else { "What to do here" }}
        text={caption}
        longest={longest_caption}
        on.enter={editor.change(it => it.set_caption(frame, value))}
      />
    </label>
    <div class="setting">
      <span>"Lean" <small>"Forward from upright, within the limits"</small></span>
      <NumberField
        label="Lean"
        number={whole(playback.frame.posture.lean)}
        unit={:degrees}
        on.enter={editor.change(it => set_lean(edit it, frame, value))}
      />
    </div>
    for foot in feet {
      <div class="setting">
        <span>"{foot.label} tilt" <small>"Heel up above 0°, and toes up below"</small></span>
        <NumberField
          label="{foot.label} tilt"
          number={whole(playback.frame.tilt(foot))}
          unit={:degrees}
          on.enter={editor.change(it => set_tilt(edit it, frame, foot, value))}
        />
      </div>
    }
    <div class="setting">
      <span>"Length of the exercise" <small>"From its last key pose up to 15 s"</small></span>
      <NumberField
        label="Length"
        number={editor.exercise.last_frame}
        unit={:seconds}
        on.enter={editor.change(it => it.end_at(value))}
      />
    </div>
    <div class="setting">
      <span>"Retime to" <small>"Stretches or squeezes all of it to fit"</small></span>
      <NumberField
        id={retiming_field}
        label="Retime to"
        number={editor.exercise.last_frame}
        unit={:seconds}
        arrows_wait={true}
        on.enter={playback.retime(value)}
      />
    </div>
  </div>
}
