// The playhead, with a lane for the balance, one for the key poses and one for each part's
// contacts.
import icons { Icon }
import ../dragging
import ../editor
import ../playback
import ../rules/body { Part }
import ../rules/contacts
import ../rules/grips { Grip }
import ../rules/timeline { Clip, frames_a_second }
import ../words
import ./entries { finish_entry, finish_entry_at }
import ./graph { BalanceGraph }

live frame_count = F64(editor.exercise.last_frame + 1)

// Each frame has an equal slice of the width. These give a slice's edge and middle, in percent.
fn edge(frame: Int) -> F64 { 100.0 * F64(frame) / @frame_count }
fn middle(frame: Int) -> F64 { (edge(frame) + edge(frame + 1)) / 2.0 }

pub view Timeline() {
  <section class="timeline" aria-label="Timeline" on.pointerdown={await finish_entry()}>
    <div class="labels">
      <Transport/>
      <div class="graph-label">
        "Balance" <small class="muted">"Red bars are a fall."</small>
      </div>
      <div class="lane">"Key poses"</div>
      for part in Part.all { <PartLabel part={part}/> }
    </div>
    <div class="tracks" on.pointermove={dragging.follow(event, @frame_count / event.width)}>
      <Ruler/>
      <BalanceGraph/>
      <input
        type="range"
        aria-label="Playhead"
        aria-valuetext="{words.time(playback.playhead)}: {words.verdict(playback.frame)}"
        min="0"
        max={editor.exercise.last_frame}
        value={Int(playback.playhead)}
        style.left="{middle(0)}%"
        style.width="{edge(editor.exercise.last_frame)}%"
        on.input={playback.go_to(value)}
      />
      <KeyLane/>
      for part in Part.all { <ContactLane part={part}/> }
      <div class="playhead" style.left="{middle(playback.playhead)}%"></div>
    </div>
  </section>
}

view Transport() {
  <div class="transport">
    <button class="small" on.click={playback.toggle()}>
      if playback.is_playing {
        <Icon name={icons.pause}/>"Pause"
      } else {
        <Icon name={icons.play}/>"Play"
      }
    </button>
    <span class="clock number">{words.time(playback.playhead)}</span>
  </div>
}

view PartLabel(part: Part) {
  live is_planted = editor.exercise.clip_at(part, playback.playhead) is not none
  live verb = if @is_planted { "Release" } else { "Plant" }

  fn toggle() {
    frame = playback.playhead
    if @is_planted {
      editor.change(it => contacts.release(edit it, part, frame))
    } else {
      editor.change(it => contacts.plant(edit it, part, frame))
    }
  }

  <div class="lane">
    {part.label}
    <button
      class="link"
      aria-label="{@verb} {part.label.lower_ascii()}"
      data-tip="From the playhead on"
      on.click={toggle()}
    >
      {@verb}
    </button>
  </div>
}

view Ruler() {
  <div class="ruler muted" aria-hidden="true">
    for frame in 0..editor.exercise.last_frame by frames_a_second {
      <span style.left="{middle(frame)}%">"{frame / frames_a_second}"</span>
    }
  </div>
}

view KeyLane() {
  // A button is known by its position, so that it keeps the pointer and the focus as its key pose
  // moves. This is how far presses have shifted those positions.
  var shift = 0

  // Finishing an entry may retime this key pose or add one before it, but never removes any.
  action take_key_pose(pressed_index: Int, frame: Int, event: PointerEvent) {
    restart if running

    moved = await finish_entry_at(frame)
    index = editor.exercise.key_at(moved) else return
    @shift += index - pressed_index
    dragging.begin(:key_pose(index), event)
  }

  <div class="lane">
    for index, keyframe in editor.exercise.keys key index - @shift {
      <button
        class="plain key-pose"
        class.current={keyframe.frame == playback.playhead}
        style.left="{middle(keyframe.frame)}%"
        aria-label="Key pose at {words.time(keyframe.frame)}"
        on.click={playback.go_to(keyframe.frame)}
        on.pointerdown={take_key_pose(index, keyframe.frame, event)}
        on.pointermove={dragging.keep_pointer()}
        on.keydown={dragging.nudge(:key_pose(index), event, 1)}
      ></button>
    }
  </div>
}

view ContactLane(part: Part) {
  <div class="lane lane-{part.name}">
    for index, clip in editor.exercise.clips key index {
      if clip.part == part { <ClipBar index={index} clip={clip}/> }
    }
    for index, finding in editor.findings key index {
      if finding.fault == :out_of_reach(part) {
        <div
          class="slip"
          style.left="{edge(finding.first)}%"
          style.width="{edge(finding.last + 1 - finding.first)}%"
        ></div>
      }
    }
  </div>
}

// The Contacts tab does all of this by keyboard.
view ClipBar(index: Size, clip: Clip) {
  action take_clip(grip: Grip, event: PointerEvent) {
    restart if running

    await finish_entry()
    dragging.begin(grip, event)
  }

  <div
    class="clip on-{clip.surface.name}"
    role="img"
    aria-label="{words.contact(clip)}, {words.period(clip.first, clip.last)}"
    style.left="{edge(clip.first)}%"
    style.width="{edge(clip.last + 1 - clip.first)}%"
  >
    <span
      class="clip-start"
      on.pointerdown={take_clip(:clip_start(index), event)}
      on.pointermove={dragging.keep_pointer()}
    ></span>
    <span
      class="clip-body"
      on.pointerdown={take_clip(:clip(index), event)}
      on.pointermove={dragging.keep_pointer()}
    >
      {clip.surface.label}
    </span>
    <span
      class="clip-end"
      on.pointerdown={take_clip(:clip_end(index), event)}
      on.pointermove={dragging.keep_pointer()}
    ></span>
  </div>
}
