// The controls for time.
import icons { Icon }
import ../editor
import ../playback
import ../words

pub view Timeline() {
  <section class="timeline" aria-label="Timeline">
    <div class="transport">
      <button class="play" on.click={playback.toggle()}>
        if playback.is_playing {
          <Icon name={icons.pause}/>"Pause"
        } else {
          <Icon name={icons.play}/>"Play"
        }
      </button>
      <span class="clock number">{words.time(playback.playhead)}</span>
    </div>
    <input
      type="range"
      aria-label="Playhead"
      min="0"
      max={editor.exercise.last_frame}
      value={Int(playback.playhead)}
      on.input={playback.go_to(value)}
    />
  </section>
}
