// What's wrong with the movement, and what would mend it.
import icons { Icon }
import ../editor
import ../playback
import ../rules/advice { Suggestion, suggest }
import ../rules/findings { Finding }
import ../rules/frames { Frame }
import ../words

// The frames of the suggestion that's being pointed at.
pub var considered = List<Frame>()

// A change can remove a suggestion, which then never hears that the pointer or the focus has left.
task forget_preview {
  restart on editor.exercise

  @considered = []
}

pub view Check() {
  steady = editor.solved.count(frame => frame.balance == :steady)

  <section class="check" aria-label="Check" tabindex="-1">
    <header>
      <h2>"Check"</h2>
      <span class="tally muted">"{steady} of {editor.solved.size} frames steady"</span>
    </header>
    if editor.checkup.passes() {
      <div class="all-clear" role="status">
        <Icon name={icons.circle_check}/>
        <strong>"Balanced on every frame"</strong>
        <span class="muted">"Every contact holds. It's ready for a pose strip."</span>
      </div>
    }
    for index, finding in editor.problems key index { <Problem finding={finding}/> }
  </section>
}

view Problem(finding: Finding) {
  worst = editor.solved.get(finding.worst) else return

  <article class="problem" class.mild={finding.fault is :unsteady(_) and worst.balance == :wobbly}>
    <button class="plain" on.click={playback.go_to(finding.worst)}>
      <strong>{words.headline(finding, worst)}</strong>
      <span class="period number">{words.period(finding.first, finding.last)}</span>
    </button>
    <p class="muted">{words.explanation(finding, editor.solved)}</p>

    // The search solves many versions of the exercise, so it waits for a drag to end.
    if finding.fault is :unsteady(_) | :unsupported and not editor.has_draft {
      <Advice finding={finding}/>
    }
  </article>
}

view Advice(finding: Finding) {
  live suggestions = suggest(editor.exercise, editor.solved, finding)

  // A press can finish an entry, and so change the suggestions. With this key, a new one gets a new
  // button, and not the rest of that press.
  for suggestion in @suggestions key words.instruction(suggestion.change) {
    <Offer suggestion={suggestion}/>
  }
  if @suggestions.is_empty() {
    <p class="no-offer">
      "No lean within the limits, or later release, was found to steady this. "
      "Try moving the hips or feet, or adding a contact."
    </p>
  }
}

view Offer(suggestion: Suggestion) {
  fn consider() { @considered = suggestion.frames }

  instruction = words.instruction(suggestion.change)

  <div class="offer" on.pointerenter={consider()} on.pointerleave={@considered = []}>
    <Icon name={icons.lightbulb}/>
    <p><b>{instruction}</b>" "<span class="muted">{words.outcome(suggestion)}</span></p>
    <button
      class="small primary"
      aria-label="Apply: {instruction}"
      on.click={editor.replace_with(suggestion.exercise)}
      on.focus={consider()}
      on.blur={@considered = []}
    >
      "Apply"
    </button>
  </div>
}
