// What's wrong with the movement, and what would mend it.
import icons { Icon }
import ../advising
import ../editor
import ../playback
import ../rules/advice { Suggestion, frames_to_move_hips }
import ../rules/findings { Finding }
import ../rules/frames { Frame }
import ../words
import ./entries { finish_entry, finish_entry_at, put_off_entry }

// The frames of the suggestion that's being pointed at.
pub var considered = List<Frame>()

// A change can remove a suggestion, which then never hears that the pointer or the focus has left.
task forget_preview {
  restart on editor.exercise

  @considered = []
}

pub view Check() {
  steady = editor.solved.count(frame => frame.balance == :steady)

  <section class="check" aria-label="Check" tabindex="-1">
    <header>
      <h2>"Check"</h2>
      <span class="tally muted">"{steady} of {editor.solved.size} frames steady"</span>
    </header>
    if editor.checkup.passes() {
      <div class="all-clear" role="status">
        <Icon name={icons.circle_check}/>
        <strong>"Balanced on every frame"</strong>
        <span class="muted">"Every contact holds. It's ready for a pose strip."</span>
      </div>
    }
    for index, finding in editor.findings key index { <FindingCard finding={finding}/> }
  </section>
}

view FindingCard(finding: Finding) {
  action show_worst() {
    restart if running

    frame = await finish_entry_at(finding.worst)
    playback.go_to(frame)
  }

  worst = editor.solved.get(finding.worst) else return

  <article class="problem" class.mild={finding.fault is :unsteady(_) and worst.balance == :wobbly}>
    <button class="plain" on.mousedown={put_off_entry(event)} on.click={show_worst()}>
      <strong>{words.headline(finding, worst)}</strong>
      <span class="period number">{words.period(finding.first, finding.last)}</span>
    </button>
    <p class="muted">{words.explanation(finding, editor.solved)}</p>

    // The search solves many versions of the exercise, so it waits for a drag to end.
    if finding.fault.is_fall() and not editor.has_draft {
      <Offers finding={finding}/>
    }
  </article>
}

view Offers(finding: Finding) {
  match advising.suggestions(finding) {
    none => <p class="looking">"Looking for a way to steady this…"</p>
    some([]) => <p class="no-offer">
      if frames_to_move_hips(editor.exercise, editor.solved, finding).is_empty() {
        "No lean within the limits, or later release, was found to steady this. "
        "Try moving the hips or feet, or adding a contact."
      } else {
        "No move of the hips, lean within the limits, or later release was found to steady this. "
        "Try moving the feet, or adding a contact."
      }
    </p>
    some(suggestions) => for suggestion in suggestions key words.instruction(suggestion.change) {
      <Offer suggestion={suggestion}/>
    }
  }
}

view Offer(suggestion: Suggestion) {
  fn consider() { @considered = suggestion.frames }

  action apply() {
    restart if running

    await finish_entry()
    await advising.apply(words.instruction(suggestion.change))
  }

  instruction = words.instruction(suggestion.change)

  <div class="offer" on.pointerenter={consider()} on.pointerleave={@considered = []}>
    <Icon name={icons.lightbulb}/>
    <p><b>{instruction}</b>" "<span class="muted">{words.outcome(suggestion)}</span></p>
    <button
      class="small primary"
      aria-label="Apply: {instruction}"
      on.mousedown={put_off_entry(event)}
      on.click={apply()}
      on.focus={consider()}
      on.blur={@considered = []}
    >
      "Apply"
    </button>
  </div>
}
