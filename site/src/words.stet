// How the page words its times and verdicts.
import ./rules/advice { Change, Suggestion }
import ./rules/findings { Finding }
import ./rules/frames { Frame, slack }
import ./rules/timeline { Clip, seconds }

pub fn time(frame: Int) -> Text { "{seconds(frame).to_fixed(2)} s" }

pub fn centimeters(millimeters: Int) -> Text { "{(F64(millimeters) / 10.0).to_fixed(1)} cm" }

pub fn verdict(frame: Frame) -> Text {
  if frame.balance != :steady and frame.base is some(base) {
    return "{frame.balance.label} {base.nearer_edge(frame.center.x).name}"
  }

  frame.balance.label
}

pub fn reason(frame: Frame) -> Text {
  margin = frame.margin() else return lack_of_support([frame])
  side = if margin < 0 { "outside" } else { "inside" }
  "The weight is {centimeters(margin.abs())} {side} the support."
}

// A hand that's out of reach counts here, since bringing it within reach wouldn't help.
fn lack_of_support(frames: [Frame]) -> Text {
  if frames.any(frame => (frame.planted + frame.out_of_reach).any(clip => clip.part.is_hand())) {
    "Hands alone can't hold the figure up. Plant a foot or the hips."
  } else {
    "No contact is holding the figure up."
  }
}

pub fn period(first: Int, last: Int) -> Text {
  if first == last { time(first) } else { "{seconds(first).to_fixed(2)}–{time(last)}" }
}

pub fn contact(clip: Clip) -> Text { "{clip.part.label} on the {clip.surface.name}" }

pub fn headline(finding: Finding, worst: Frame) -> Text {
  match finding.fault {
    :unsteady(_) | :unsupported => verdict(worst)
    :out_of_reach(part) => "{part.label} out of reach"
    :inside(surface) => "Passes through the {surface.name}"
    :rushed => "Too quick to judge"
  }
}

pub fn explanation(finding: Finding, frames: [Frame]) -> Text {
  worst = frames[finding.worst]
  match finding.fault {
    :unsteady(_) => "It's worst at {time(worst.number)}. {reason(worst)}"
    :unsupported => lack_of_support(frames.filter(it => finding.covers(it.number)))

    // The ankle is as near to its place as a contact has to be, so it's the sole that's astray.
    :out_of_reach(part) if part.is_foot() and finding.size <= slack => if worst.tilt(part) == 0.0 {
      "The sole can't lie flat in its place, so it bears no weight. Check the ankle's limit."
    } else {
      "The foot can't take its tilt in its place, so it bears no weight. Check the ankle's limit."
    }
    :out_of_reach(_) =>
      "The limb's length or limits leave it {centimeters(finding.size)} away, bearing no weight."
    :inside(_) => "Pose the figure clear of it on one of these frames."
    :rushed => "The balance check is for slow movement. Give this part more time."
  }
}

pub fn instruction(change: Change) -> Text {
  match change {
    :hips(frame, ahead, down) => {
      way = if ahead > 0 { "forward" } else { "back" }
      sinking = if down > 0 { " and a little down" } else { "" }
      "Move the hips {ahead.abs() / 10} cm {way}{sinking} at {time(frame)}."
    }
    :lean(frame, from, to) => {
      way = if to > from { "forward" } else { "back" }
      "Lean {way} to {to}° at {time(frame)}, from {from}°."
    }
    :release(clip, last) =>
      "Keep the {contact(clip).lower_ascii()} until {time(last)}, not {time(clip.last)}."
  }
}

expect instruction(:lean(30, 45, -3)) == "Lean back to -3° at 1.50 s, from 45°."
expect instruction(:hips(30, -70, 0)) == "Move the hips 7 cm back at 1.50 s."
expect instruction(:hips(30, -70, 1)) == "Move the hips 7 cm back and a little down at 1.50 s."

pub fn outcome(suggestion: Suggestion) -> Text {
  if suggestion.frames_left == 0 { return "That steadies all of this stretch." }
  "That helps, and leaves {suggestion.frames_left.with_noun("frame")} of this stretch to mend."
}

pub fn file_name(title: Str, extension: Str) -> Text {
  name = if title.is_blank() { "exercise" } else { title.lower_ascii().words().list().join("-") }
  "{name}.{extension}"
}
