// How the page words its times and verdicts.
import ./rules/frames { Frame }
import ./rules/timeline { seconds }

pub fn time(frame: Int) -> Text { "{seconds(frame).to_fixed(2)} s" }

pub fn centimeters(millimeters: Int) -> Text { "{(F64(millimeters) / 10.0).to_fixed(1)} cm" }

pub fn verdict(frame: Frame) -> Text {
  if frame.balance != :steady and frame.base is some(base) {
    return "{frame.balance.label} {base.nearer_edge(frame.center.x).name}"
  }

  frame.balance.label
}

pub fn reason(frame: Frame) -> Text {
  margin = frame.margin() else return "No contact is holding the figure up."
  side = if margin < 0 { "outside" } else { "inside" }
  "The weight is {centimeters(margin.abs())} {side} the support."
}
