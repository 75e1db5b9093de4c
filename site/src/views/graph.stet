// A bar for each frame, which shows how far inside or outside its support the weight is.
import ../editor
import ../rules/frames { Frame }
import ./check

// The height is a square root, so that the few centimeters near the edge get most of the room.
fn bar_height(frame: Frame) -> F64 {
  margin = F64((frame.margin() else -144).clamp(-144, 324))
  margin.abs().sqrt().copysign(margin)
}

fn skyline(frames: [Frame]) -> Text {
  "M0 0" + frames.map(frame => "V{(-bar_height(frame)).to_fixed(1)}h1").join("")
}

pub view BalanceGraph() {
  <svg
    class="graph"
    viewBox="0 -19 {editor.solved.size} 32"
    preserveAspectRatio="none"
    aria-hidden="true"
  >
    for index, finding in editor.findings key index {
      <rect
        class="trouble"
        x={finding.first}
        width={finding.last + 1 - finding.first}
        y="-19"
        height="32"
      />
    }
    for frame in editor.solved key frame.number {
      height = bar_height(frame)
      <rect
        class="margin is-{frame.balance.name}"
        x={F64(frame.number) + 0.1}
        width="0.8"
        y={min(-height, 0.0)}
        height={max(height.abs(), 0.6)}
      />
    }
    <path class="edge" d="M0 0H{editor.solved.size}"/>
    if not check.considered.is_empty() { <path class="promise" d={skyline(check.considered)}/> }
  </svg>
}
