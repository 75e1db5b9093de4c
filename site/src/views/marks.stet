// The pieces of the stage's drawing that only show things.
import ../art/shapes { Shape, line_through }
import ../rules/balance { footing }
import ../rules/frames { Frame }
import ../rules/room { Room }

pub view Shapes(shapes: [Shape]) {
  for index, shape in shapes key index { <path d={shape.path} fill={shape.color}/> }
}

// Where the center of weight is on every frame.
pub view Trail(frames: [Frame]) {
  <g class="trail">
    for frame in frames key frame.number {
      <circle class="is-{frame.balance.name}" cx={frame.center.x} cy={-frame.center.y} r="7"/>
    }
  </g>
}

pub view ContactMarks(frame: Frame, room: Room) {
  for clip in frame.planted key clip.part {
    support = footing(clip, frame.body, room) else continue
    y = -room.prop(clip.surface).top
    <line class="footing" x1={support.back} x2={support.front} y1={y} y2={y}/>
  }
  for clip in frame.out_of_reach key clip.part {
    anchor = frame.target(clip, room)
    <g class="missed">
      <path d={line_through([frame.body.place(clip.part), anchor])}/>
      <circle cx={anchor.x} cy={-anchor.y} r="62"/>
    </g>
  }
}

// The base of support is drawn under the floor, and a plumb line hangs down to it.
pub view BalanceMarks(frame: Frame) {
  (x, y) = (frame.center.x, -frame.center.y)

  <g class="balance is-{frame.balance.name}">
    if frame.base is some(base) {
      width = base.front - base.back
      <rect class="column" x={base.back} y={min(y, 0)} width={width} height={55 - min(y, 0)}/>
      <rect class="base" x={base.back} y="55" width={width} height="26" rx="8"/>

      // A heel bears weight at a point, which a bar can't show.
      if width < 26 {
        <circle class="point" cx={(base.back + base.front) / 2} cy="68" r="13"/>
      }
      <text x={(base.back + base.front) / 2} y="142">"support"</text>
      if frame.balance == :toppling {
        facing = if base.nearer_edge(x) == :forward { 1 } else { -1 }
        <path
          class="fall"
          transform="translate({x} {y}) scale({facing} 1)"
          d="M300 -480q160 10 240 160m-78 -26l78 26l22 -80"
        />
      }
    }
    <line class="plumb" x1={x} x2={x} y1={y} y2="10"/>
    <path class="bob" d="M{x} 55l-22 -46h44Z"/>
    <g class="weight" transform="translate({x} {y})">
      <circle r="36"/>
      <path d="M0 0h36A36 36 0 0 0 0 -36ZM0 0h-36A36 36 0 0 0 0 36Z"/>
    </g>
  </g>
}
