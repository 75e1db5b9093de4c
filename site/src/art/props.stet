// Draws the furniture.
import ../rules/geometry { Point }
import ../rules/room { Prop, Room, Surface }
import ./shapes { Shape, block, capsule }

const wood = "#c9a27c"
const dark_wood = "#a57f5b"
const steel = "#8fa0ad"
const pale_steel = "#c5cfd6"

// The props that are in the room, from the farthest to the nearest.
pub fn props_in(room: Room) -> List<Surface> {
  [Surface.rail, Surface.step, Surface.seat].filter(surface => room.prop(surface).is_present)
}

pub fn prop_shapes(room: Room, surface: Surface) -> List<Shape> {
  Prop { left, top, .. } = room.prop(surface)
  right = left + surface.length
  match surface {
    :floor => []
    :seat => [
      bar(left + 25, top - 30, left - 5, 18, 18, dark_wood),
      bar(right - 40, top - 30, right - 30, 18, 18, dark_wood),
      bar(left + 25, top - 30, left - 35, top + 430, 18, dark_wood),
      bar(left + 8, top + 220, left - 20, top + 430, 28, wood),
      bar(left + 24, top - 24, right - 24, top - 24, 24, wood),
    ]
    :step => [
      block(left, top, surface.length, top, wood),
      block(left, top, surface.length, 28, dark_wood),
    ]
    :rail => [
      block(left + 70, top - 20, 28, top - 20, pale_steel),
      block(right - 98, top - 20, 28, top - 20, pale_steel),
      bar(left, top - 18, right, top - 18, 18, steel),
    ]
  }
}

fn bar(x1: Int, y1: Int, x2: Int, y2: Int, radius: Int, color: Literal) -> Shape {
  capsule(Point { x: x1, y: y1 }, radius, Point { x: x2, y: y2 }, radius, color)
}
