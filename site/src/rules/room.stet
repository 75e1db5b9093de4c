// The room and its furniture, and the places where a hand, a foot or the hips can rest.
import json { Json }
import ./body { Part }
import ./geometry { Point }

pub const room_width = 2400
pub const room_height = 2300

pub table Surface | label: Str | length: Int | lowest: Int | highest: Int {
  floor           | "Floor"    | room_width  | 0           | 0
  seat            | "Seat"     | 440         | 300         | 650
  step            | "Step"     | 520         | 50          | 300
  rail            | "Rail"     | 900         | 650         | 1300
}

pub Surface is Json

pub const furniture: List<Surface> = [:seat, :step, :rail]

pub table can_rest_on(part: Part, surface: Surface) -> Bool {
  _                       | :floor or :step => true
  :near_hand or :far_hand | _               => true
  :hips                   | :seat           => true
  _                       | _               => false
}

pub type Across = Int where 0 <= it <= room_width
pub type Height = Int where 0 <= it <= room_height

// A prop that's been taken out keeps its place, in case it's brought back.
pub data Prop { left: Across, top: Height, is_present: Bool = true }

pub data Room {
  seat: Prop = Prop { left: 300, top: 450, is_present: false },
  step: Prop = Prop { left: 1400, top: 170, is_present: false },
  rail: Prop = Prop { left: 1250, top: 950, is_present: false },
}

pub Room is Json

pub fn Room.prop(self, surface: Surface) -> Prop {
  match surface {
    :floor => Prop { left: 0, top: 0 }
    :seat => @seat
    :step => @step
    :rail => @rail
  }
}

pub spec data Top { left: Int, right: Int, height: Int }

// The claims find a surface by this, and not by `prop` and `length`, so that a slip in those can't
// change the claims too.
pub spec fn top_of(surface: Surface, room: Room) -> Top {
  match surface {
    :floor => Top { left: 0, right: 2400, height: 0 }
    :seat => Top { left: room.seat.left, right: room.seat.left + 440, height: room.seat.top }
    :step => Top { left: room.step.left, right: room.step.left + 520, height: room.step.top }
    :rail => Top { left: room.rail.left, right: room.rail.left + 900, height: room.rail.top }
  }
}

pub fn Room.set(edit self, surface: Surface, prop: Prop) {
  match surface {
    :floor => {}
    :seat => @seat = prop
    :step => @step = prop
    :rail => @rail = prop
  }
}

pub fn Room.offers(self, part: Part, surface: Surface) -> Bool {
  @prop(surface).is_present and can_rest_on(part, surface)
}

// Gives the nearest place for a prop that's inside the room, and at a height that suits it.
pub fn Surface.placed(self, left: Int, top: Int) -> Prop {
  Prop { left: left.clamp(0, room_width - @length), top: top.clamp(@lowest, @highest) }
}

pub fn Surface.nearest_allowed(self, prop: Prop) -> Prop {
  Prop { ..@placed(prop.left, prop.top), is_present: prop.is_present }
}

// This holds of a prop that's been taken out too, since it can be brought back.
pub fn Room.is_allowed(self) -> Bool {
  Surface.seat.allows(@seat) and Surface.step.allows(@step) and Surface.rail.allows(@rail)
}

fn Surface.allows(self, prop: Prop) -> Bool {
  prop.left + @length <= room_width and @lowest <= prop.top <= @highest
}

// Flesh and shoes give a little, so a point is only inside something once it's this deep.
const give = 15

pub fn Room.is_inside(self, surface: Surface, point: Point) -> Bool {
  prop = @prop(surface)
  is_below = prop.is_present and point.y < prop.top - give
  is_over = prop.left + give < point.x < prop.left + surface.length - give
  match surface {
    :floor => is_below
    :seat | :step => is_below and is_over
    :rail => false  // It runs beside the figure.
  }
}

// Feet can tuck under the seat, so only its board stops a bone.
const seat_thickness = 48

// Whether any point of a bone is inside the floor, the step or the seat's board.
pub fn Room.blocks(self, surface: Surface, from: Point, to: Point) -> Bool {
  if surface is :floor | :rail { return @is_inside(surface, from) or @is_inside(surface, to) }
  prop = @prop(surface)
  (left, right, top) = (prop.left + give, prop.left + surface.length - give, prop.top - give)
  (lowest, highest) = (min(from.y, to.y), max(from.y, to.y))
  bottom = if surface == :seat { prop.top - seat_thickness } else { lowest - 1 }
  if not prop.is_present or lowest >= top or highest <= bottom { return false }
  if max(from.x, to.x) <= left or min(from.x, to.x) >= right { return false }

  // The bone's bounds overlap the solid, so it goes through unless every corner is on one side.
  sides = [(left, top), (right, top), (left, bottom), (right, bottom)].map(
    ((x, y)) => (to.x - from.x) * (y - from.y) - (to.y - from.y) * (x - from.x)
  )
  sides.any(it => it < 0) and sides.any(it => it > 0)
}

expect Surface.step.placed(9999, 0) == Prop { left: 1880, top: 50 }

test "a step is solid only while it's in the room" {
  room = Room { step: Prop { left: 1400, top: 170 } }
  expect room.is_inside(:step, Point { x: 1500, y: 100 })
  expect not room.is_inside(:step, Point { x: 1500, y: 160 })
  expect not room.is_inside(:step, Point { x: 1390, y: 100 })
  expect not Room {}.is_inside(:step, Point { x: 1500, y: 100 })
}
