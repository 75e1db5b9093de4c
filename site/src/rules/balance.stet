// A slowly moving body balances if its center of weight is over what it rests on.
import ./body { Leg, Skeleton, heel_setback, heel_to_ball, sole_length }
import ./room { Room, top_of }
import ./timeline { Clip, place_of }

// A stretch of the room, seen from above, that can take weight.
pub data Support { back: Int, front: Int }

// From where to where a part bears weight, measured ahead of its clip's place. A hand is taken to
// press and never to pull, which errs on the safe side.
fn bearing(clip: Clip, body: Skeleton, top: Int) -> (Int, Int) {
  match clip.part {
    :near_foot => sole_bearing(body.near_leg, top)
    :far_foot => sole_bearing(body.far_leg, top)
    :hips => (-100, 100)
    :near_hand | :far_hand => (-40, 40)
  }
}

// A heel or a tip is lifted once it's over this far above its surface.
const lift = 5

fn sole_bearing(leg: Leg, top: Int) -> (Int, Int) {
  (heel, ball, tip) = (-heel_setback, heel_to_ball - heel_setback, sole_length - heel_setback)
  if leg.heel.y > top + lift { return (ball, tip) }
  if leg.toe.y > top + lift { (heel, heel) } else { (heel, tip) }
}

// Whatever hangs over the edge of a step or a seat bears nothing, and that may be all that's down.
pub fn footing(clip: Clip, body: Skeleton, room: Room) -> Support? {
  claim (result is not none) == has_footing(clip, body, room)
  claim if result is some(support) {
    support.back == back_of(clip, body, room) and support.front == front_of(clip, body, room)
  }

  // Thin air never holds the figure up, and what's right under a planted joint always does, unless
  // that's a foot with one end lifted.
  spec top = top_of(clip.surface, room)
  spec joint = place_of(clip, room).0
  claim if result is some(support) { top.left <= support.back <= support.front <= top.right }
  claim if joint <= top.right
      and not is_heel_up(clip, body, room)
      and not is_tip_up(clip, body, room) {
    result is some(support) and support.back <= joint <= support.front
  }

  prop = room.prop(clip.surface)
  (from, to) = bearing(clip, body, prop.top)
  (back, front) = (max(clip.along + from, 0), min(clip.along + to, clip.surface.length))
  if back > front { return none }
  Support { back: prop.left + back, front: prop.left + front }
}

// A sole bears weight from 60 mm behind a level ankle to 190 mm ahead, the hips for 100 mm each way
// and a palm for 40, as far as the surface goes. With its heel up, a sole begins at the ball, 120
// mm ahead, and with its tip up it ends at the heel. These share no code or constant with
// `footing`.
pub spec fn back_of(clip: Clip, body: Skeleton, room: Room) -> Int {
  behind = match clip.part {
    :near_foot | :far_foot => if is_heel_up(clip, body, room) { -120 } else { 60 }
    :hips => 100
    :near_hand | :far_hand => 40
  }

  max(place_of(clip, room).0 - behind, top_of(clip.surface, room).left)
}

pub spec fn front_of(clip: Clip, body: Skeleton, room: Room) -> Int {
  is_on_heel = is_tip_up(clip, body, room) and not is_heel_up(clip, body, room)
  ahead = match clip.part {
    :near_foot | :far_foot => if is_on_heel { -60 } else { 190 }
    :hips => 100
    :near_hand | :far_hand => 40
  }

  min(place_of(clip, room).0 + ahead, top_of(clip.surface, room).right)
}

pub spec fn has_footing(clip: Clip, body: Skeleton, room: Room) -> Bool {
  back_of(clip, body, room) <= front_of(clip, body, room)
}

spec fn is_heel_up(clip: Clip, body: Skeleton, room: Room) -> Bool {
  height = top_of(clip.surface, room).height
  (clip.part is :near_foot and body.near_leg.heel.y - height > 5)
    or (clip.part is :far_foot and body.far_leg.heel.y - height > 5)
}

spec fn is_tip_up(clip: Clip, body: Skeleton, room: Room) -> Bool {
  height = top_of(clip.surface, room).height
  (clip.part is :near_foot and body.near_leg.toe.y - height > 5)
    or (clip.part is :far_foot and body.far_leg.toe.y - height > 5)
}

// The base of support runs from the hindmost contact to the foremost. Hands can widen one, but
// never make one by themselves.
pub fn base_of(contacts: [Clip], body: Skeleton, room: Room) -> Support? {
  proved require every clip in contacts { has_footing(clip, body, room) }

  claim (result is none) == every clip in contacts { clip.part is :near_hand | :far_hand }
  claim if result is some(base) { spans(base, contacts, body, room) }

  if contacts.all(clip => clip.part.is_hand()) { return none }
  var base = footing(contacts[0], body, room) else panic("each has a footing")
  for done in 1..contacts.size {
    next = footing(contacts[done], body, room) else panic("each has a footing")
    base = Support { back: min(base.back, next.back), front: max(base.front, next.front) }
  }

  base
}

pub spec fn spans(base: Support, contacts: [Clip], body: Skeleton, room: Room) -> Bool {
  (every clip in contacts { base.back <= back_of(clip, body, room) })
    and (every clip in contacts { front_of(clip, body, room) <= base.front })
    and (any clip in contacts { base.back == back_of(clip, body, room) })
    and (any clip in contacts { base.front == front_of(clip, body, room) })
}

// How far inside the support x is. It's negative outside.
pub fn Support.margin(self, x: Int) -> Int { min(x - @back, @front - x) }

pub type Way = backward | forward

pub fn Support.nearer_edge(self, x: Int) -> Way {
  if x - @back < @front - x { :backward } else { :forward }
}

// People sway, so a weight that's nearer than this to an edge counts as a wobble.
pub const safe_margin = 20

pub table Balance | label: Str {
  steady          | "Steady"
  wobbly          | "Wobbles"
  toppling        | "Topples"
  unsupported     | "No support"
}

// The verdicts are declared in order, from the best to the worst.
pub fn Balance.is_worse_than(self, other: Balance) -> Bool { Int(self) > Int(other) }

pub fn balance_over(base: Support?, x: Int) -> Balance {
  margin = (base else return :unsupported).margin(x)
  if margin >= safe_margin { :steady } else if margin >= 0 { :wobbly } else { :toppling }
}

test "the verdict changes at each edge, and 20 mm inside it" {
  base = Support { back: 100, front: 350 }
  verdicts = [99, 100, 119, 120, 330, 331, 350, 351].map(x => balance_over(base, x).name)
  expect verdicts.join(" ") == "toppling wobbly wobbly steady steady wobbly wobbly toppling"
}
