// A slowly moving body balances if its center of weight is over what it rests on.
import ./body { Part, heel_setback, sole_length }
import ./room { Room, top_of }
import ./timeline { Clip, place_of }

// A stretch of the room, seen from above, that can take weight.
pub data Support { back: Int, front: Int }

// How far behind and ahead of its joint each part bears weight. A hand is taken to press and never
// to pull, which errs on the safe side.
table bearing(part: Part) -> (Int, Int) {
  :near_foot or :far_foot => (heel_setback, sole_length - heel_setback)
  :hips                   => (100, 100)
  :near_hand or :far_hand => (40, 40)
}

// Whatever hangs over the edge of a step or a seat bears nothing.
pub fn footing(clip: Clip, room: Room) -> Support {
  claim result.back == back_of(clip, room) and result.front == front_of(clip, room)

  // Thin air never holds the figure up, and what's right under a planted joint always does.
  spec top = top_of(clip.surface, room)
  spec joint = place_of(clip, room).0
  claim top.left <= result.back and result.front <= top.right
  claim if joint <= top.right { result.back <= joint <= result.front }

  (behind, ahead) = bearing(clip.part)
  left = room.prop(clip.surface).left
  Support {
    back: left + max(clip.along - behind, 0),
    front: left + min(clip.along + ahead, clip.surface.length),
  }
}

// A sole bears weight from 60 mm behind its ankle to 190 mm ahead, the hips for 100 mm each way and
// a palm for 40, as far as the surface goes. These two share no code or constant with `footing`.
pub spec fn back_of(clip: Clip, room: Room) -> Int {
  behind = match clip.part {
    :near_foot | :far_foot => 60
    :hips => 100
    :near_hand | :far_hand => 40
  }

  max(place_of(clip, room).0 - behind, top_of(clip.surface, room).left)
}

pub spec fn front_of(clip: Clip, room: Room) -> Int {
  ahead = match clip.part {
    :near_foot | :far_foot => 190
    :hips => 100
    :near_hand | :far_hand => 40
  }

  min(place_of(clip, room).0 + ahead, top_of(clip.surface, room).right)
}

// The base of support runs from the hindmost contact to the foremost. Hands can widen one, but
// never make one by themselves.
pub fn base_of(contacts: [Clip], room: Room) -> Support? {
  claim (result is none) == every clip in contacts { clip.part is :near_hand | :far_hand }
  claim if result is some(base) { spans(base, contacts, room) }

  if contacts.all(clip => clip.part.is_hand()) { return none }
  var base = footing(contacts[0], room)
  for done in 1..contacts.size {
    next = footing(contacts[done], room)
    base = Support { back: min(base.back, next.back), front: max(base.front, next.front) }
  }

  base
}

pub spec fn spans(base: Support, contacts: [Clip], room: Room) -> Bool {
  (every clip in contacts { base.back <= back_of(clip, room) })
    and (every clip in contacts { front_of(clip, room) <= base.front })
    and (any clip in contacts { base.back == back_of(clip, room) })
    and (any clip in contacts { base.front == front_of(clip, room) })
}

// How far inside the support x is. It's negative outside.
pub fn Support.margin(self, x: Int) -> Int { min(x - @back, @front - x) }

pub type Way = backward | forward

pub fn Support.nearer_edge(self, x: Int) -> Way {
  if x - @back < @front - x { :backward } else { :forward }
}

// People sway, so a weight that's nearer than this to an edge counts as a wobble.
pub const safe_margin = 20

pub table Balance | label: Str {
  steady          | "Steady"
  wobbly          | "Wobbles"
  toppling        | "Topples"
  unsupported     | "No support"
}

// The verdicts are declared in order, from the best to the worst.
pub fn Balance.is_worse_than(self, other: Balance) -> Bool { Int(self) > Int(other) }

pub fn balance_over(base: Support?, x: Int) -> Balance {
  margin = (base else return :unsupported).margin(x)
  if margin >= safe_margin { :steady } else if margin >= 0 { :wobbly } else { :toppling }
}

test "the verdict changes at each edge, and 20 mm inside it" {
  base = Support { back: 100, front: 350 }
  verdicts = [99, 100, 119, 120, 330, 331, 350, 351].map(x => balance_over(base, x).name)
  expect verdicts.join(" ") == "toppling wobbly wobbly steady steady wobbly wobbly toppling"
}

test "a heel that hangs off the step bears nothing" {
  clip = Clip { part: :near_foot, surface: :step, along: 10, first: 0, last: 0 }
  expect footing(clip, Room {}) == Support { back: 1400, front: 1600 }
}
