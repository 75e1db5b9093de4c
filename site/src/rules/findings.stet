// Turns the verdicts on single frames into stretches of time in which something is wrong.
import ./balance { Way, safe_margin }
import ./body { Part, Skeleton }
import ./frames { Frame }
import ./geometry { whole }
import ./room { Room, Surface }
import ./timeline { frames_a_second }

pub type Fault = unsteady(Way) | unsupported | out_of_reach(Part) | inside(Surface) | rushed

// `size` says how bad the fault is, and is only compared among faults of one kind.
pub data Flaw { fault: Fault, size: Int }

pub data Finding { fault: Fault, first: Int, last: Int, worst: Int, size: Int }

pub fn Finding.covers(self, frame: Int) -> Bool { @first <= frame <= @last }

// The findings are in the order that they begin.
pub fn review(frames: [Frame], room: Room) -> List<Finding> {
  var findings = List<Finding>()
  for number in 0..frames.size {
    for flaw in flaws_at(frames, number, room) { note(edit findings, number, flaw) }
  }

  findings
}

fn note(edit findings: List<Finding>, number: Int, flaw: Flaw) {
  Flaw { fault, size } = flaw
  index = findings.find_last_where(it => it.fault == fault and it.last == number - 1)
    else return findings.push(Finding { fault, first: number, last: number, worst: number, size })
  edit finding = findings[index]
  finding.last = number
  if size > finding.size {
    finding.worst = number
    finding.size = size
  }
}

pub fn flaws_at(frames: [Frame], number: Int, room: Room) -> List<Flaw> {
  frame = frames[number]
  var flaws = List<Flaw>()
  if balance_flaw(frame) is some(flaw) { flaws.push(flaw) }
  for clip in frame.out_of_reach {
    gap = frame.body.place(clip.part).distance_to(clip.anchor(room))
    flaws.push(Flaw { fault: :out_of_reach(clip.part), size: whole(gap) })
  }

  for surface in Surface.all {
    if is_inside(frame.body, surface, room) {
      flaws.push(Flaw { fault: :inside(surface), size: 1 })
    }
  }

  if number > 0 and is_rushed(frames[number - 1], frame) {
    flaws.push(Flaw { fault: :rushed, size: 1 })
  }

  flaws
}

fn balance_flaw(frame: Frame) -> Flaw? {
  if frame.balance == :steady { return none }
  base = frame.base else return Flaw { fault: :unsupported, size: 1 }
  x = frame.center.x
  Flaw { fault: :unsteady(base.nearer_edge(x)), size: safe_margin - base.margin(x) }
}

fn is_inside(body: Skeleton, surface: Surface, room: Room) -> Bool {
  if room.is_inside(surface, body.hips.moved(0, -Part.hips.clearance)) { return true }

  // The feet can tuck under a seat, and the arms hang beside it.
  if surface == :seat { return false }
  body.joints().any(joint => room.is_inside(surface, joint))
}

// The balance check leaves momentum out, so it can't be trusted above these speeds, which are in
// millimeters a second.
const fastest_center = 800
const fastest_part = 3000

fn is_rushed(before: Frame, after: Frame) -> Bool {
  before.center.distance_to(after.center) > F64(fastest_center / frames_a_second)
    or Part.all.any(part => {
      before.body.place(part).distance_to(after.body.place(part))
        > F64(fastest_part / frames_a_second)
    })
}
