// Turns the verdicts on single frames into stretches of time in which something is wrong.
import ./balance { Way, safe_margin }
import ./body { Part, Skeleton }
import ./frames { Frame }
import ./geometry { whole }
import ./room { Room, Surface }
import ./timeline { frames_a_second }

pub type Fault = unsteady(Way) | unsupported | out_of_reach(Part) | inside(Surface) | rushed

pub fn Fault.is_fall(self) -> Bool { self is :unsteady(_) | :unsupported }

// `size` says how bad the fault is, and is only compared among faults of one kind.
pub data Flaw { fault: Fault, size: Int }

pub data Finding { fault: Fault, first: Int, last: Int, worst: Int, size: Int }

pub fn Finding.covers(self, frame: Int) -> Bool { @first <= frame <= @last }

// The findings are in the order that they begin.
pub fn review(frames: [Frame], room: Room) -> List<Finding> {
  claim is_fair_review(result, frames)

  // However the faults are told apart, no fall and no missed contact goes unlisted.
  claim every number, frame in frames {
    frame.balance is :steady
      or lists(result, :unsupported, number)
      or lists(result, :unsteady(:backward), number)
      or lists(result, :unsteady(:forward), number)
  }

  claim every number, frame in frames {
    every clip in frame.out_of_reach { lists(result, :out_of_reach(clip.part), number) }
  }

  var findings = List<Finding>()
  for number in 0..frames.size {
    note_all(edit findings, number, flaws_at(frames, number, room))
  }

  findings
}

fn note_all(edit findings: List<Finding>, number: Size, flaws: [Flaw]) {
  proved require all_end_before(findings, number + 1)

  claim all_end_before(findings, number + 1)
  claim every fault: Fault {
    every frame: Int {
      lists(findings, fault, frame)
        == (lists(old findings, fault, frame) or (frame == number and has_fault(flaws, fault)))
    }
  }

  for flaw in flaws { note(edit findings, number, flaw) }
}

fn note(edit findings: List<Finding>, number: Size, flaw: Flaw) {
  proved require all_end_before(findings, number + 1)

  claim all_end_before(findings, number + 1)
  claim every kind: Fault {
    every frame: Int {
      lists(findings, kind, frame)
        == (lists(old findings, kind, frame) or (frame == number and kind == flaw.fault))
    }
  }

  Flaw { fault, size } = flaw
  index = findings.find_last_where(it => it.fault == fault and it.last == number - 1)
    else return findings.push(Finding { fault, first: number, last: number, worst: number, size })
  edit finding = findings[index]
  finding.last = number
  if size > finding.size {
    finding.worst = number
    finding.size = size
  }
}

pub fn flaws_at(frames: [Frame], number: Int, room: Room) -> List<Flaw> {
  claim every fault: Fault {
    is_warning(fault) or has_fault(result, fault) == suffers(frames[number], fault)
  }

  frame = frames[number]
  var flaws = List<Flaw>()
  if balance_flaw(frame) is some(flaw) { flaws.push(flaw) }
  for clip in frame.out_of_reach {
    gap = frame.body.place(clip.part).distance_to(frame.target(clip, room))
    flaws.push(Flaw { fault: :out_of_reach(clip.part), size: whole(gap) })
  }

  for surface in Surface.all {
    if is_inside(frame.body, surface, room) {
      flaws.push(Flaw { fault: :inside(surface), size: 1 })
    }
  }

  if number > 0 and is_rushed(frames[number - 1], frame) {
    flaws.push(Flaw { fault: :rushed, size: 1 })
  }

  flaws
}

fn balance_flaw(frame: Frame) -> Flaw? {
  if frame.balance == :steady { return none }
  base = frame.base else return Flaw { fault: :unsupported, size: 1 }
  x = frame.center.x
  Flaw { fault: :unsteady(base.nearer_edge(x)), size: safe_margin - base.margin(x) }
}

fn is_inside(body: Skeleton, surface: Surface, room: Room) -> Bool {
  if room.is_inside(surface, body.hips.moved(0, -Part.hips.clearance)) { return true }

  // The arms hang beside a seat.
  body.trunk_and_legs().any(((from, to)) => room.blocks(surface, from, to))
    or (surface != :seat and body.arms().any(((from, to)) => room.blocks(surface, from, to)))
}

// The balance check leaves momentum out, so it can't be trusted above these speeds, which are in
// millimeters a second.
const fastest_center = 800
const fastest_part = 3000

fn is_rushed(before: Frame, after: Frame) -> Bool {
  before.center.distance_to(after.center) > F64(fastest_center / frames_a_second)
    or Part.all.any(part => {
      before.body.place(part).distance_to(after.body.place(part))
        > F64(fastest_part / frames_a_second)
    })
}

// The rest of this file states the rules that the code above is proved to keep.

// Each finding is about frames that exist, so the page can show its worst one.
pub spec fn is_fair_review(findings: [Finding], frames: [Frame]) -> Bool {
  all_end_before(findings, frames.size)
    and every number, frame in frames { tells_the_truth(findings, number, frame) }
}

spec fn all_end_before(findings: [Finding], end: Int) -> Bool {
  every finding in findings { 0 <= finding.first <= finding.worst <= finding.last < end }
}

// A frame is listed for each fault of balance or reach that it has, and for no other.
spec fn tells_the_truth(findings: [Finding], number: Int, frame: Frame) -> Bool {
  every fault: Fault {
    is_warning(fault) or lists(findings, fault, number) == suffers(frame, fault)
  }
}

pub spec fn holds_throughout(frames: [Frame]) -> Bool {
  every frame in frames { frame.balance is :steady and frame.out_of_reach.is_empty() }
}

pub spec fn has_warning(findings: [Finding]) -> Bool {
  any finding in findings { is_warning(finding.fault) }
}

// The list is empty exactly when every frame is steady and in reach, and there's no warning.
pub proof fn empty_means_sound(findings: [Finding], frames: [Frame]) {
  require is_fair_review(findings, frames)

  claim findings.is_empty() == (holds_throughout(frames) and not has_warning(findings))

  if findings.first() is some(finding) {
    prove lists(findings, finding.fault, finding.first)
  } else {
    prove every number, frame in frames {
      frame.balance is :steady and frame.out_of_reach.is_empty()
    } by {
      prove not suffers(frame, :unsupported)
      prove not suffers(frame, :unsteady(:backward)) and not suffers(frame, :unsteady(:forward))
      prove if frame.out_of_reach.first() is some(clip) {
        not suffers(frame, :out_of_reach(clip.part))
      }
    }
  }
}

// When these two are given is only tested.
spec fn is_warning(fault: Fault) -> Bool { fault is :inside(_) | :rushed }

spec fn suffers(frame: Frame, fault: Fault) -> Bool {
  match fault {
    :unsteady(way) => frame.balance is not :steady
      and frame.base is some(base)
      and (way is :backward) == (2 * frame.center.x < base.back + base.front)
    :unsupported => frame.balance is not :steady and frame.base is none
    :out_of_reach(part) => any clip in frame.out_of_reach { clip.part == part }
    :inside(_) | :rushed => false
  }
}

spec fn lists(findings: [Finding], fault: Fault, frame: Int) -> Bool {
  any finding in findings {
    finding.fault == fault and finding.first <= frame <= finding.last
  }
}

spec fn has_fault(flaws: [Flaw], fault: Fault) -> Bool {
  any flaw in flaws { flaw.fault == fault }
}
