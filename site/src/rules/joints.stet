// The figure's joints, and how far each may turn. All are 0 when it stands with its arms down.
import json { Json }
import ./geometry { Point }

// `motion` is what a positive angle means.
pub table Joint | label: Str | motion: Str {
  trunk         | "Trunk"    | "forward"
  hip           | "Hip"      | "bent"
  knee          | "Knee"     | "bent"
  ankle         | "Ankle"    | "toes up"
  shoulder      | "Shoulder" | "raised"
  elbow         | "Elbow"    | "bent"
}

pub type Degrees = Int where -180 <= it <= 180

pub data Range { low: Degrees, high: Degrees } where low <= high

pub fn Range.has(self, angle: F64) -> Bool {
  // The claims about limits call this too, so it has to keep its meaning.
  claim result == (angle >= F64(@low) and angle <= F64(@high))

  F64(@low) <= angle <= F64(@high)
}

pub fn Range.middle(self) -> F64 { F64(@low + @high) / 2.0 }

pub fn Range.nearest(self, angle: F64) -> F64 {
  claim F64(@low) <= result <= F64(@high)
  claim if @has(angle) { result == angle }

  if @has(angle) { angle } else if angle > F64(@high) { F64(@high) } else { F64(@low) }
}

// The most that may be entered, which is about what a very supple person can do.
table widest(joint: Joint) -> Range {
  :trunk    => Range { low: -45, high: 100 }
  :hip      => Range { low: -45, high: 160 }
  :knee     => Range { low: 0, high: 160 }
  :ankle    => Range { low: -70, high: 50 }
  :shoulder => Range { low: -90, high: 180 }
  :elbow    => Range { low: 0, high: 160 }
}

pub data Limits {
  trunk: Range = Range { low: -20, high: 60 },
  hip: Range = Range { low: -25, high: 130 },
  knee: Range = Range { low: 0, high: 135 },
  ankle: Range = Range { low: -45, high: 35 },
  shoulder: Range = Range { low: -60, high: 170 },
  elbow: Range = Range { low: 0, high: 145 },
}

pub Limits is Json

pub fn Limits.range(self, joint: Joint) -> edit Range {
  match joint {
    :trunk => @trunk
    :hip => @hip
    :knee => @knee
    :ankle => @ankle
    :shoulder => @shoulder
    :elbow => @elbow
  }
}

pub fn Limits.are_allowed(self) -> Bool {
  is_allowed(@trunk, :trunk)
    and is_allowed(@hip, :hip)
    and is_allowed(@knee, :knee)
    and is_allowed(@ankle, :ankle)
    and is_allowed(@shoulder, :shoulder)
    and is_allowed(@elbow, :elbow)
}

fn is_allowed(range: Range, joint: Joint) -> Bool {
  widest(joint).low <= range.low and range.high <= widest(joint).high
}

pub fn is_allowed_lean(lean: Int) -> Bool { widest(:trunk).low <= lean <= widest(:trunk).high }

pub fn Joint.nearest_allowed(self, degrees: Int) -> Degrees {
  degrees.clamp(widest(self).low, widest(self).high)
}

// Neither end of a range can pass the other.
pub fn Limits.set_low(edit self, joint: Joint, degrees: Int) {
  edit range = @range(joint)
  range.low = min(max(degrees, widest(joint).low), range.high)
}

pub fn Limits.set_high(edit self, joint: Joint, degrees: Int) {
  edit range = @range(joint)
  range.high = max(min(degrees, widest(joint).high), range.low)
}

// The ankle's angle is to the sole behind the ball, and `toes` is how far they bend up from that.
pub data LegAngles { hip: F64 = 0.0, knee: F64 = 0.0, ankle: F64 = 0.0, toes: F64 = 0.0 }

// The tilt that the sole really has, which a limit may keep from the one that was asked for.
pub fn LegAngles.tilt(self, lean: F64) -> F64 { lean + @knee - @hip - @ankle }

pub data ArmAngles { shoulder: F64 = 0.0, elbow: F64 = 0.0 }

// The near limbs are those on the viewer's side.
pub data Posture {
  hips: Point,
  lean: F64 = 0.0,
  near_leg: LegAngles = LegAngles {},
  far_leg: LegAngles = LegAngles {},
  near_arm: ArmAngles = ArmAngles {},
  far_arm: ArmAngles = ArmAngles {},
}

pub fn Posture.angles(self, joint: Joint) -> List<F64> {
  match joint {
    :trunk => [@lean]
    :hip => [@near_leg.hip, @far_leg.hip]
    :knee => [@near_leg.knee, @far_leg.knee]
    :ankle => [@near_leg.ankle, @far_leg.ankle]
    :shoulder => [@near_arm.shoulder, @far_arm.shoulder]
    :elbow => [@near_arm.elbow, @far_arm.elbow]
  }
}

pub spec fn is_leg_within(leg: LegAngles, limits: Limits) -> Bool {
  limits.hip.has(leg.hip) and limits.knee.has(leg.knee) and limits.ankle.has(leg.ankle)
}

pub spec fn is_arm_within(arm: ArmAngles, limits: Limits) -> Bool {
  limits.shoulder.has(arm.shoulder) and limits.elbow.has(arm.elbow)
}

pub spec fn is_within(posture: Posture, limits: Limits) -> Bool {
  limits.trunk.has(posture.lean)
    and is_leg_within(posture.near_leg, limits)
    and is_leg_within(posture.far_leg, limits)
    and is_arm_within(posture.near_arm, limits)
    and is_arm_within(posture.far_arm, limits)
}
