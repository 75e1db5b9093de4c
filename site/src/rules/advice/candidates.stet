part of advice

// The changes that are tried for a fall. Each kind is listed with its smallest changes first.

// A pose is changed on the key poses around the worst frame, and then on that frame itself, which
// takes a new key pose.
fn frames_to_pose(exercise: Exercise, worst: Int) -> List<Int> {
  keys = exercise.keys[..]
  neighbors = [keys.last_where(it => it.frame <= worst), keys.first_where(it => it.frame > worst)]
  var frames = neighbors.filter_map(neighbor => neighbor.map(it => Int(it.frame)))
  if not frames.has(worst) { frames.push(worst) }
  frames
}

// The hips are tried where they're free, if the figure tips over a planted foot that's tilted.
pub fn frames_to_move_hips(exercise: Exercise, frames: [Frame], finding: Finding) -> List<Int> {
  worst = frames[finding.worst]
  is_tilted =
    exercise.clips.any(clip => clip.is_active(finding.worst) and worst.tilt(clip.part) != 0.0)
  if finding.fault is not :unsteady(_) or not is_tilted { return [] }
  frames_to_pose(exercise, finding.worst).filter(frame => exercise.clip_at(:hips, frame) is none)
}

// Tries moving the hips away from the fall.
fn Fall.hip_moves(self) -> List<Change> {
  claim every change in result { is_candidate(change, @exercise) }

  step = if @finding.fault == :unsteady(:backward) { 10 } else { -10 }
  frames_to_move_hips(@exercise, @frames, @finding).flat_map(frame => @hip_moves_at(frame, step))
}

// The hips may sink by this many millimeters.
const deepest_sink = 30

// A foot that's already out of reach is no reason to sink. A new key pose rounds its frame's tilts,
// so the ankles go by the pose's.
fn Fall.hip_moves_at(self, frame: Int, step: Int) -> List<Change> {
  proved require step.abs() == 10 and @exercise.clip_at(:hips, frame) is none

  claim every change in result { is_candidate(change, @exercise) }

  pose = shown_pose(@exercise, frame)
  feet = @frames[frame].planted.filter(it => it.part.is_foot())
  ankles = feet.map(it => it.target(@exercise.room, F64(pose.tilt(it.part))).point())
  var changes = List<Change>()
  for centimeters in 1..=15 {
    ahead = step * centimeters
    down = least_sink(pose.hips.moved(ahead, 0), ankles) else continue
    changes.push(:hips(frame, ahead, down))
  }

  changes
}

fn least_sink(hips: Point, ankles: [Point]) -> Int? {
  // The legs are long enough at this depth and at none that's less, so the hips stay level if they
  // can. There's no answer only if 3 cm isn't enough.
  claim if result is some(down) { 0 <= down <= 30 and are_in_reach(ankles, hips, down) }
  claim every depth in 0..(result else 31) { not are_in_reach(ankles, hips, depth) }

  for down in 0..=deepest_sink {
    if ankles.all(it => leg_spans(hips.x - it.x, hips.y - down - it.y)) { return down }
  }

  none
}

fn leg_spans(across: Int, up: Int) -> Bool { across * across + up * up <= leg_reach * leg_reach }

// Tries holding on with each contact that ended during the finding, or in the second before it.
fn Fall.releases(self) -> List<Change> {
  claim every change in result { is_candidate(change, @exercise) }

  earliest = @finding.first - frames_a_second
  ended = @exercise.clips.filter(clip => earliest <= clip.last < @finding.worst)
  var changes = List<Change>()
  for last in @finding.worst..=min(@finding.last + frames_a_second, @exercise.last_frame) {
    for clip in ended {
      if not skips_a_move(@exercise, clip, last) { changes.push(:release(clip, last)) }
    }
  }

  changes
}

// A move that's cut short by this many millimeters, or fewer, is still the same move.
const shortfall = 50.0

// A clip overrides the key poses that it covers, so staying seated would steady any rise. The hips
// or a foot have to get as far after the hold as in it. A hand may hold on while the body moves.
fn skips_a_move(exercise: Exercise, clip: Clip, last: Int) -> Bool {
  if clip.part.is_hand() { return false }
  anchor = clip.anchor(exercise.room)
  later = exercise.clips.filter(it => it.part == clip.part and it.first > clip.last)
  landing = later.min_by(it => it.first)
  var skipped = 0.0, kept = landing.map(it => it.anchor(exercise.room).distance_to(anchor)) else 0.0
  for keyframe in exercise.keys {
    if keyframe.frame <= clip.last { continue }
    if landing is some(next) and keyframe.frame >= next.first { break }

    // A foot that's held still takes its tilt, so that much of the move isn't skipped.
    held = clip.target(exercise.room, F64(keyframe.pose.tilt(clip.part))).point()
    distance = held.distance_to(keyframe.pose.place(clip.part))
    if keyframe.frame <= last {
      skipped = max(skipped, distance)
    } else {
      kept = max(kept, distance)
    }
  }

  skipped > kept + shortfall
}

// Tries leaning away from the fall.
fn Fall.leans(self) -> List<Change> {
  claim every change in result { is_candidate(change, @exercise) }

  :unsteady(way) = @finding.fault else return []
  step = if way == :backward { 2 } else { -2 }
  frames_to_pose(@exercise, @finding.worst).flat_map(frame => @leans_at(frame, step))
}

fn Fall.leans_at(self, frame: Int, step: Int) -> List<Change> {
  claim every change in result { is_candidate(change, @exercise) }

  from = Int(shown_pose(@exercise, frame).lean)
  range = @exercise.limits.trunk
  limit = if step > 0 { range.high } else { range.low }
  var changes = List<Change>(), to = from
  while to != limit {
    to = (to + step).clamp(range.low, range.high)
    changes.push(:lean(frame, from, to))
  }

  changes
}
