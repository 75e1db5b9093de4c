// Looks for a move of the hips, a lean or a later release that steadies the figure. The search only
// proposes changes. Each is solved in full by `vet`, which is the one place that makes a
// Suggestion.
import ./body { measures_within }
import ./checkup { Checkup }
import ./exercise { Exercise, has_same_setting, is_reposed }
import ./findings { Finding, flaws_at }
import ./frames { Frame, is_solution, solve, solve_frame }
import ./geometry { Point }
import ./hip_reach { leg_reach }
import ./joints { is_within }
import ./motion { Motion }
import ./posing { has_same_feet, pose_around_trunk }
import ./shown { shown_pose }
import ./timeline { Clip, Pose, frames_a_second }

// The hips move `ahead` by that many millimeters, or back if it's negative, and sink by `down`.
pub type Change =
  | hips(frame: Int, ahead: Int, down: Int)
  | lean(frame: Int, from: Int, to: Int)
  | release(clip: Clip, last: Int)

// `exercise` and `frames` are as they'd be after the change. `frames_left` counts the finding's
// frames that would still not be steady.
pub data Suggestion { change: Change, exercise: Exercise, frames: List<Frame>, frames_left: Int }

// A search's answer, which may come after the exercise has changed. So it keeps the one that it's
// about, and can only be read by `suggestions_for`.
pub type Advice { exercise: Exercise, finding: Finding, suggestions: List<Suggestion> }
  claim every suggestion in @suggestions { is_made_from(suggestion, @exercise) }

pub fn Advice.new(checkup: Checkup, finding: Finding) -> Advice {
  suggestions = suggest(checkup.exercise, checkup.frames, finding)
  Advice { exercise: checkup.exercise, finding, suggestions }
}

pub fn suggestions_for(found: [Advice], exercise: Exercise, finding: Finding) -> List<Suggestion>? {
  claim (result is not none)
    == any advice in found { advice.finding == finding and advice.exercise == exercise }

  // Nothing that was found for another version is shown, or can bring that version back.
  claim if result is some(suggestions) {
    every suggestion in suggestions { is_made_from(suggestion, exercise) }
  }

  found[try found.find_where(it => it.finding == finding and it.exercise == exercise)].suggestions
}

spec fn is_made_from(suggestion: Suggestion, exercise: Exercise) -> Bool {
  starts_from(suggestion.change, exercise)
    and changes_only(suggestion.change, exercise, suggestion.exercise)
    and is_solution(suggestion.frames, suggestion.exercise)
}

data Problem { exercise: Exercise, frames: [Frame], finding: Finding }

// Gives at most one change of each kind. One that only helps is left out if another is a cure.
pub fn suggest(exercise: Exercise, frames: [Frame], finding: Finding) -> List<Suggestion> {
  claim every suggestion in result { is_safe(suggestion, exercise, frames, finding) }

  if not finding.fault.is_fall() { return [] }
  problem = Problem { exercise, frames, finding }

  // A search for a cure is far quicker, since it can drop a change at its first unsteady frame.
  cures = problem.search(1)
  if cures.is_empty() { problem.search(finding.last - finding.first + 1) } else { cures }
}

// Finds the best change of each kind that leaves fewer than this many frames to mend.
fn Problem.search(self, fewer_than: Int) -> List<Suggestion> {
  claim every suggestion in result { is_safe(suggestion, @exercise, @frames, @finding) }

  var found = List<Suggestion>()
  @add_best(edit found, @hip_moves(), fewer_than)

  // Beside a move of the hips, a lean that only helps would have the figure bow for nothing.
  wants_lean = found.is_empty() or fewer_than == 1
  @add_best(edit found, @releases(), fewer_than)
  if wants_lean { @add_best(edit found, @leans(), fewer_than) }
  found
}

fn Problem.add_best(self, edit found: List<Suggestion>, changes: [Change], fewer_than: Int) {
  proved require every change in changes { starts_from(change, @exercise) }
  proved require every suggestion in found { is_safe(suggestion, @exercise, @frames, @finding) }

  claim every suggestion in found { is_safe(suggestion, @exercise, @frames, @finding) }

  if @best_of(changes, fewer_than) is some(best) { found.push(best) }
}

spec fn is_safe(
  suggestion: Suggestion,
  exercise: Exercise,
  before: [Frame],
  finding: Finding,
) -> Bool {
  after = suggestion.frames
  is_made_from(suggestion, exercise)
    and (every frame in after { is_within(frame.posture, exercise.limits) })
    and (every frame in after { measures_within(frame.body, exercise.limits) })
    and (if suggestion.change is :lean(frame, _, to) {
      0 <= frame < after.size and after[frame].posture.lean == F64(to)
    })
    and (if suggestion.change is :hips(frame, ahead, down) {
      0 <= frame < after.size
        and frame < before.size
        and after[frame].body.hips.x == before[frame].body.hips.x + ahead
        and after[frame].body.hips.y == before[frame].body.hips.y - down
    })
    and spoils_nothing(before, after)
    and 0 <= finding.first <= finding.last + 1 <= after.size
    and suggestion.frames_left
      == after[finding.first..finding.last + 1].count(it => it.balance != :steady)
    and if suggestion.frames_left == 0 {
      every number in finding.first..=finding.last { after[number].balance is :steady }
    }
}

// A lean is from the one that's shown, and a release is of a real contact and really is later.
// The hips are free, and move by 1 to 15 whole centimeters. They never rise, or sink by over 3 cm.
spec fn starts_from(change: Change, exercise: Exercise) -> Bool {
  match change {
    :hips(frame, ahead, down) => 10 <= ahead.abs() <= 150
      and ahead % 10 == 0
      and 0 <= down <= 30
      and every clip in exercise.clips {
        not (clip.part is :hips and clip.first <= frame <= clip.last)
      }
    :lean(frame, from, _) => from == shown_pose(exercise, frame).lean
    :release(clip, last) => exercise.clips.has(clip) and clip.last < last
  }
}

spec fn changes_only(change: Change, before: Exercise, after: Exercise) -> Bool {
  opaque

  match change {
    :hips(frame, ahead, down) => is_reposed(after, before, frame) and every keyframe in after.keys {
      if keyframe.frame == frame {
        only_moves_hips(keyframe.pose, shown_pose(before, frame), ahead, down)
          and spares_feet(keyframe.pose, before, frame)
      }
    }
    :lean(frame, _, to) => is_reposed(after, before, frame) and every keyframe in after.keys {
      if keyframe.frame == frame {
        only_leans(keyframe.pose, shown_pose(before, frame), to)
          and spares_feet(keyframe.pose, before, frame)
      }
    }
    :release(clip, last) => has_same_setting(after, before)
      and after.keys == before.keys
      and only_releases(after.clips, before.clips, clip, last)
  }
}

// The hands go along with the shoulders. That takes a sine, so it's only tested.
spec fn only_leans(pose: Pose, shown: Pose, to: Int) -> Bool {
  pose.lean == to and pose.hips == shown.hips
}

// A pose can't hold a place that's over 10 m away.
spec fn only_moves_hips(pose: Pose, shown: Pose, ahead: Int, down: Int) -> Bool {
  pose.lean == shown.lean
    and pose.hips.x == (shown.hips.x + ahead).clamp(-10_000, 10_000)
    and pose.hips.y == (shown.hips.y - down).clamp(-10_000, 10_000)
}

// The feet stay as they were posed, or for a new key pose as they were shown.
spec fn spares_feet(pose: Pose, before: Exercise, frame: Int) -> Bool {
  has_same_feet(pose, before.key_pose(frame) else shown_pose(before, frame))
}

spec fn only_releases(after: [Clip], before: [Clip], clip: Clip, last: Int) -> Bool {
  after.size == before.size and every index, was in before {
    now = after[index]
    now == Clip { ..was, last: now.last } and now.last == if was == clip { last } else { was.last }
  }
}

// No frame's verdict gets worse, and no frame loses a contact that it had.
spec fn spoils_nothing(before: [Frame], after: [Frame]) -> Bool {
  before.size == after.size and every number, frame in before {
    (frame.balance is not :steady or after[number].balance is :steady)
      and (frame.balance is not :wobbly or after[number].balance is :steady | :wobbly)
      and (frame.balance is :unsupported or after[number].balance is not :unsupported)
      and after[number].out_of_reach.size <= frame.out_of_reach.size
      and loses_no_contact(frame, after[number])
  }
}

// Only counting the missed contacts would allow a lean that reaches a rail but pulls a foot loose.
spec fn loses_no_contact(before: Frame, after: Frame) -> Bool {
  every clip in after.out_of_reach {
    any was in before.out_of_reach { was.part == clip.part }
  }
}

// The solver would quietly stop a lean at a limit, and no such change may be suggested.
fn does_as_it_says(change: Change, before: [Frame], after: [Frame]) -> Bool {
  match change {
    :hips(frame, ahead, down) => 0 <= frame < min(before.size, after.size)
      and after[frame].body.hips == before[frame].body.hips.moved(ahead, -down)
    :lean(frame, _, to) => 0 <= frame < after.size and after[frame].posture.lean == F64(to)
    :release(_, _) => true
  }
}

// The changes come smallest first, so this gives the smallest of those that leave the least wrong.
fn Problem.best_of(self, changes: [Change], fewer_than: Int) -> Suggestion? {
  proved require every change in changes { starts_from(change, @exercise) }

  claim if result is some(best) { is_safe(best, @exercise, @frames, @finding) }

  var best: Suggestion? = none
  var fewest_left = fewer_than
  for change in changes {
    if fewest_left == 0 { break }
    changed = apply(@exercise, change) else continue
    if not @is_promising(changed, fewest_left) { continue }
    suggestion = @vet(change, changed) else continue
    fewest_left = suggestion.frames_left
    best = suggestion
  }

  best
}

// This is a quick look at the finding's own frames, to save solving all the rest.
fn Problem.is_promising(self, changed: Exercise, fewest_left: Int) -> Bool {
  motion = Motion(changed)
  worst = solve_frame(motion, @finding.worst)
  if not @frames[@finding.worst].balance.is_worse_than(worst.balance) { return false }

  // This starts from the end, which is where a hold that's too short leaves frames unsteady.
  var left = 0
  for number in reverse @finding.first..=@finding.last {
    if solve_frame(motion, number).balance != :steady { left += 1 }
    if left >= fewest_left { return false }
  }

  true
}

fn Problem.vet(self, change: Change, changed: Exercise) -> Suggestion? {
  proved require starts_from(change, @exercise) and changes_only(change, @exercise, changed)

  claim if result is some(vetted) { is_safe(vetted, @exercise, @frames, @finding) }

  after = solve(changed)
  if not (does_as_it_says(change, @frames, after) and is_no_worse(@frames, after)) { return none }
  if after.size.any_below(number => @has_new_fault(after, number)) { return none }
  frames_left = after[@finding.first..@finding.last + 1].count(it => it.balance != :steady)
  Suggestion { change, exercise: changed, frames: after, frames_left }
}

fn is_no_worse(before: [Frame], after: [Frame]) -> Bool {
  claim if result { spoils_nothing(before, after) }

  before.size == after.size and before.size.all_below(number => {
    (was, now) = (before[number], after[number])
    not now.balance.is_worse_than(was.balance)
      and now.out_of_reach.size <= was.out_of_reach.size
      and now.out_of_reach.all(clip => was.out_of_reach.any(it => it.part == clip.part))
  })
}

fn Problem.has_new_fault(self, after: [Frame], number: Int) -> Bool {
  flaws_at(after, number, @exercise.room).any(flaw => {
    not flaws_at(@frames, number, @exercise.room).any(it => it.fault == flaw.fault)
  })
}

fn apply(exercise: Exercise, change: Change) -> Exercise? {
  claim if result is some(changed) { changes_only(change, exercise, changed) }

  var changed = exercise
  match change {
    :hips(frame, ahead, down) => {
      shown = shown_pose(exercise, frame)
      hips = shown.hips.moved(ahead, -down)
      changed.set_pose(frame, pose_around_trunk(exercise, frame, shown, hips, shown.lean))
    }
    :lean(frame, _, to) => {
      shown = shown_pose(exercise, frame)
      changed.set_pose(frame, pose_around_trunk(exercise, frame, shown, shown.hips, to))
    }
    :release(clip, last) => {
      if not changed.set_clip(try exercise.clips.find(clip), Clip { ..clip, last }) { return none }
    }
  }

  changed
}

// Tries holding on with each contact that ended during the finding, or in the second before it.
fn Problem.releases(self) -> List<Change> {
  claim every change in result { starts_from(change, @exercise) }

  earliest = @finding.first - frames_a_second
  ended = @exercise.clips.filter(clip => earliest <= clip.last < @finding.worst)
  var changes = List<Change>()
  for last in @finding.worst..=min(@finding.last + frames_a_second, @exercise.last_frame) {
    for clip in ended {
      if not skips_a_move(@exercise, clip, last) { changes.push(:release(clip, last)) }
    }
  }

  changes
}

// A move that's cut short by this many millimeters, or fewer, is still the same move.
const shortfall = 50.0

// A clip overrides the key poses that it covers, so staying seated would steady any rise. The hips
// or a foot have to get as far after the hold as in it. A hand may hold on while the body moves.
fn skips_a_move(exercise: Exercise, clip: Clip, last: Int) -> Bool {
  if clip.part.is_hand() { return false }
  anchor = clip.anchor(exercise.room)
  later = exercise.clips.filter(it => it.part == clip.part and it.first > clip.last)
  landing = later.min_by(it => it.first)
  var skipped = 0.0, kept = landing.map(it => it.anchor(exercise.room).distance_to(anchor)) else 0.0
  for keyframe in exercise.keys {
    if keyframe.frame <= clip.last { continue }
    if landing is some(next) and keyframe.frame >= next.first { break }

    // A foot that's held still takes its tilt, so that much of the move isn't skipped.
    held = clip.target(exercise.room, F64(keyframe.pose.tilt(clip.part))).point()
    distance = held.distance_to(keyframe.pose.place(clip.part))
    if keyframe.frame <= last {
      skipped = max(skipped, distance)
    } else {
      kept = max(kept, distance)
    }
  }

  skipped > kept + shortfall
}

// A pose is changed on the key poses around the worst frame, and then on that frame itself, which
// takes a new key pose.
fn frames_to_pose(exercise: Exercise, worst: Int) -> List<Int> {
  keys = exercise.keys[..]
  neighbors = [keys.last_where(it => it.frame <= worst), keys.first_where(it => it.frame > worst)]
  var frames = neighbors.filter_map(neighbor => neighbor.map(it => Int(it.frame)))
  if not frames.has(worst) { frames.push(worst) }
  frames
}

// The hips are tried where they're free, if the figure tips over a planted foot that's tilted.
pub fn frames_to_move_hips(exercise: Exercise, frames: [Frame], finding: Finding) -> List<Int> {
  worst = frames[finding.worst]
  is_tilted =
    exercise.clips.any(clip => clip.is_active(finding.worst) and worst.tilt(clip.part) != 0.0)
  if finding.fault is not :unsteady(_) or not is_tilted { return [] }
  frames_to_pose(exercise, finding.worst).filter(frame => exercise.clip_at(:hips, frame) is none)
}

// Tries moving the hips away from the fall.
fn Problem.hip_moves(self) -> List<Change> {
  claim every change in result { starts_from(change, @exercise) }

  step = if @finding.fault == :unsteady(:backward) { 10 } else { -10 }
  frames_to_move_hips(@exercise, @frames, @finding).flat_map(frame => @hip_moves_at(frame, step))
}

// The hips may sink by this many millimeters.
const deepest_sink = 30

// A foot that's already out of reach is no reason to sink. A new key pose rounds its frame's tilts,
// so the ankles go by the pose's.
fn Problem.hip_moves_at(self, frame: Int, step: Int) -> List<Change> {
  proved require step.abs() == 10 and @exercise.clip_at(:hips, frame) is none

  claim every change in result { starts_from(change, @exercise) }

  pose = shown_pose(@exercise, frame)
  feet = @frames[frame].planted.filter(it => it.part.is_foot())
  ankles = feet.map(it => it.target(@exercise.room, F64(pose.tilt(it.part))).point())
  var changes = List<Change>()
  for centimeters in 1..=15 {
    ahead = step * centimeters
    down = least_sink(pose.hips.moved(ahead, 0), ankles) else continue
    changes.push(:hips(frame, ahead, down))
  }

  changes
}

fn least_sink(hips: Point, ankles: [Point]) -> Int? {
  // The legs are long enough at this depth and at none that's less, so the hips stay level if they
  // can. There's no answer only if 3 cm isn't enough.
  claim if result is some(down) { 0 <= down <= 30 and are_in_reach(ankles, hips, down) }
  claim every depth in 0..(result else 31) { not are_in_reach(ankles, hips, depth) }

  for down in 0..=deepest_sink {
    if ankles.all(it => leg_spans(hips.x - it.x, hips.y - down - it.y)) { return down }
  }

  none
}

fn leg_spans(across: Int, up: Int) -> Bool { across * across + up * up <= leg_reach * leg_reach }

spec fn are_in_reach(ankles: [Point], hips: Point, depth: Int) -> Bool {
  every ankle in ankles {
    (across, up) = (hips.x - ankle.x, hips.y - depth - ankle.y)
    across * across + up * up <= 829 * 829
  }
}

// Tries leaning away from the fall.
fn Problem.leans(self) -> List<Change> {
  claim every change in result { starts_from(change, @exercise) }

  :unsteady(way) = @finding.fault else return []
  step = if way == :backward { 2 } else { -2 }
  frames_to_pose(@exercise, @finding.worst).flat_map(frame => @leans_at(frame, step))
}

fn Problem.leans_at(self, frame: Int, step: Int) -> List<Change> {
  claim every change in result { starts_from(change, @exercise) }

  from = Int(shown_pose(@exercise, frame).lean)
  range = @exercise.limits.trunk
  limit = if step > 0 { range.high } else { range.low }
  var changes = List<Change>(), to = from
  while to != limit {
    to = (to + step).clamp(range.low, range.high)
    changes.push(:lean(frame, from, to))
  }

  changes
}
