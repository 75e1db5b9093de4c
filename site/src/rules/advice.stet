// Looks for a move of the hips, a lean or a later release that steadies the figure. The search only
// proposes changes. Each is solved in full by `vet`, which is the one place that makes a
// Suggestion.
import ./body { measures_within }
import ./checkup { Checkup }
import ./exercise { Exercise, has_same_setting, is_reposed }
import ./findings { Finding, flaws_at }
import ./frames { Frame, is_solution, solve, solve_frame }
import ./geometry { Point }
import ./hip_reach { leg_reach }
import ./joints { is_within }
import ./motion { Motion }
import ./posing { has_same_feet, pose_around_trunk }
import ./shown { shown_pose }
import ./timeline { Clip, Pose, frames_a_second }

part advice/candidates
part advice/promises

// The hips move `ahead` by that many millimeters, or back if it's negative, and sink by `down`.
pub type Change =
  | hips(frame: Int, ahead: Int, down: Int)
  | lean(frame: Int, from: Int, to: Int)
  | release(clip: Clip, last: Int)

// `exercise` and `frames` are as they'd be after the change. `frames_left` counts the finding's
// frames that would still not be steady.
pub data Suggestion { change: Change, exercise: Exercise, frames: List<Frame>, frames_left: Int }

// A search's answer, which may come after the exercise has changed. So it keeps the one that it's
// about, and can only be read by `suggestions_for`.
pub type Advice { exercise: Exercise, finding: Finding, suggestions: List<Suggestion> }
  claim every suggestion in @suggestions { is_made_from(suggestion, @exercise) }

pub fn Advice.new(checkup: Checkup, finding: Finding) -> Advice {
  suggestions = suggest(checkup.exercise, checkup.frames, finding)
  Advice { exercise: checkup.exercise, finding, suggestions }
}

pub fn suggestions_for(found: [Advice], exercise: Exercise, finding: Finding) -> List<Suggestion>? {
  claim (result is not none)
    == any advice in found { advice.finding == finding and advice.exercise == exercise }

  // Nothing that was found for another version is shown, or can bring that version back.
  claim if result is some(suggestions) {
    every suggestion in suggestions { is_made_from(suggestion, exercise) }
  }

  found[try found.find_where(it => it.finding == finding and it.exercise == exercise)].suggestions
}

// A finding that's a fall, with the exercise and the frames that it was found in.
data Fall { exercise: Exercise, frames: [Frame], finding: Finding }

// A cure steadies all of a fall's frames, and a help steadies at least one.
type Goal = cure | help

// Gives at most one change of each kind. One that only helps is left out if another is a cure.
pub fn suggest(exercise: Exercise, frames: [Frame], finding: Finding) -> List<Suggestion> {
  claim every suggestion in result { is_safe(suggestion, exercise, frames, finding) }

  if not finding.fault.is_fall() { return [] }
  fall = Fall { exercise, frames, finding }

  // A search for a cure is far quicker, since it can drop a change at its first unsteady frame.
  cures = fall.search(:cure)
  if cures.is_empty() { fall.search(:help) } else { cures }
}

// Finds the best change of each kind that meets the goal.
fn Fall.search(self, goal: Goal) -> List<Suggestion> {
  claim every suggestion in result { is_safe(suggestion, @exercise, @frames, @finding) }

  var found = List<Suggestion>()
  @add_best(edit found, @hip_moves(), goal)
  @add_best(edit found, @releases(), goal)

  // Beside a move of the hips, a lean that only helps would have the figure bow for nothing.
  if goal == :cure or not found.any(it => it.change is :hips(_, _, _)) {
    @add_best(edit found, @leans(), goal)
  }

  found
}

fn Fall.add_best(self, edit found: List<Suggestion>, changes: [Change], goal: Goal) {
  proved require every change in changes { is_candidate(change, @exercise) }
  proved require every suggestion in found { is_safe(suggestion, @exercise, @frames, @finding) }

  claim every suggestion in found { is_safe(suggestion, @exercise, @frames, @finding) }

  if @best_of(changes, goal) is some(best) { found.push(best) }
}

// The changes come smallest first, so this gives the smallest of those that leave the least wrong.
fn Fall.best_of(self, changes: [Change], goal: Goal) -> Suggestion? {
  proved require every change in changes { is_candidate(change, @exercise) }

  claim if result is some(best) { is_safe(best, @exercise, @frames, @finding) }

  var best: Suggestion? = none
  var most_left = if goal == :cure { 0 } else { @finding.last - @finding.first }
  for change in changes {
    if most_left < 0 { break }
    changed = apply(@exercise, change) else continue
    if not @is_promising(changed, most_left) { continue }
    suggestion = @vet(change, changed) else continue
    most_left = suggestion.frames_left - 1  // A larger change has to do better.
    best = suggestion
  }

  best
}

// This is a quick look at the finding's own frames, to save solving all the rest.
fn Fall.is_promising(self, changed: Exercise, most_left: Int) -> Bool {
  motion = Motion(changed)
  worst = solve_frame(motion, @finding.worst)
  if not @frames[@finding.worst].balance.is_worse_than(worst.balance) { return false }

  // This starts from the end, which is where a hold that's too short leaves frames unsteady.
  var left = 0
  for number in reverse @finding.first..=@finding.last {
    if solve_frame(motion, number).balance != :steady { left += 1 }
    if left > most_left { return false }
  }

  true
}

fn Fall.vet(self, change: Change, changed: Exercise) -> Suggestion? {
  proved require is_candidate(change, @exercise) and changes_only(change, @exercise, changed)

  claim if result is some(vetted) { is_safe(vetted, @exercise, @frames, @finding) }

  after = solve(changed)
  if not (does_as_it_says(change, @frames, after) and is_no_worse(@frames, after)) { return none }
  if after.size.any_below(number => @has_new_fault(after, number)) { return none }
  frames_left = after[@finding.first..@finding.last + 1].count(it => it.balance != :steady)
  Suggestion { change, exercise: changed, frames: after, frames_left }
}

// The solver would quietly stop a lean at a limit, and no such change may be suggested.
fn does_as_it_says(change: Change, before: [Frame], after: [Frame]) -> Bool {
  match change {
    :hips(frame, ahead, down) => 0 <= frame < min(before.size, after.size)
      and after[frame].body.hips == before[frame].body.hips.moved(ahead, -down)
    :lean(frame, _, to) => 0 <= frame < after.size and after[frame].posture.lean == F64(to)
    :release(_, _) => true
  }
}

fn is_no_worse(before: [Frame], after: [Frame]) -> Bool {
  claim if result { spoils_nothing(before, after) }

  before.size == after.size and before.size.all_below(number => {
    (was, now) = (before[number], after[number])
    not now.balance.is_worse_than(was.balance)
      and now.out_of_reach.size <= was.out_of_reach.size
      and now.out_of_reach.all(clip => was.out_of_reach.any(it => it.part == clip.part))
  })
}

fn Fall.has_new_fault(self, after: [Frame], number: Int) -> Bool {
  flaws_at(after, number, @exercise.room).any(flaw => {
    not flaws_at(@frames, number, @exercise.room).any(it => it.fault == flaw.fault)
  })
}

fn apply(exercise: Exercise, change: Change) -> Exercise? {
  claim if result is some(changed) { changes_only(change, exercise, changed) }

  var changed = exercise
  match change {
    :hips(frame, _, _) | :lean(frame, _, _) => {
      shown = shown_pose(exercise, frame)
      hips = if change is :hips(_, ahead, down) {
        shown.hips.moved(ahead, -down)
      } else {
        shown.hips
      }

      lean = if change is :lean(_, _, to) { to } else { shown.lean }
      changed.set_pose(frame, pose_around_trunk(exercise, frame, shown, hips, lean))
    }
    :release(clip, last) => {
      if not changed.set_clip(try exercise.clips.find(clip), Clip { ..clip, last }) { return none }
    }
  }

  changed
}
