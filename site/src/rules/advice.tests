import ./body { Part }
import ./contacts { plant, set_last }
import ./dots { drag }
import ./examples { Example }
import ./findings { review }
import ./furnishing { move_prop }
import ./helpers { at, on_both_feet, on_floor, set_range, standing, standing_with, tilt_both }
import ./joints { Degrees, Joint, Range }
import ./posing { set_lean, set_tilt }
import ./room { Prop, furniture }
import ./timeline { FrameNumber, Pose }

fn advice_on(exercise: Exercise) -> List<Suggestion> {
  frames = solve(exercise)
  suggest(exercise, frames, review(frames, exercise.room)[0])
}

fn is_flawless(exercise: Exercise) -> Bool { review(solve(exercise), exercise.room).is_empty() }

test "rising from a chair takes more lean before the seat is left, and no more than is needed" {
  chair = Example.chair.exercise()
  [suggestion] = advice_on(chair) else panic("expected one suggestion")
  :lean(30, 20, to) = suggestion.change else panic("expected a lean on the second key pose")
  expect is_flawless(suggestion.exercise) and suggestion.exercise.clips == chair.clips
  expect apply(chair, :lean(30, 20, to - 2)) is some(less) and not is_flawless(less)
}

test "stepping up is mended by leaving the back foot down for longer" {
  suggestion = advice_on(Example.step.exercise())[0]
  expect suggestion.change is :release(Clip { part: :far_foot, last: 50, .. }, _)
  expect is_flawless(suggestion.exercise)
}

test "a lean isn't suggested if the trunk or the hip may not go that far" {
  var chair = Example.chair.exercise()
  if each(true, false) {
    set_range(edit chair, :trunk, 0, 25)
  } else {
    set_range(edit chair, :hip, -10, 105)
  }

  expect advice_on(chair).all(it => it.change is :release(_, _))
}

test "a figure that tips forward is told to lean back" {
  var exercise = on_both_feet()
  exercise.set_pose(30, Pose { ..standing, hips: at(1080, 900), lean: 45 })
  exercise.set_pose(60, standing)
  suggestion = advice_on(exercise)[0]
  expect suggestion.change is :lean(30, 45, to) and to < 45
  expect is_flawless(suggestion.exercise)
}

test "a gap between two contacts is closed exactly" {
  left = on_floor(:far_foot, 0, 9)
  suggestions = advice_on(standing_with([left, on_floor(:near_foot, 15, 60)]))
  expect suggestions.map(it => it.change) == [Change.release(left, 14)]
}

test "a fall that spans two key poses is mended by two suggestions" {
  tipped = Pose { ..standing, hips: at(1080, 900), lean: 45 }
  var exercise = on_both_feet()
  for frame in [0, 60] { exercise.set_pose(frame, tipped) }
  first = advice_on(exercise)[0]
  expect first.frames_left == first.frames.count(it => it.balance != :steady)
  expect first.frames_left > 0
  expect is_flawless(advice_on(first.exercise)[0].exercise)
}

test "staying seated until the last moment balances, but is turned down as a rush" {
  chair = Example.chair.exercise()
  frames = solve(chair)
  fall = Fall { exercise: chair, frames, finding: review(frames, chair.room)[0] }
  change = Change.release(chair.clips[0], 65)
  changed = apply(chair, change) else panic("the clip should fit")
  expect solve(changed).all(it => it.balance == :steady)
  expect fall.vet(change, changed) is none
}

test "someone who's rising from a chair isn't told to stay in it" {
  var chair = Example.chair.exercise()
  set_last(edit chair, 0, 66)
  frames = solve(chair)
  fall = review(frames, chair.room).first_where(it => it.fault is :unsteady(_))
    else panic("it should fall")
  expect suggest(chair, frames, fall).map(it => it.change) == [Change.lean(66, 0, 40)]
  expect_best_leans(chair)
}

test "a lean carries the hands along with the shoulders, on a key pose or between two" {
  chair = Example.chair.exercise()
  frame = each(30, 40)
  shown = shown_pose(chair, frame)
  for to in -20..=60 {
    leaned = apply(chair, :lean(frame, shown.lean, to)) else panic("any frame can be posed")
    pose = leaned.keys[leaned.key_at(frame) else panic("it has no key pose")].pose
    for hand in [Part.near_hand, Part.far_hand] {
      (from, now) = (shown.shoulder().point(), pose.shoulder().point())
      expect pose.place(hand) == shown.place(hand).moved(now.x - from.x, now.y - from.y)
    }
  }
}

test "moving the hips carries the hands along, and changes nothing else" {
  (tilt, sinks) = each((30, false), (3, true))
  var exercise = on_both_feet()
  if sinks { drag(edit exercise, 0, :part(:hips), at(1040, 908)) }
  tilt_both(edit exercise, 0, tilt)
  shown = shown_pose(exercise, 0)
  suggestion = advice_on(exercise)[0]
  :hips(0, ahead, down) = suggestion.change else panic("expected the hips to move")
  expect (down > 0) == sinks
  var expected = copy shown
  for part in [Part.hips, Part.near_hand, Part.far_hand] {
    expected.put(part, shown.place(part).moved(ahead, -down))
  }

  expect suggestion.exercise.keys.map(it => it.pose) == [expected]
}

test "planted hips aren't moved, and nor are they for a tilt that isn't on a planted foot" {
  (foot, frame, is_tried) =
    each((Part.near_foot, 30, true), (Part.far_foot, 30, false), (Part.near_foot, 0, false))
  var chair = Example.chair.exercise()
  chair.remove_clip(2)
  set_tilt(edit chair, frame, foot, 5)
  frames = solve(chair)
  fall =
    review(frames, chair.room).first_where(it => it.fault.is_fall()) else panic("it should fall")

  // The hips are on the seat for the key pose on frame 30.
  tried = Fall { exercise: chair, frames, finding: fall }.hip_moves().map(it => {
    :hips(on, ahead, _) = it else panic("expected a move of the hips")
    (on, ahead)
  })

  expected = [66, fall.worst].flat_map(on => List.filled_by(15, i => (on, 10 + 10 * i)))
  expect tried == expected.filter(_ => is_tried)
}

test "the hips aren't tried at all if they're planted on each frame that could be posed" {
  var chair = Example.chair.exercise()
  tilt_both(edit chair, 0, 20)
  fall = Finding { fault: :unsteady(:backward), first: 10, last: 10, worst: 10, size: 1 }
  expect frames_to_move_hips(chair, solve(chair), fall) == []
  set_last(edit chair, 0, 29)
  expect frames_to_move_hips(chair, solve(chair), fall) == [30]
}

// Gives how far the hips would sink on the first frame, for each centimeter that they may move.
fn sinks_for(exercise: Exercise, step: Int) -> List<Int> {
  finding = Finding { fault: :unsteady(:backward), first: 0, last: 0, worst: 0, size: 1 }
  Fall { exercise, frames: solve(exercise), finding }.hip_moves_at(0, step).map(it => {
    :hips(_, _, down) = it else panic("expected a move of the hips")
    down
  })
}

fn astride(near: Int, far: Int, height: Int) -> Exercise {
  var exercise =
    standing_with([on_floor(:near_foot, 0, 60, x: near), on_floor(:far_foot, 0, 60, x: far)])
  exercise.set_pose(0, Pose { ..standing, hips: at(1000, height) })
  exercise
}

// With the ankle 220 mm behind the hips they can be 879 mm up, at 290 mm 856, and at 300 mm 852.
test "the hips sink as little as the trailing leg needs, and by 3 cm at most" {
  (near, far, step) = each((840, 1000, 10), (1000, 840, 10), (1160, 1000, -10))
  expect sinks_for(astride(near, far, 882), step)
    == [0, 0, 0, 0, 1, 3, 6, 9, 12, 15, 19, 22, 26, 30]
  expect sinks_for(astride(near, far, 883), step).size == 13
}

test "the hips don't sink for a foot that's already out of reach, however near it is" {
  exercise = astride(1000, each(700, 100), 880)
  expect solve(exercise)[0].out_of_reach.map(it => it.part) == [Part.far_foot]
  for step in [10, -10] { expect sinks_for(exercise, step) == List.filled(15, 0) }
}

test "a foot that's let go as its heel rises is kept down, since it still rises" {
  var exercise = standing_with([on_floor(:near_foot, 0, 60, x: 850)])
  exercise.set_pose(0, Pose { ..standing, hips: at(1000, 880) })
  set_tilt(edit exercise, 60, :near_foot, 0)
  set_tilt(edit exercise, 30, :near_foot, 35)
  set_last(edit exercise, 0, 9)
  expect advice_on(exercise).map(it => it.change) == [Change.release(exercise.clips[0], 60)]
  expect_best_holds(exercise)
}

// Under 8° the heels barely lift, and a lean can still be the only offer, as the README says.
type Raise = Int where 8 <= it <= 50
type HalfSeconds = Int where 2 <= it <= 6
type RailPlace = Int where it is 900 | 1100 | 1250 | 1400

test "the first offers balance any plain heel raise, with the trunk upright and the heels up" (
  tilt: Raise,
  rising: HalfSeconds,
  lowering: HalfSeconds,
  rail: RailPlace?,
) {
  set_time_limit(120s)
  (top, end) = (10 * rising, 10 * (rising + lowering))
  var exercise = Example.blank.exercise()
  exercise.end_at(end)
  if rail is some(left) {
    exercise.set_prop(:rail, Prop { left, top: 950 })
    plant(edit exercise, :near_hand, 0)
  }

  exercise.set_pose(end, shown_pose(exercise, end))
  tilt_both(edit exercise, top, tilt)
  for _ in 0..8 {
    if is_flawless(exercise) { break }
    expect_best_moves(exercise)
    exercise = advice_on(exercise)[0].exercise
    expect solve(exercise).all(it => it.posture.lean == 0.0)
  }

  raised = shown_pose(exercise, top)
  expect is_flawless(exercise) and raised.near_tilt == tilt and raised.far_tilt == tilt
}

// The rest of this file checks the search against a plain one, which takes no shortcuts.

data Trial { frame: Int, to: Int, down: Int = 0, frames_left: Int }

// Lists each lean in the search's range that cures or helps, the smallest first on each frame.
fn useful_leans(exercise: Exercise, before: [Frame], finding: Finding) -> List<Trial> {
  :unsteady(way) = finding.fault else return []
  keys = exercise.keys.map(it => Int(it.frame))
  sides = [keys.last_where(it => it < finding.worst), keys.first_where(it => it > finding.worst)]
  Range { low, high } = exercise.limits.trunk
  (limit, sign) = if way == :backward { (high, 1) } else { (low, -1) }

  var trials = List<Trial>()
  for frame in sides.filter_map(it => it) + [finding.worst] {
    from = Int(shown_pose(exercise, frame).lean)
    for distance in 1..=(limit - from) * sign {
      to = from + distance * sign
      if distance % 2 != 0 and to != limit { continue }
      after = solve(apply(exercise, :lean(frame, from, to)) else panic("any frame can be posed"))
      frames_left = after.count(it => finding.covers(it.number) and it.balance != :steady)
      is_taken = after[frame].posture.lean.is_near(F64(to), 1e-9)
      helps = frames_left < before.count(it => finding.covers(it.number))
        and before[finding.worst].balance.is_worse_than(after[finding.worst].balance)
      if is_taken and helps and not is_anything_worse(exercise, before, after) {
        trials.push(Trial { frame, to, frames_left })
      }
    }
  }

  trials
}

fn is_anything_worse(exercise: Exercise, before: [Frame], after: [Frame]) -> Bool {
  known = review(before, exercise.room)
  findings = review(after, exercise.room)
  after.any(frame => {
    frame.balance.is_worse_than(before[frame.number].balance) or findings.any(finding => {
      finding.covers(frame.number)
        and not known.any(it => it.covers(frame.number) and it.fault == finding.fault)
    })
  })
}

fn expect_best_leans(exercise: Exercise) {
  frames = solve(exercise)
  for finding in review(frames, exercise.room) {
    suggestions = suggest(exercise, frames, finding)
    offered = suggestions.filter_map(it => {
      :lean(frame, _, to) = it.change else return none
      Trial { frame, to, frames_left: it.frames_left }
    })

    var best = useful_leans(exercise, frames, finding)
    if suggestions.any(it => it.frames_left == 0 or it.change is :hips(_, _, _)) {
      best.retain(it => it.frames_left == 0)
    }

    fewest_left = best.map(it => it.frames_left).min()
    best.retain(it => fewest_left == it.frames_left)

    // The search may pick any frame that has a best lean, and has to offer the smallest there.
    picked = offered.first()?.frame
    expected = best.first_where(it => picked == it.frame) else best.first()
    expect offered == [expected].filter_map(it => it)
  }
}

type Lean = Int where -20 <= it <= 60
type Shift = Int where -150 <= it <= 150

// Small slips are drawn, since a lean seldom mends a wild pose.
test "the best lean is offered, whatever the draft and the limits" (
  example: Example,
  key: u8,
  lean: Lean,
  hips_shift: Shift,
  furniture_shift: Shift,
  limit: (Joint, Degrees)?,
) {
  set_time_limit(120s)
  var exercise = example.exercise()
  for surface in furniture.filter(it => exercise.room.prop(it).is_present) {
    prop = copy exercise.room.prop(surface)
    move_prop(edit exercise, surface, prop.left, prop.top + furniture_shift)
  }

  frame = exercise.keys[Int(key) % exercise.keys.size].frame
  drag(edit exercise, frame, :part(:hips), shown_pose(exercise, frame).hips.moved(hips_shift, 0))
  set_lean(edit exercise, frame, lean)
  if limit is some((joint, most)) { exercise.set_high(joint, most.abs()) }
  expect_best_leans(exercise)
}

test "the best lean is offered after a slip on any key pose of any example" {
  set_time_limit(120s)
  for example in Example.all {
    for keyframe in example.exercise().keys {
      for lean in [-15, 0, 45] {
        var exercise = example.exercise()
        set_lean(edit exercise, keyframe.frame, lean)
        expect_best_leans(exercise)
      }
    }
  }
}

// How far the hips are above the highest place that each planted leg allows, going by Pythagoras.
fn excess_height(exercise: Exercise, frame: Frame, pose: Pose, ahead: Int) -> Int {
  var excess = 0
  for foot in [Part.near_foot, Part.far_foot] {
    clip = exercise.clips[exercise.clip_at(foot, frame.number) else continue]
    if frame.out_of_reach.has(clip) { continue }
    ankle = clip.target(exercise.room, F64(pose.tilt(foot))).point()
    across = pose.hips.x + ahead - ankle.x
    excess = max(excess, pose.hips.y - ankle.y - (829 * 829 - across * across).isqrt())
  }

  excess
}

// Lists each move of the hips that cures or helps, the smallest first on each frame. A trial's `to`
// is how far ahead they go.
fn useful_moves(exercise: Exercise, before: [Frame], finding: Finding) -> List<Trial> {
  :unsteady(way) = finding.fault else return []
  worst = before[finding.worst]
  is_tilted = (worst.near_tilt != 0.0 and exercise.clip_at(:near_foot, worst.number) is not none)
    or (worst.far_tilt != 0.0 and exercise.clip_at(:far_foot, worst.number) is not none)
  keys = exercise.keys.map(it => Int(it.frame))
  sides = [keys.last_where(it => it <= finding.worst), keys.first_where(it => it > finding.worst)]

  var trials = List<Trial>()
  for frame in sides.filter_map(it => it) + [finding.worst] {
    if not is_tilted or exercise.clip_at(:hips, frame) is not none { continue }
    for distance in 10..151 by 10 {
      to = if way == :backward { distance } else { -distance }
      var pose = shown_pose(exercise, frame), moved = copy exercise
      down = excess_height(exercise, before[frame], pose, to)
      if down > 30 { continue }
      posed = copy exercise.keys.first_where(it => it.frame == frame)?.pose else pose
      for part in Part.all {
        goes_along = part == :hips or (part.is_hand() and exercise.clip_at(part, frame) is none)
        pose.put(
          part,
          if goes_along { pose.place(part).moved(to, -down) } else { posed.place(part) },
        )
      }

      moved.set_pose(frame, pose)
      after = solve(moved)
      frames_left = after.count(it => finding.covers(it.number) and it.balance != :steady)
      helps = frames_left < before.count(it => finding.covers(it.number))
        and worst.balance.is_worse_than(after[finding.worst].balance)
      if helps and not is_anything_worse(exercise, before, after) {
        trials.push(Trial { frame, to, down, frames_left })
      }
    }
  }

  trials
}

fn expect_best_moves(exercise: Exercise) {
  frames = solve(exercise)
  for finding in review(frames, exercise.room) {
    suggestions = suggest(exercise, frames, finding)
    offered = suggestions.filter_map(it => {
      :hips(frame, to, down) = it.change else return none
      Trial { frame, to, down, frames_left: it.frames_left }
    })

    var useful = useful_moves(exercise, frames, finding)
    if suggestions.any(it => it.frames_left == 0) { useful.retain(it => it.frames_left == 0) }
    expect offered == [useful.min_by(it => it.frames_left)].filter_map(it => it)
    expect offered.is_empty() or suggestions[0].change is :hips(_, _, _)
  }
}

type Tilt = Int where -20 <= it <= 45

test "the best move of the hips and the best lean are offered, however the feet are tilted" (
  example: Example,
  key: u8,
  near: Tilt,
  far: Tilt,
  hips_shift: Shift,
) {
  set_time_limit(120s)
  var exercise = example.exercise()
  frame = exercise.keys[Int(key) % exercise.keys.size].frame
  drag(edit exercise, frame, :part(:hips), shown_pose(exercise, frame).hips.moved(hips_shift, 0))
  set_tilt(edit exercise, frame, :near_foot, near)
  set_tilt(edit exercise, frame, :far_foot, far)
  expect_best_moves(exercise)
  expect_best_leans(exercise)
}

test "beside a move of the hips, a lean that only helps is left out" {
  var exercise = Example.blank.exercise()
  exercise.set_pose(80, shown_pose(exercise, 80))
  tilt_both(edit exercise, 40, 25)
  frames = solve(exercise)
  leans = useful_leans(exercise, frames, review(frames, exercise.room)[0])
  expect not leans.is_empty() and leans.all(it => it.frames_left > 0)
  expect advice_on(exercise).map(it => it.change) == [Change.hips(0, 150, 18)]
}

test "a figure that's on its heels is told to move its hips back" {
  var exercise = Example.blank.exercise()
  drag(edit exercise, 0, :part(:hips), at(1180, 890))
  drag(edit exercise, 0, :part(:far_foot), at(1210, 80))
  tilt_both(edit exercise, 0, -10)
  suggestion = advice_on(exercise)[0]
  expect suggestion.change is :hips(0, ahead, _) and ahead < 0 and is_flawless(suggestion.exercise)
  expect_best_moves(exercise)
}

data Hold { clip: Clip, last: Int, frames_left: Int }

// How far a part gets from its contact, before it's next planted.
fn travel(exercise: Exercise, frames: [Frame], clip: Clip) -> F64 {
  landings = exercise.clips.filter(it => it.part == clip.part and it.first > clip.last)
  landing = landings.map(it => Int(it.first)).min() else exercise.last_frame
  var farthest = 0.0
  for frame in frames[clip.last..landing + 1] {
    place = frame.body.place(clip.part)
    farthest = max(farthest, place.distance_to(frame.target(clip, exercise.room)))
  }

  farthest
}

// Lists each later release in the search's range that cures or helps, the earliest first.
fn useful_holds(exercise: Exercise, before: [Frame], finding: Finding) -> List<Hold> {
  var holds = List<Hold>()
  for last in finding.worst..=min(finding.last + 20, exercise.last_frame) {
    for index, clip in exercise.clips {
      if clip.last < finding.first - 20 or clip.last >= finding.worst { continue }
      var held = copy exercise
      if not held.set_clip(index, Clip { ..clip, last }) { continue }
      after = solve(held)
      frames_left = after.count(it => finding.covers(it.number) and it.balance != :steady)
      helps = frames_left < before.count(it => finding.covers(it.number))
        and before[finding.worst].balance.is_worse_than(after[finding.worst].balance)
      still_moves = clip.part.is_hand()
        or travel(exercise, after, clip) >= travel(exercise, before, clip) - 50.0
      if helps and still_moves and not is_anything_worse(exercise, before, after) {
        holds.push(Hold { clip, last, frames_left })
      }
    }
  }

  holds
}

fn expect_best_holds(exercise: Exercise) {
  frames = solve(exercise)
  for finding in review(frames, exercise.room) {
    if finding.fault is not :unsteady(_) | :unsupported { continue }
    suggestions = suggest(exercise, frames, finding)
    offered = suggestions.filter_map(it => {
      :release(clip, last) = it.change else return none
      Hold { clip, last, frames_left: it.frames_left }
    })

    var useful = useful_holds(exercise, frames, finding)
    if suggestions.any(it => it.frames_left == 0) { useful.retain(it => it.frames_left == 0) }
    expect offered == [useful.min_by(it => (it.frames_left, it.last))].filter_map(it => it)
  }
}

type Ends = List<(u8, FrameNumber)> where it.size <= 3

test "the best later release is offered, wherever the contacts end" (example: Example, ends: Ends) {
  set_time_limit(120s)
  var exercise = example.exercise()
  for (clip, frame) in ends {
    set_last(edit exercise, Int(clip) % exercise.clips.size, frame % exercise.last_frame)
  }

  expect_best_holds(exercise)
}

test "the best later release is offered after any contact of any example is retimed" {
  set_time_limit(120s)
  for example in Example.all {
    for index, clip in example.exercise().clips {
      for early in [-36, 0, 8, 25] {
        var exercise = example.exercise()
        set_last(edit exercise, index, clip.last - early)
        expect_best_holds(exercise)
      }
    }
  }
}

test "a raised knee is left raised, unless it's raised as high again before the foot lands" {
  (second_height, is_kept) = each((260, true), (240, false))
  var exercise = standing_with([on_floor(:near_foot, 0, 10), on_floor(:far_foot, 31, 60)])
  for (frame, height) in [(25, 300), (45, second_height), (60, 80)] {
    exercise.set_pose(frame, Pose { ..standing, near_foot: at(1000, height) })
  }

  expect advice_on(exercise).any(it => it.change is :release(_, last) and last >= 25) == is_kept
  expect_best_holds(exercise)
}

test "a contact that ended up to a second before a fall is kept, and an earlier one isn't" {
  (last, is_kept) = each((10, true), (9, false))
  (far, near) = (on_floor(:far_foot, 0, last), on_floor(:near_foot, 0, 29, x: 1010))

  // The near foot can't stay down, since its next clip is on a spot that it can't reach.
  suggestions = advice_on(standing_with([far, near, on_floor(:near_foot, 30, 60, x: 2400)]))
  expect suggestions.map(it => it.change) == [Change.release(far, 60)].filter(_ => is_kept)
}

test "a contact is kept past the end of the fall, if letting go any sooner would do harm" {
  left = on_floor(:far_foot, 0, 9)
  var exercise = standing_with([left, on_floor(:near_foot, 15, 60)])

  // The fall ends on frame 14. Until frame 30, the foot would have to rush to its next key pose.
  raised = Pose { ..standing, far_foot: at(1000, 480) }
  for frame in 17..=30 { exercise.set_pose(frame, raised) }
  exercise.set_pose(50, raised)
  expect advice_on(exercise).map(it => it.change) == [Change.release(left, 30)]
  expect_best_holds(exercise)
}
