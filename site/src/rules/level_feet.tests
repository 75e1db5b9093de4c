// An exercise whose tilts are all 0 is judged and advised as it was before feet could tilt. The
// digests were taken by giving these drafts to the program as it was then, at commit 6f5373a. If a
// change to posing changes the drafts, take them from that program again.
import codec
import random
import sha256
import ./advice { suggest }
import ./body { Part }
import ./checkup { Checkup }
import ./contacts { plant, release }
import ./examples { Example }
import ./exercise { Exercise }
import ./joints { Joint }
import ./posing { drag, move_prop, set_lean, shown_pose }
import ./room { furniture }
import ../words

// Stiff ankles leave soles at a slant, where a millimeter decides whether they're in reach.
fn draft(seed: Int) -> Exercise {
  var rng = random.new(seed)
  var exercise = [Example.chair, Example.step, Example.squat, Example.blank][seed % 4].exercise()
  exercise.set_high(Joint.ankle, rng.between(0, 40))
  for _ in 0..5 {
    (frame, part) = (rng.below(exercise.last_frame + 1), Part.all[rng.below(5)])
    (across, up) = (rng.between(-150, 150), rng.between(-150, 150))
    match rng.below(7) {
      0 => plant(edit exercise, part, frame)
      1 => release(edit exercise, part, frame)
      2 => set_lean(edit exercise, frame, across / 4)
      3 => for surface in furniture.filter(it => exercise.room.prop(it).is_present) {
        prop = copy exercise.room.prop(surface)
        move_prop(edit exercise, surface, prop.left + across, prop.top + up)
      }
      else => {
        to = shown_pose(exercise, frame).place(part).moved(across, up)
        drag(edit exercise, frame, :part(part), to)
      }
    }
  }

  exercise
}

fn judgment(exercise: Exercise) -> Text {
  checkup = Checkup(exercise)
  var text = ""
  for frame in checkup.frames {
    for point in [frame.center, frame.body.near_leg.toe, frame.body.far_leg.toe] {
      text.add("{point.x} {point.y} ")
    }

    text.add("{words.verdict(frame)} {words.reason(frame)}\n")
  }

  for finding in checkup.findings {
    text.add(words.headline(finding, checkup.frames[finding.worst]))
    text.add(" {finding.first} {finding.last} {words.explanation(finding, checkup.frames)}\n")
    for suggestion in suggest(exercise, checkup.frames, finding) {
      text.add("{words.instruction(suggestion.change)} {words.outcome(suggestion)}\n")
    }
  }

  text
}

fn digest(first: Int, count: Int) -> Text {
  text = List.filled_by(count, index => judgment(draft(first + index))).join("")
  codec.hex(sha256.sha256(text)[..8])
}

test "drafts with level feet are judged and advised as they always were" {
  set_time_limit(120s)
  expect [0, 20, 40].map(first => digest(first, 20))
    == ["26bd6929b197c43e", "c2baeb8b2fb813bb", "09c83132d46470da"]
}
