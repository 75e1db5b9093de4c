// Sixty drafts whose tilts are all 0 have to be judged and advised as their digests record. The
// drafts are written out, so that a change to posing or to the examples can't change them. The
// digests come from commit 6f5373a, which knows nothing of tilts.
import codec
import json { Json }
import sha256
import ./advice { suggest }
import ./body { Part }
import ./checkup { Checkup }
import ./exercise { Exercise }
import ./helpers { at, set_range, standing }
import ./room { Room, Surface }
import ./timeline { Clip, Pose }
import ../words

// Each line is an example after five random edits. Their stiff ankles leave soles at a slant, where
// a millimeter decides whether they're in reach.
const drafts: [u8] = embed "../samples/level-drafts.jsonl"

// A key pose is its frame, its lean and each part's place, and a clip is its fields in order.
data Draft is Json {
  most_ankle: Int,
  last_frame: Int,
  room: Room,
  keys: List<(Int, Int, List<(Int, Int)>)>,
  clips: List<(Part, Surface, Int, Int, Int)>,
}

fn Draft.exercise(self) -> Exercise {
  var exercise = Exercise("Draft", @last_frame, @room, standing)
  set_range(edit exercise, :ankle, -45, @most_ankle)
  for (frame, lean, places) in @keys {
    var pose = Pose { ..standing, lean }
    for index, (x, y) in places { pose.put(Part.all[index], at(x, y)) }
    exercise.set_pose(frame, pose)
  }

  for (part, surface, along, first, last) in @clips {
    expect exercise.add_clip(Clip { part, surface, along, first, last })
  }

  exercise
}

fn judgment(exercise: Exercise) -> Text {
  checkup = Checkup(exercise)
  var text = ""
  for frame in checkup.frames {
    for point in [frame.center, frame.body.near_leg.toe, frame.body.far_leg.toe] {
      text.add("{point.x} {point.y} ")
    }

    text.add("{words.verdict(frame)} {words.reason(frame)}\n")
  }

  for finding in checkup.findings {
    text.add(words.headline(finding, checkup.frames[finding.worst]))
    text.add(" {finding.first} {finding.last} {words.explanation(finding, checkup.frames)}\n")
    for suggestion in suggest(exercise, checkup.frames, finding) {
      text.add("{words.instruction(suggestion.change)} {words.outcome(suggestion)}\n")
    }
  }

  text
}

fn digest(lines: [Str]) -> Text {
  text = lines.map(line => judgment(json.decode<Draft>(line).exercise())).join("")
  codec.hex(sha256.sha256(text)[..8])
}

test "sixty drafts with level feet get the verdicts and the advice that are on record" {
  set_time_limit(120s)
  expect drafts.utf8_lossy().lines().chunks(20).map(lines => digest(lines))
    == ["26bd6929b197c43e", "c2baeb8b2fb813bb", "09c83132d46470da"]
}
