import ./rules/checkup { Checkup }
import ./rules/examples { Example }
import ./rules/helpers { set_range }

// The ankles may turn as far as they can, so only the leg's length keeps the near foot from its
// place.
fn explanation_with_foot_at(along: Int) -> Text {
  var exercise = Example.blank.exercise()
  set_range(edit exercise, :ankle, -70, 50)
  expect exercise.set_clip(0, Clip { ..exercise.clips[0], along })
  checkup = Checkup(exercise)
  checkup.findings.map(it => explanation(it, checkup.frames)).join(" ")
}

// The first of these is a limit that the README gives.
test "a leg that's just too short is blamed on the ankle, and one that's shorter on its length" {
  expect explanation_with_foot_at(1073)
    == "The sole can't lie flat in its place, so it bears no weight. Check the ankle's limit."
  expect explanation_with_foot_at(1064)
    == "The limb's length or limits leave it 0.7 cm away, bearing no weight."
}
