// An exercise, with its frames and its findings. The Check list, its all-clear and the strip all
// read one of these, so none of them can be about other frames than the exercise's own.
import ./exercise { Exercise }
import ./findings {
  Finding, empty_means_sound, has_warning, holds_throughout, is_fair_review, review,
}
import ./frames { Frame, is_solution, solve }

pub type Checkup {
  pub readonly exercise: Exercise,
  pub readonly frames: List<Frame>,
  pub readonly findings: List<Finding>,
}
  claim is_solution(@frames, @exercise) and is_fair_review(@findings, @frames)

pub fn Checkup.new(exercise: Exercise) -> Checkup {
  claim identical(result.exercise, exercise)

  frames = solve(exercise)
  findings = review(frames, exercise.room)
  Checkup { exercise, frames, findings }
}

// An exercise passes exactly when every frame is steady with all of its contacts in reach, and
// there's no warning about speed or passing through things.
pub fn Checkup.passes(self) -> Bool {
  claim result == (holds_throughout(@frames) and not has_warning(@findings))

  // Whatever the rule for balance is, no patient is shown hanging in the air or from their hands.
  claim if result {
    every frame in @frames {
      any clip in @exercise.clips {
        clip.part is :near_foot | :far_foot | :hips
          and clip.first <= frame.number <= clip.last
          and not frame.out_of_reach.has(clip)
      }
    }
  }

  proof empty_means_sound(@findings, @frames)
  @findings.is_empty()
}
