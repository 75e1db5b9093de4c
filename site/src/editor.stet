// The exercise that's being edited.
import ./rules/examples { Example }
import ./rules/frames { solve }

pub live exercise = Example.chair.exercise()
pub live solved = solve(@exercise)
