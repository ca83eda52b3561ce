// What a figure can do with one beat. People and copies choose from the same actions.
import ./sand { Direction }

pub type Action = rest | step(Direction)

// Why an action can't be done.
pub table Refusal | message: Str {
  edge            | "The sand ends there."
}
