// What a figure can do with one beat. People and copies choose from the same actions.
import ./sand { Direction }

pub type Gesture = wave | nod | bow | shrug | beckon | dance

// The tasks that need two: turning a boulder over, and raising a capstone onto a cairn.
pub type Task = lift | crown

pub type Action = rest | step(Direction) | gather | stack | gesture(Gesture) | take_hold(Task)

pub const all: List<Action> = [Action.rest, Action.gather, Action.stack]
  + Direction.all.map(direction => Action.step(direction))
  + Gesture.all.map(gesture => Action.gesture(gesture))
  + Task.all.map(task => Action.take_hold(task))

// What a player types to do this.
pub fn Action.word(self) -> Text {
  match self {
    :rest => "wait"
    :step(direction) => direction.name
    :gather => "take"
    :stack => "stack"
    :gesture(gesture) => gesture.name
    :take_hold(task) => task.name
  }
}

// Why an action can't be done.
pub table Refusal | message: Str {
  edge            | "The sand ends there."
  no_shell        | "There's no shell in reach."
  hands_full      | "You can't carry any more shells."
  hands_empty     | "You have no shell to stack."
  no_room         | "There's no room for a cairn here."
  no_boulder      | "There's no boulder in reach with a side free."
  no_cairn        | "There's no finished cairn in reach with a side free."
  holding         | "You already have hold of something. Step away to let go."
}
