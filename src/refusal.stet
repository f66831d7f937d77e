// Why the robot refused a request.

// The caller gets the case's name, for scripts, and its message, for people.
pub table Reason | message: Str {
  unknown        | "there is no such command"
  syntax         | "the arguments don't fit the command"
  slot           | "a slot is a number from 1 to 12"
  model          | "there is no such labware"
  occupied       | "the slot is taken"
}
