// What can keep a size from being read.

pub type Cause =
  | unit
  | value
  | shorthand
  | animation
  | at_rule
  | nesting
  | selector_list
  | too_intricate

// `name` says which unit it was, for example.
pub data Obstacle { cause: Cause, line: Int, name: Text = "" }
