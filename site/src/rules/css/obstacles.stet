// What can keep a size from being read.

pub type Cause =
  | unit
  | value
  | shorthand
  | animation
  | at_rule
  | query
  | nesting
  | selector_list
  | outside_variable
  | too_intricate

// `name` says which unit it was, for example.
pub data Obstacle { cause: Cause, line: Int, name: Text = "" }
