// What can keep a size from being read.

pub type Cause =
  | unit
  | value
  | shorthand
  | animation
  | at_rule
  | query
  | nesting
  | selector_list
  | missing_variable
  | circular_variable
  | outside_variable
  | gap
  | too_intricate

// `name` says which unit it was, for example.
pub data Obstacle { cause: Cause, line: Int, name: Text = "" }
