// What can keep a size from being read.
import json { Json }
import ./tokens

pub type Cause =
  | unit
  | value
  | shorthand
  | animation
  | at_rule
  | query
  | nesting
  | selector_list
  | missing_variable
  | circular_variable
  | outside_variable
  | gap
  | too_many_handles
  | too_intricate

Cause is Json

// `name` says which unit it was, for example.
pub data Obstacle { cause: Cause, line: Int, name: Text = "" }
Obstacle is Json

// The name can be as long as the sheet and hold anything, but it goes into links and the report.
pub fn Obstacle.tidied(self) -> Obstacle {
  var name = ""
  for character in @name.first_chars(60).chars {
    code = Int(character)
    is_plain = code > 160 or (32 <= code < 127 and tokens.is_name_byte(u8(code)))
    name.push_char(if is_plain or character is ' ' | '.' { character } else { '?' })
  }

  Obstacle { ..self, name }
}
