// Reads the selector that she types for a style.
import ./audit { Audit, Style }
import ./css/selectors

pub type SelectorRefusal = malformed | root | taken(Style)

// `others` has the selectors of the other styles.
pub fn read(typed: Str, others: Map<Style, Text>) -> Text {
  claim if succeeds {
    every _, taken in others { taken != result }
  }

  selector = selectors.read(typed) else fail SelectorRefusal.malformed
  if selectors.is_root(selector) { fail SelectorRefusal.root }
  for other, taken in others {
    if taken == selector { fail SelectorRefusal.taken(other) }
  }

  selector
}

pub fn with_selector(subject: Audit, style: Style, typed: Str) -> Audit {
  var chosen = subject.all_selectors()
  _ = chosen.swap_remove(style)
  selector = read(typed, chosen)
  chosen[style] = selector
  subject.with_selectors(chosen)
}
