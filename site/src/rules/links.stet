// An audit as the text that a link holds.
import codec
import json
import ./audit { Audit }
import ./css/selectors

// A link that listed hundreds of zooms would freeze the page. Its browser's own aren't counted,
// since they can always be switched on.
const max_other_zooms = 16

pub fn encode(shared: Audit) -> Text { codec.base64(json.encode(shared)) }

pub fn decode(encoded: Str) -> Audit? {
  bytes = try codec.from_base64(encoded)
  shared = try json.try_decode<Audit>(try bytes.utf8())

  // A selector goes into the CSS that she copies, and an obstacle into the report, so neither may
  // bring text of its own.
  if shared.selectors.any((_, selector) => selectors.read(selector) != selector) { return none }
  if shared.not_checked.any((_, obstacle) => obstacle != obstacle.tidied()) { return none }
  others = shared.requirement.zooms.count(zoom => not shared.browser.zooms().has(zoom))
  if others <= max_other_zooms { shared } else { none }
}
