// An audit as the text that a link holds.
import codec
import json
import ./audit { Audit }

// No browser has this many zooms, and a link that listed hundreds would freeze the page.
const max_zooms = 16

pub fn encode(shared: Audit) -> Text { codec.base64(json.encode(shared)) }

pub fn decode(encoded: Str) -> Audit? {
  bytes = try codec.from_base64(encoded)
  shared = try json.try_decode<Audit>(try bytes.utf8())
  if shared.requirement.zooms.size <= max_zooms { shared } else { none }
}
