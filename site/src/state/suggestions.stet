// The corrections on offer for the chosen style.
import ../rules/audit { Audit, Style }
import ../rules/corrections { Correction, Direction }
import ./workspace

data Search { subject: Audit, style: Style, offers: List<Correction> }

var latest: Search? = none
var pointed_at: Direction? = none

// An offer only holds for the audit that it was made for, so after a change there are none until
// the next search.
pub live offers: List<Correction>? = match @latest {
  some(search) if search.subject == workspace.subject and search.style == workspace.style =>
    search.offers
  else => none
}

// The offer that the chart draws.
pub live previewed: Correction? = match @offers {
  some(found) => found.min_by(offer => offer.direction != @pointed_at)
  none => none
}

pub fn preview(direction: Direction) { @pointed_at = direction }

// A search checks a few hundred curves, so it waits for a drag or a held key to end.
task find_offers {
  run while not workspace.has_draft
  restart on workspace.kept, workspace.style

  await sleep(150ms)
  (subject, style) = (workspace.kept, workspace.style)
  @latest = Search { subject, style, offers: corrections.suggest(subject, style) }
}
