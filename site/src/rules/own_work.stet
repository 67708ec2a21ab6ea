// Whether a change would throw away something that she made, and that no example could give back.
import ./audit { Audit, Style }
import ./examples { Example }

// An example or a link replaces everything, so any difference from the examples counts.
pub fn is_lost_by_opening(kept: Audit, other: Audit) -> Bool {
  kept != other and Example.all.all(example => example.audit() != kept)
}

// A stylesheet leaves the requirement alone, so only her curves count.
pub fn is_lost_by_accepting(kept: Audit, accepted: Audit) -> Bool {
  Style.all.any(style => {
    is_her_curve(kept, style) and accepted.curves.get(style) != kept.curves.get(style)
  })
}

// It's hers unless it's the one that the style is added with, or has in an example.
pub fn is_her_curve(kept: Audit, style: Style) -> Bool {
  made = kept.curves.get(style) else return false
  made != kept.first_curve(style)
    and Example.all.all(example => example.audit().curves.get(style) != made)
}
