// The check that decides whether a style passes.
import ./audit { Audit, Requirement, Style }
import ./curve { Curve, Zoom }
import ./ranges { Range, Width, are_apart, covers }

// The zoomed text is at least `percent` of its size with no zoom, in the same window.
pub spec fn reaches(shape: Curve, window: Width, zoom: Zoom, percent: Int) -> Bool {
  (plain, zoomed) = (shape.seen_size(window), shape.seen_size(window, zoom))
  100 * zoomed.numerator * plain.denominator >= percent * plain.numerator * zoomed.denominator
}

pub spec fn can_be_enlarged(shape: Curve, window: Width, requirement: Requirement) -> Bool {
  any zoom in requirement.zooms { reaches(shape, window, zoom, requirement.enlargement) }
}

// The real enlargement, as a percentage. It's rounded down, so 199.99% never counts as 200%.
pub fn enlargement(shape: Curve, window: Width, zoom: Zoom) -> Int {
  claim every percent: Int { (result >= percent) == reaches(shape, window, zoom, percent) }

  (plain, zoomed) = (shape.seen_size(window), shape.seen_size(window, zoom))
  100 * zoomed.numerator * plain.denominator / (plain.numerator * zoomed.denominator)
}

// The highest zoom comes last and usually settles it, so the search starts there.
fn is_enlarged(shape: Curve, window: Width, requirement: Requirement) -> Bool {
  claim result == can_be_enlarged(shape, window, requirement)

  for zoom in reverse requirement.zooms {
    if enlargement(shape, window, zoom) >= requirement.enlargement { return true }
  }

  false
}

pub fn zoom_failures(shape: Curve, requirement: Requirement) -> List<Range> {
  claim every width: Width {
    covers(result, width)
      == (requirement.widths.has(width) and not can_be_enlarged(shape, width, requirement))
  }

  claim are_apart(result)

  requirement.widths.parts_where(width => not is_enlarged(shape, width, requirement))
}

// The widths at which zoom falls short, and those at which a heading is smaller than body text.
pub data Findings { zoom_fails: List<Range>, below_body: List<Range> }

pub fn Findings.is_clear(self) -> Bool { @zoom_fails.is_empty() and @below_body.is_empty() }

pub fn findings(subject: Audit, style: Style) -> Findings {
  require subject.curves.has(style)
  claim every width: Width {
    covers(result.zoom_fails, width)
      == (subject.requirement.widths.has(width)
        and not can_be_enlarged(subject.curve(style), width, subject.requirement))
  }

  claim every width: Width {
    covers(result.below_body, width)
      == (subject.requirement.widths.has(width) and is_below_body(subject, style, width))
  }

  claim are_apart(result.zoom_fails) and are_apart(result.below_body)
  claim result.is_clear() == passes(subject, style)

  zoom_fails = zoom_failures(subject.curve(style), subject.requirement)
  below_body = subject.requirement.widths.parts_where(width => is_below_body(subject, style, width))

  // The start of any range is a width at which the style fails.
  prove if zoom_fails.first() is some(first) {
    covers(zoom_fails, first.from)
      and subject.requirement.widths.has(first.from)
      and not passes_at(subject, style, first.from)
  }

  prove if below_body.first() is some(first) {
    covers(below_body, first.from)
      and subject.requirement.widths.has(first.from)
      and not passes_at(subject, style, first.from)
  }

  Findings { zoom_fails, below_body }
}

pub fn is_below_body(subject: Audit, style: Style, window: Width) -> Bool {
  require subject.curves.has(style)
  spec own = subject.curve(style).seen_size(window)
  spec body = subject.curve(:body).seen_size(window)
  claim result
    == (style is not :body | :caption
      and own.numerator * body.denominator < body.numerator * own.denominator)

  style.is_heading
    and subject.curve(style).seen_size(window).is_below(subject.curve(:body).seen_size(window))
}

pub spec fn passes_at(subject: Audit, style: Style, window: Width) -> Bool {
  require subject.curves.has(style)

  can_be_enlarged(subject.curve(style), window, subject.requirement)
    and not is_below_body(subject, style, window)
}

// This stops at the first failure, which suits a search that tries many curves.
pub fn passes(subject: Audit, style: Style) -> Bool {
  require subject.curves.has(style)
  claim result == every width: Width {
    if subject.requirement.widths.has(width) { passes_at(subject, style, width) }
  }

  shape = subject.curve(style)
  for width in subject.requirement.widths.from..=subject.requirement.widths.to {
    if not is_enlarged(shape, width, subject.requirement) { return false }
    if is_below_body(subject, style, width) { return false }
  }

  true
}

// A verdict that isn't called approximate is the site's, whatever its marked styles really are.
pub proof fn exact_verdict_is_the_sites(subject: Audit, site: Audit, style: Style, window: Width) {
  require subject.curves.has(style) and site.curves.has(style) and not subject.is_approximate(style)
  require site.requirement == subject.requirement
  require every each: Style {
    subject.marks.has(each) or site.curves.get(each) == subject.curves.get(each)
  }

  claim passes_at(site, style, window) == passes_at(subject, style, window)
}

// Text of a fixed size is never blamed, since it grows by exactly the zoom.
pub proof fn fixed_text_follows_zoom(shape: Curve, window: Width, zoom: Zoom) {
  require shape.is_level()

  claim enlargement(shape, window, zoom) == zoom

  curve.level_size(shape, window, 100)
  curve.level_size(shape, window, zoom)
}

// No curve is credited with an enlargement that the reader didn't zoom for.
pub proof fn no_zoom_enlarges_nothing(shape: Curve, window: Width) {
  claim enlargement(shape, window, 100) == 100
}

pub proof fn larger_text_is_enlarged_more(shape: Curve, window: Width, zoom: Zoom, other: Zoom) {
  require not shape.seen_size(window, zoom).is_below(shape.seen_size(window, other))

  claim enlargement(shape, window, other) <= enlargement(shape, window, zoom)
}
