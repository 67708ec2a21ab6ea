// Where corrections would newly put headings out of order, or make text too small to read. Neither
// fails a style.
import ./audit { Audit, Style }
import ./curve { FontSize }
import ./ranges { Range, Width, are_apart, covers }

// At these widths, `heading` becomes smaller than `lesser`.
pub data Caution { heading: Style, lesser: Style, widths: List<Range> }

const heading_pairs: List<(Style, Style)> = [
  (:h1, :h2), (:h1, :h3), (:h1, :h4), (:h2, :h3), (:h2, :h4), (:h3, :h4),
]

pub fn list(before: Audit, after: Audit) -> List<Caution> {
  claim every heading: Style {
    every lesser: Style {
      every width: Width {
        is_listed(result, heading, lesser, width)
          == (outranks(heading, lesser) and is_newly_smaller(before, after, heading, lesser, width))
      }
    }
  }

  claim every caution in result { not caution.widths.is_empty() and are_apart(caution.widths) }

  heading_pairs
    .map(((heading, lesser)) => compare(before, after, heading, lesser))
    .filter(caution => not caution.widths.is_empty())
}

spec fn outranks(heading: Style, lesser: Style) -> Bool {
  heading.is_heading and lesser.is_heading and Int(heading) < Int(lesser)
}

spec fn is_newly_smaller(
  before: Audit,
  after: Audit,
  style: Style,
  other: Style,
  width: Width,
) -> Bool {
  opaque

  before.requirement.widths.has(width)
    and is_smaller(after, style, other, width)
    and not is_smaller(before, style, other, width)
}

spec fn is_listed(found: [Caution], heading: Style, lesser: Style, width: Width) -> Bool {
  any caution in found {
    caution.heading == heading and caution.lesser == lesser and covers(caution.widths, width)
  }
}

fn compare(before: Audit, after: Audit, heading: Style, lesser: Style) -> Caution {
  claim result.heading == heading and result.lesser == lesser and are_apart(result.widths)
  claim every width: Width {
    covers(result.widths, width) == is_newly_smaller(before, after, heading, lesser, width)
  }

  widths = before.requirement.widths.parts_where(width => {
    is_smaller(after, heading, lesser, width) and not is_smaller(before, heading, lesser, width)
  })

  Caution { heading, lesser, widths }
}

fn is_smaller(subject: Audit, style: Style, other: Style, window: Width) -> Bool {
  claim result
    == (subject.curves.get(style)?.seen_size(window) is some(own)
      and subject.curves.get(other)?.seen_size(window) is some(theirs)
      and own.numerator * theirs.denominator < theirs.numerator * own.denominator)

  subject.curves.has(style)
    and subject.curves.has(other)
    and subject.curve(style).seen_size(window).is_below(subject.curve(other).seen_size(window))
}

pub const least_readable: FontSize = 12

// At these widths, the style's text ends up too small to read, and smaller than it was.
pub data SmallText { style: Style, widths: List<Range> }

pub fn small_text(before: Audit, after: Audit) -> List<SmallText> {
  claim every style: Style {
    every width: Width {
      (any caution in result { caution.style == style and covers(caution.widths, width) })
        == (before.requirement.widths.has(width) and is_shrunk(before, after, style, width))
    }
  }

  claim every caution in result { not caution.widths.is_empty() and are_apart(caution.widths) }

  Style.all
    .map(style => shrunk_widths(before, after, style))
    .filter(caution => not caution.widths.is_empty())
}

fn shrunk_widths(before: Audit, after: Audit, style: Style) -> SmallText {
  claim result.style == style and are_apart(result.widths)
  claim every width: Width {
    covers(result.widths, width)
      == (before.requirement.widths.has(width) and is_shrunk(before, after, style, width))
  }

  widths = before.requirement.widths.parts_where(width => is_shrunk(before, after, style, width))
  SmallText { style, widths }
}

fn is_shrunk(before: Audit, after: Audit, style: Style, window: Width) -> Bool {
  // A size counts ten-thousandths of a pixel.
  claim result
    == (before.curves.get(style)?.seen_size(window) is some(was)
      and after.curves.get(style)?.seen_size(window) is some(now)
      and now.numerator < 12 * 10_000 * now.denominator
      and now.numerator * was.denominator < was.numerator * now.denominator)

  if not before.curves.has(style) or not after.curves.has(style) { return false }
  size = after.curve(style).seen_size(window)
  size.is_below(curve.magnified(least_readable, 100))
    and size.is_below(before.curve(style).seen_size(window))
}
