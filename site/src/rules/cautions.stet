// Where corrections would newly put headings out of order, or make text too small to read. Neither
// fails a style.
import ./audit { Audit, Style }
import ./curve { FontSize }
import ./ranges { Range, Width, are_apart, covers }

pub const least_readable: FontSize = 12

// A heading becomes smaller than a lesser one, or text ends up too small to read and smaller than
// it was.
pub type Concern = out_of_order(lesser: Style) | too_small

pub data Caution { style: Style, concern: Concern, widths: List<Range> }

// In the order that they're given.
const possible: List<(Style, Concern)> = [
  (:h1, :out_of_order(:h2)), (:h1, :out_of_order(:h3)), (:h1, :out_of_order(:h4)),
  (:h2, :out_of_order(:h3)), (:h2, :out_of_order(:h4)), (:h3, :out_of_order(:h4)),
  (:h1, :too_small), (:h2, :too_small), (:h3, :too_small), (:h4, :too_small),
  (:body, :too_small), (:caption, :too_small),
]

pub fn list(before: Audit, after: Audit) -> List<Caution> {
  claim every heading: Style {
    every lesser: Style {
      every width: Width {
        is_listed(result, heading, :out_of_order(lesser), width)
          == (outranks(heading, lesser) and is_newly_smaller(before, after, heading, lesser, width))
      }
    }
  }

  claim every style: Style {
    every width: Width {
      is_listed(result, style, :too_small, width)
        == (before.requirement.widths.has(width) and is_shrunk(before, after, style, width))
    }
  }

  claim every caution in result { not caution.widths.is_empty() and are_apart(caution.widths) }

  possible
    .map(((style, concern)) => look_for(before, after, style, concern))
    .filter(caution => not caution.widths.is_empty())
}

spec fn outranks(heading: Style, lesser: Style) -> Bool {
  heading.is_heading and lesser.is_heading and Int(heading) < Int(lesser)
}

spec fn is_newly_smaller(
  before: Audit,
  after: Audit,
  style: Style,
  other: Style,
  width: Width,
) -> Bool {
  opaque

  before.requirement.widths.has(width)
    and is_smaller(after, style, other, width)
    and not is_smaller(before, style, other, width)
}

spec fn is_listed(found: [Caution], style: Style, concern: Concern, width: Width) -> Bool {
  any caution in found {
    caution.style == style and caution.concern == concern and covers(caution.widths, width)
  }
}

fn look_for(before: Audit, after: Audit, style: Style, concern: Concern) -> Caution {
  claim result.style == style and result.concern == concern and are_apart(result.widths)
  claim every width: Width {
    covers(result.widths, width) == match concern {
      :out_of_order(lesser) => is_newly_smaller(before, after, style, lesser, width)
      :too_small => before.requirement.widths.has(width) and is_shrunk(before, after, style, width)
    }
  }

  checked = before.requirement.widths
  widths = match concern {
    :out_of_order(lesser) => checked.parts_where(width => {
      is_smaller(after, style, lesser, width) and not is_smaller(before, style, lesser, width)
    })
    :too_small => checked.parts_where(width => is_shrunk(before, after, style, width))
  }

  Caution { style, concern, widths }
}

fn is_smaller(subject: Audit, style: Style, other: Style, window: Width) -> Bool {
  claim result
    == (subject.curves.get(style)?.seen_size(window) is some(own)
      and subject.curves.get(other)?.seen_size(window) is some(theirs)
      and own.numerator * theirs.denominator < theirs.numerator * own.denominator)

  subject.curves.has(style)
    and subject.curves.has(other)
    and subject.curve(style).seen_size(window).is_below(subject.curve(other).seen_size(window))
}

fn is_shrunk(before: Audit, after: Audit, style: Style, window: Width) -> Bool {
  // A size counts ten-thousandths of a pixel.
  claim result
    == (before.curves.get(style)?.seen_size(window) is some(was)
      and after.curves.get(style)?.seen_size(window) is some(now)
      and now.numerator < 12 * 10_000 * now.denominator
      and now.numerator * was.denominator < was.numerator * now.denominator)

  if not before.curves.has(style) or not after.curves.has(style) { return false }
  size = after.curve(style).seen_size(window)
  size.is_below(curve.magnified(least_readable, 100))
    and size.is_below(before.curve(style).seen_size(window))
}
