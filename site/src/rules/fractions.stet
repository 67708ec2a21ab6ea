// Exact ratios and differences of sizes, so that rounding never decides which width is the worst.
import ./curve { ExactSize }
import ./ranges { Range, Width }

const limit = 1_000_000_000_000_000

pub data Fraction { numerator: Int, denominator: Int }
  where -limit <= numerator <= limit and 0 < denominator <= limit

pub fn Fraction.is_below(self, other: Fraction) -> Bool {
  claim result == (@numerator * other.denominator < other.numerator * @denominator)

  i128(@numerator) * i128(other.denominator) < i128(other.numerator) * i128(@denominator)
}

pub fn ratio(size: ExactSize, to: ExactSize) -> Fraction {
  // This is result × to = size, multiplied out.
  claim result.numerator * to.numerator * size.denominator
    == size.numerator * result.denominator * to.denominator

  Fraction {
    numerator: size.numerator * to.denominator,
    denominator: size.denominator * to.numerator,
  }
}

pub fn difference(size: ExactSize, less: ExactSize) -> Fraction {
  // This is result + less = size, multiplied out.
  claim (result.numerator * less.denominator + less.numerator * result.denominator)
      * size.denominator
    == size.numerator * result.denominator * less.denominator

  Fraction {
    numerator: size.numerator * less.denominator - less.numerator * size.denominator,
    denominator: size.denominator * less.denominator,
  }
}

// The width that has the lowest value. On a level stretch, it's the first.
pub fn lowest_in(widths: Range, value: pure fn(Width) -> Fraction) -> Width {
  claim widths.has(result)
  claim every width: Width {
    if widths.has(width) { not value(width).is_below(value(result)) }
  }

  var found = widths.from, lowest = value(widths.from)
  for width in widths.from..=widths.to {
    invariant widths.has(found) and lowest == value(found)
    invariant every tried: Width {
      if widths.from <= tried < width { not value(tried).is_below(lowest) }
    }

    here = value(width)
    if here.is_below(lowest) {
      // Any width that's below this one would have been below the lowest too.
      prove every other: Fraction {
        if other.is_below(here) { other.is_below(lowest) }
      }

      (found, lowest) = (width, here)
    }
  }

  found
}
