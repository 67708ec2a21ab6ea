// Window widths, and the exact ranges in which something is true of them.
import json { Json }

// The width of a 4K screen.
pub const max_width = 3840

pub type Width = Int where 1 <= it <= max_width, "Enter a whole width from 1 to 3840 px."

// Both ends are included.
pub data Range { from: Width, to: Width } where from <= to
Range is Json

pub fn Range.has(self, width: Int) -> Bool { @from <= width <= @to }

pub fn Range.count(self) -> Int { @to - @from + 1 }

pub fn covers(ranges: [Range], width: Int) -> Bool { ranges.any(range => range.has(width)) }

// The ranges are in order, and there's a gap after each, so no two overlap or could be joined.
pub spec fn are_apart(ranges: [Range]) -> Bool {
  every later in 0..ranges.size {
    every earlier in 0..later { ranges[earlier].to + 1 < ranges[later].from }
  }
}

// Tries every width in the range, and gathers those that match.
pub fn Range.parts_where(self, matches: pure fn(Width) -> Bool) -> List<Range> {
  claim every width: Width { covers(result, width) == (@has(width) and matches(width)) }
  claim are_apart(result)

  var parts = List<Range>()
  for width in @from..=@to {
    // The parts so far are separate, and hold just the matches among the widths that were tried.
    invariant are_apart(parts)
    invariant every part in parts { @from <= part.from and part.to < width }
    invariant every part in parts {
      every tried: Width {
        if part.has(tried) { matches(tried) }
      }
    }

    invariant every tried: Width {
      if @from <= tried < width and matches(tried) { covers(parts, tried) }
    }

    if not matches(width) { continue }
    if parts.last() is some(last) and last.to + 1 == width {
      parts[parts.size - 1] = Range { from: last.from, to: width }
    } else {
      parts.push(Range { from: width, to: width })
    }
  }

  parts
}
