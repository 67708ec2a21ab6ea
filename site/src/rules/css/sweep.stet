// Follows a size across every page width, whole or not, as a run of straight pieces.
import ../ranges { max_width }
import ./obstacles { Obstacle }

// A size of `pixels + slope × width`.
pub data Line { pixels: F64 = 0.0, slope: F64 = 0.0 }

pub fn Line.size_at(self, width: F64) -> F64 { @pixels + @slope * width }

pub fn Line.times(self, factor: F64) -> Line {
  Line { pixels: @pixels * factor, slope: @slope * factor }
}

// It has `from`, and stops just short of `until`.
pub data Piece { from: F64, until: F64, line: Line }

// With this, a stretch of widths can end on one and still have it, as under `max-width`.
pub fn just_over(width: F64) -> F64 { width.nextafter(F64.infinity()) }

pub const end = just_over(F64(max_width))

// A short text can ask for endless work, as when each variable uses the one before it twice.
const max_steps = 20_000_000

// A size is worked out for the width `at`. Each choice that's made on the way brings `until` in to
// where it would go the other way, so the answer holds for all the widths between them.
pub type Sweep { pub readonly at: F64, pub readonly until: F64, steps: Int }

pub fn Sweep.new(from: F64 = 1.0) -> Sweep { Sweep { at: from, until: end, steps: 0 } }

pub fn Sweep.is_over(self) -> Bool { @at >= end }

pub fn Sweep.finish_piece(edit self, line: Line) -> Piece {
  piece = Piece { from: @at, until: @until, line }
  (@at, @until) = (@until, end)
  piece
}

// The widths that the answer holds for.
pub spec fn Sweep.covers(self, width: F64) -> Bool { @at <= width < @until }

pub fn Sweep.has_reached(edit self, width: F64) -> Bool {
  claim every page: F64 {
    if @covers(page) { (old self).covers(page) and result == (page >= width) }
  }

  if @at >= width { return true }
  if width < @until { @until = width }
  false
}

// The two lines, with the lower one first.
pub fn Sweep.in_order(edit self, one: Line, other: Line) -> (Line, Line) {
  is_in_order = if one.slope == other.slope {
    one.pixels <= other.pixels
  } else {
    crossing = (other.pixels - one.pixels) / (one.slope - other.slope)
    @has_reached(crossing) == (one.slope < other.slope)
  }

  if is_in_order { (one, other) } else { (other, one) }
}

pub fn Sweep.lower(edit self, one: Line, other: Line) -> Line { @in_order(one, other).0 }

pub fn Sweep.higher(edit self, one: Line, other: Line) -> Line { @in_order(one, other).1 }

pub fn Sweep.spend(edit self, steps: Size, line: Int) {
  @steps += steps
  if @steps > max_steps { fail Obstacle { cause: :too_intricate, line } }
}
