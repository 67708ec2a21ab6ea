// Traces a curve from the sizes that some CSS gives, and says how closely it follows them. Both
// ways in from CSS end here: font_size.stet for one value, and survey.stet for a whole sheet.
import json { Json }
import ../css/sweep { Line, Piece, Sweep }
import ../curve { Curve, FontSize, Handle }
import ../grips
import ../ranges { Width, max_width }

// How closely the handles follow the CSS. They have whole widths, and sizes of 4 to 240 px.
pub table Fit | label: Str {
  exact       | "exact"
  rounded     | "rounded"
  cut_off     | "cut off"
}

Fit is Json

pub data Traced { shape: Curve, fit: Fit }

// This is far above a float's error, and far below anything that could be seen.
const tolerance = 1e-6

// Sizes that are this close differ only by a float's error.
const noise = 1e-8

// The pieces are in order. It's none if they need more handles than a curve can have.
pub fn curve_of(pieces: [Piece]) -> Traced? {
  require not pieces.is_empty()
  claim if result is some(found) and found.fit is :exact {
    every piece in pieces { has_sizes_of(found.shape, piece) }
  }

  handles = needed(handles_on(joined(pieces.flat_map(within_limits))))
  if handles.size > curve.max_handles { return none }
  shape = Curve(handles)
  fit: Fit = if pieces.any(is_cut_off) {
    :cut_off
  } else if pieces.all(piece => is_followed(shape, piece)) {
    :exact
  } else {
    :rounded
  }

  Traced { shape, fit }
}

fn is_cut_off(piece: Piece) -> Bool {
  sizes = [piece.line.size_at(piece.from), piece.line.size_at(piece.until)]
  sizes.any(size => size < F64(curve.min_size) - noise or size > F64(curve.max_size) + noise)
}

fn within_limits(piece: Piece) -> List<Piece> {
  (low, high) = (Line { pixels: F64(curve.min_size) }, Line { pixels: F64(curve.max_size) })
  var across = Sweep(from: piece.from), parts = List<Piece>()
  while across.at < piece.until {
    _ = across.has_reached(piece.until)
    capped = across.lower(piece.line, high)
    line = across.higher(capped, low)
    parts.push(across.finish_piece(line))
  }

  parts
}

// A breakpoint that changes nothing would only add a handle to round.
fn joined(pieces: [Piece]) -> List<Piece> {
  var kept = List<Piece>()
  for piece in pieces {
    if kept.last() is some(last)
        and gap(last.line, piece.line, piece.from) <= noise
        and gap(last.line, piece.line, piece.until) <= noise {
      kept[kept.size - 1].until = piece.until
    } else {
      kept.push(piece)
    }
  }

  kept
}

fn gap(one: Line, other: Line, width: F64) -> F64 {
  (one.size_at(width) - other.size_at(width)).abs()
}

// There's one at each end, and one wherever two pieces meet. Those within a pixel make one jump.
fn handles_on(pieces: [Piece]) -> List<Handle> {
  var handles = List<Handle>()
  for i in 0..=pieces.size {
    (left, right) = (pieces[max(i - 1, 0)], pieces[min(i, pieces.size - 1)])
    meeting = if i < pieces.size { right.from } else { F64(max_width) }
    next = handle_between(left.line, right.line, meeting)
    if handles.last() is some(last) and next.width <= last.width {
      handles[handles.size - 1] = handle_at(last.width, last.size_before(), next.size)
    } else {
      handles.push(next)
    }
  }

  handles
}

fn handle_between(left: Line, right: Line, meeting: F64) -> Handle {
  // A jump waits for the first whole width that's past it, so each of those keeps its size.
  if gap(left, right, meeting) > tolerance {
    width = meeting.ceil().to_int_clamped(1, max_width)
    return handle_at(width, nearest(left, F64(width)), nearest(right, F64(width)))
  }

  flatter = if left.slope.abs() < right.slope.abs() { left } else { right }
  Handle { width: meeting.round().to_int_clamped(1, max_width), size: nearest(flatter, meeting) }
}

fn handle_at(width: Width, before: FontSize, size: FontSize) -> Handle {
  Handle { width, size, jump_from: if before == size { none } else { before } }
}

fn nearest(line: Line, width: F64) -> FontSize { grips.nearest_size(line.size_at(width), 0.01) }

// Leaves out the handles that the curve would pass through anyway. A fixed size gets one, at a
// phone's width.
fn needed(handles: [Handle]) -> List<Handle> {
  var kept = List<Handle>()
  for i, handle in handles {
    (rise_to, run_to) = slope_between(kept.last() else handle, handle)
    (rise_from, run_from) = slope_between(handle, handles.get(i + 1) else handle)
    if handle.jump_from is not none or rise_to * run_from != rise_from * run_to {
      kept.push(handle)
    }
  }

  if kept.is_empty() { [Handle { width: 320, size: handles[0].size }] } else { kept }
}

// A rise and a run. Beyond its ends, a curve is level.
fn slope_between(left: Handle, right: Handle) -> (Int, Int) {
  if left.width == right.width { return (0, 1) }
  (right.size_before().units - left.size.units, right.width - left.width)
}

// The curve and the piece are both straight from one whole width to the next, so they agree all the
// way if they do at the two ends of what they share.
spec fn has_sizes_of(shape: Curve, piece: Piece) -> Bool {
  every width: Width {
    (if piece.from <= F64(width) < piece.until {
      (shape.seen_size(width).pixels() - piece.line.size_at(F64(width))).abs() <= 1e-6
    })
      and if piece.from < F64(width + 1) and F64(width) < piece.until {
        is_near(shape, width, piece.line, max(piece.from, F64(width)))
          and is_near(shape, width, piece.line, min(piece.until, F64(width + 1)))
      }
  }
}

// `width` is up to a pixel past `whole`. The curve doesn't take a jump until it's there.
spec fn is_near(shape: Curve, whole: Width, line: Line, width: F64) -> Bool {
  start = shape.seen_size(whole).pixels()
  arrival = if shape.handles.first_where(handle => handle.width == whole + 1) is some(next) {
    F64(next.size_before())
  } else {
    shape.seen_size(min(whole + 1, 3840)).pixels()
  }

  (start + (arrival - start) * (width - F64(whole)) - line.size_at(width)).abs() <= 1e-6
}

fn is_followed(shape: Curve, piece: Piece) -> Bool {
  claim if result { has_sizes_of(shape, piece) }

  for width in 1..=max_width {
    if piece.from <= F64(width) < piece.until {
      error = (shape.seen_size(width).pixels() - piece.line.size_at(F64(width))).abs()
      if not (error <= tolerance) { return false }
    }

    if piece.from < F64(width + 1) and F64(width) < piece.until {
      if not agrees_at(shape, width, piece.line, max(piece.from, F64(width))) { return false }
      if not agrees_at(shape, width, piece.line, min(piece.until, F64(width + 1))) { return false }
    }
  }

  true
}

// Compares the line with the curve's stretch that starts at `whole`, up to a pixel further on.
fn agrees_at(shape: Curve, whole: Width, line: Line, width: F64) -> Bool {
  start = shape.seen_size(whole).pixels()
  arrival = match shape.handles.first_where(handle => handle.width == whole + 1) {
    some(handle) => F64(handle.size_before())
    none => shape.seen_size(min(whole + 1, max_width)).pixels()
  }

  (start + (arrival - start) * (width - F64(whole)) - line.size_at(width)).abs() <= tolerance
}
