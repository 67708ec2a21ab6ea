// Writes a curve as CSS. The browser does any division that doesn't come out even, so nothing is
// rounded on the way, and the stylesheet has just the sizes that were checked.
import ./audit { Unit }
import ./curve { Curve, ExactSize, FontSize, Handle, Pixels, Zoom }
import ./ranges { Width, max_width }
import ./wording { plain }

part proofs/stylesheet

type Millionths = Decimal(6)
type Length = Pixels where -max_width * 100 <= it.units <= max_width * 100

// A font-size. A fluid one is `start` at the width `from`, and gains `rise` in each `run` pixels.
type Value = fixed(FontSize) | fluid(start: FontSize, from: Width, rise: Length, run: Width)

data Query { min_width: Width, value: Value }
data Sheet { base: FontSize, queries: List<Query> }

// Between its limits, the size is `(offset + rise × 100vw) / run`.
data Clamp { low: FontSize, offset: Pixels, rise: Length, run: Width, high: FontSize }

pub fn write(selector: Str, shape: Curve, unit: Unit) -> Text {
  claim if is_plainly_fluid(shape) {
    any meant: Clamp {
      result.bytes == spelled_clamp(selector, meant, unit) and clamps_to_sizes_of(meant, shape)
    }
  } else {
    any meant: Sheet {
      result.bytes == spelled(selector, meant, unit) and has_sizes_of(meant, shape)
    }
  }

  match clamp_of(shape) {
    some(found) => write_clamp(selector, found, unit)
    none => write_sheet(selector, sheet_of(shape), unit)
  }
}

// It has just two handles, with different sizes and no jump.
spec fn is_plainly_fluid(shape: Curve) -> Bool {
  shape.handles.size == 2
    and shape.handles[0].size != shape.handles[1].size
    and every handle in shape.handles {
      handle.jump_from is none or handle.jump_from == handle.size
    }
}

spec fn clamps_to_sizes_of(value: Clamp, shape: Curve) -> Bool {
  value.low < value.high and every window: Width {
    every zoom: Zoom {
      clamps_to(value, window, zoom, shape.seen_size(window, zoom))
    }
  }
}

// The size is zoom × max(low, min(line, high)). Each side is multiplied by `run` here.
spec fn clamps_to(value: Clamp, window: Width, zoom: Zoom, size: ExactSize) -> Bool {
  line = value.offset.units * zoom + value.rise.units * window * 100
  (low, high) = (value.low.units * value.run * zoom, value.high.units * value.run * zoom)
  size.numerator * value.run == size.denominator * max(low, min(line, high))
}

// This shares the code's way of writing a quotient, so a test reads those back exactly.
spec fn spelled_clamp(selector: Str, value: Clamp, unit: Unit) -> [u8] {
  length = match unit {
    :rem => quotient(value.offset.units, 1600 * value.run, "rem")
    :px => quotient(value.offset.units, 100 * value.run, "px")
  }

  vw = quotient(value.rise.units.abs(), value.run, "vw")
  line = if value.rise < 0 {
    "{length} - {vw}"
  } else if value.offset != 0 {
    "{length} + {vw}"
  } else {
    vw
  }

  "{selector} \{ font-size: clamp({length_in(unit, value.low)}, {line}, {length_in(unit, value.high)}); }".bytes
}

// In every window and at every zoom, a browser gets the size that the check uses.
spec fn has_sizes_of(sheet: Sheet, shape: Curve) -> Bool {
  every window: Width {
    every zoom: Zoom {
      computes_to(
        cascade(sheet.base, sheet.queries, window, zoom),
        window,
        zoom,
        shape.seen_size(window, zoom),
      )
    }
  }
}

// The page is `window * 100 / zoom` wide, and the last query that it meets wins.
spec fn cascade(base: FontSize, queries: [Query], window: Width, zoom: Zoom) -> Value {
  last = queries.last() else return :fixed(base)
  if window * 100 >= last.min_width * zoom { return last.value }
  cascade(base, queries[..queries.size - 1], window, zoom)
}

// A fluid size is zoom × (start + (100vw − from) × rise / run), which is multiplied out here.
spec fn computes_to(value: Value, window: Width, zoom: Zoom, size: ExactSize) -> Bool {
  match value {
    :fixed(start) => size.numerator == size.denominator * start.units * zoom
    :fluid(start, from, rise, run) => size.numerator * run
      == size.denominator * (start.units * run * zoom + rise.units * (window * 100 - from * zoom))
  }
}

// This shares the code's way of writing a number, so a test reads back every one that can occur.
spec fn spelled(selector: Str, sheet: Sheet, unit: Unit) -> [u8] {
  "{selector} \{ font-size: {length_in(unit, sheet.base)}; }".bytes
    + sheet.queries.flat_map(query => spelled_query(selector, query, unit))
}

spec fn spelled_query(selector: Str, query: Query, unit: Unit) -> [u8] {
  opaque

  "\n@media (min-width: {width_in(unit, query.min_width)}) \{\n  {selector} \{ font-size: ".bytes
    + spelled_value(query.value, unit)
    + "; }\n}".bytes
}

spec fn spelled_value(value: Value, unit: Unit) -> [u8] {
  match value {
    :fixed(size) => length_in(unit, size).bytes
    :fluid(start, from, rise, run) if rise > 0 => "calc({length_in(unit, start)} + (100vw - {width_in(unit, from)}) * {plain(rise.abs())} / {run})".bytes
    :fluid(start, from, rise, run) => "calc({length_in(unit, start)} - (100vw - {width_in(unit, from)}) * {plain(rise.abs())} / {run})".bytes
  }
}

fn clamp_of(shape: Curve) -> Clamp? {
  claim (result is not none) == is_plainly_fluid(shape)
  claim if result is some(value) { clamps_to_sizes_of(value, shape) }

  [left, right] = shape.handles else return none
  has_jump = left.size_before() != left.size or right.size_before() != right.size
  if has_jump or left.size == right.size { return none }
  found = Clamp {
    low: min(left.size, right.size),
    offset: Pixels.units(left.size.units * right.width - right.size.units * left.width),
    rise: right.size - left.size,
    run: right.width - left.width,
    high: max(left.size, right.size),
  }

  prove every window: Width {
    every zoom: Zoom {
      clamps_to(found, window, zoom, shape.seen_size(window, zoom))
    }
  } by {
    clamp_is_right(shape, found, window, zoom)
  }

  found
}

fn write_clamp(selector: Str, value: Clamp, unit: Unit) -> Text {
  claim result.bytes == spelled_clamp(selector, value, unit)

  hundredths_per_unit = if unit is :rem { 1600 } else { 100 }
  length = quotient(value.offset.units, hundredths_per_unit * value.run, unit.name)
  vw = quotient(value.rise.units.abs(), value.run, "vw")
  sign = if value.rise < 0 { "-" } else { "+" }
  line = if value.offset == 0 and sign == "+" { vw } else { "{length} {sign} {vw}" }
  "{selector} \{ font-size: clamp({length_in(unit, value.low)}, {line}, {length_in(unit, value.high)}); }"
}

// It's a decimal if six places are enough, and otherwise a division in its lowest terms. Rounding
// it could make a style fail that passed the check.
fn quotient(dividend: Int, divisor: Int, unit: Str) -> Text {
  require divisor > 0

  millionths = dividend * 1_000_000
  if millionths % divisor == 0 {
    return Millionths.units(millionths / divisor).text().without_trailing_zeros() + unit
  }

  common = dividend.gcd(divisor)
  "{dividend / common}{unit} / {divisor / common}"
}

fn sheet_of(shape: Curve) -> Sheet {
  claim has_sizes_of(result, shape)

  base = shape.handles[0].size_before()
  var queries = List<Query>(), current = Value.fixed(base)
  for i, handle in shape.handles {
    // Pages narrower than this handle are done, and all wider ones have the current value.
    invariant every window: Width {
      every zoom: Zoom {
        if i < shape.handles.size and window * 100 >= shape.handles[i].width * zoom {
          cascade(base, queries, window, zoom) == current
        } else {
          computes_to(
            cascade(base, queries, window, zoom),
            window,
            zoom,
            shape.seen_size(window, zoom),
          )
        }
      }
    }

    value = value_from(handle, shape.handles.get(i + 1))
    prove every window: Width {
      every zoom: Zoom { is_right_in_stretch(shape, i, value, window, zoom) }
    } by {
      stretch_is_right(shape, i, value, window, zoom)
    }

    if value != current { queries.push(Query { min_width: handle.width, value }) }
    current = value
  }

  Sheet { base, queries }
}

fn value_from(handle: Handle, next: Handle?) -> Value {
  end = next else return :fixed(handle.size)
  rise = end.size_before() - handle.size
  if rise == 0 { return :fixed(handle.size) }
  :fluid(handle.size, handle.width, rise, end.width - handle.width)
}

fn write_sheet(selector: Str, sheet: Sheet, unit: Unit) -> Text {
  claim result.bytes == spelled(selector, sheet, unit)

  var queries = ""
  for query in sheet.queries { queries.add(write_query(selector, query, unit)) }

  "{selector} \{ font-size: {length_in(unit, sheet.base)}; }{queries}"
}

fn write_query(selector: Str, query: Query, unit: Unit) -> Text {
  claim result.bytes == spelled_query(selector, query, unit)

  rule = "{selector} \{ font-size: {write_value(query.value, unit)}; }"
  "\n@media (min-width: {width_in(unit, query.min_width)}) \{\n  {rule}\n}"
}

fn write_value(value: Value, unit: Unit) -> Text {
  claim result.bytes == spelled_value(value, unit)

  match value {
    :fixed(size) => length_in(unit, size)
    :fluid(start, from, rise, run) => {
      sign = if rise > 0 { "+" } else { "-" }
      "calc({length_in(unit, start)} {sign} (100vw - {width_in(unit, from)}) * {plain(rise.abs())} / {run})"
    }
  }
}

fn width_in(unit: Unit, width: Width) -> Text { length_in(unit, Pixels.units(width * 100)) }

// A hundredth of a pixel is exactly 625 millionths of a 16 px rem.
fn length_in(unit: Unit, length: Length) -> Text {
  match unit {
    :rem => Millionths.units(length.units * 625).text().without_trailing_zeros() + "rem"
    :px => plain(length) + "px"
  }
}
