// Writes a curve as CSS. The browser does the division, so nothing is rounded on the way, and the
// stylesheet has just the sizes that were checked.
import ./audit { Unit }
import ./curve { Curve, ExactSize, FontSize, Handle, Pixels, Zoom }
import ./ranges { Width, max_width }
import ./wording { plain }

part proofs/stylesheet

type Rems = Decimal(6)
type Length = Pixels where -max_width * 100 <= it.units <= max_width * 100

// A font-size. A fluid one is `start` at the width `from`, and gains `rise` in each `run` pixels.
type Value = fixed(FontSize) | fluid(start: FontSize, from: Width, rise: Length, run: Width)

data Query { min_width: Width, value: Value }
data Sheet { base: FontSize, queries: List<Query> }

pub fn write(selector: Str, shape: Curve, unit: Unit) -> Text {
  claim any meant: Sheet {
    result.bytes == spelled(selector, meant, unit) and has_sizes_of(meant, shape)
  }

  write_sheet(selector, sheet_of(shape), unit)
}

// In every window and at every zoom, a browser gets the size that the check uses.
spec fn has_sizes_of(sheet: Sheet, shape: Curve) -> Bool {
  every window: Width {
    every zoom: Zoom {
      computes_to(
        cascade(sheet.base, sheet.queries, window, zoom),
        window,
        zoom,
        shape.seen_size(window, zoom),
      )
    }
  }
}

// The page is `window * 100 / zoom` wide, and the last query that it meets wins.
spec fn cascade(base: FontSize, queries: [Query], window: Width, zoom: Zoom) -> Value {
  last = queries.last() else return :fixed(base)
  if window * 100 >= last.min_width * zoom { return last.value }
  cascade(base, queries[..queries.size - 1], window, zoom)
}

// A fluid size is zoom × (start + (100vw − from) × rise / run), which is multiplied out here.
spec fn computes_to(value: Value, window: Width, zoom: Zoom, size: ExactSize) -> Bool {
  match value {
    :fixed(start) => size.numerator == size.denominator * start.units * zoom
    :fluid(start, from, rise, run) => size.numerator * run
      == size.denominator * (start.units * run * zoom + rise.units * (window * 100 - from * zoom))
  }
}

// This shares the code's way of writing a number, so a test reads back every one that can occur.
spec fn spelled(selector: Str, sheet: Sheet, unit: Unit) -> [u8] {
  "{selector} \{ font-size: {length_in(unit, sheet.base)}; }".bytes
    + sheet.queries.flat_map(query => spelled_query(selector, query, unit))
}

spec fn spelled_query(selector: Str, query: Query, unit: Unit) -> [u8] {
  opaque

  "\n@media (min-width: {width_in(unit, query.min_width)}) \{\n  {selector} \{ font-size: ".bytes
    + spelled_value(query.value, unit)
    + "; }\n}".bytes
}

spec fn spelled_value(value: Value, unit: Unit) -> [u8] {
  match value {
    :fixed(size) => length_in(unit, size).bytes
    :fluid(start, from, rise, run) if rise > 0 => "calc({length_in(unit, start)} + (100vw - {width_in(unit, from)}) * {plain(rise.abs())} / {run})".bytes
    :fluid(start, from, rise, run) => "calc({length_in(unit, start)} - (100vw - {width_in(unit, from)}) * {plain(rise.abs())} / {run})".bytes
  }
}

fn sheet_of(shape: Curve) -> Sheet {
  claim has_sizes_of(result, shape)

  base = shape.handles[0].size_before()
  var queries = List<Query>(), current = Value.fixed(base)
  for i, handle in shape.handles {
    // Pages narrower than this handle are done, and all wider ones have the current value.
    invariant every window: Width {
      every zoom: Zoom {
        if i < shape.handles.size and window * 100 >= shape.handles[i].width * zoom {
          cascade(base, queries, window, zoom) == current
        } else {
          computes_to(
            cascade(base, queries, window, zoom),
            window,
            zoom,
            shape.seen_size(window, zoom),
          )
        }
      }
    }

    value = value_from(handle, shape.handles.get(i + 1))
    prove every window: Width {
      every zoom: Zoom { is_right_in_stretch(shape, i, value, window, zoom) }
    } by {
      stretch_is_right(shape, i, value, window, zoom)
    }

    if value != current { queries.push(Query { min_width: handle.width, value }) }
    current = value
  }

  Sheet { base, queries }
}

fn value_from(handle: Handle, next: Handle?) -> Value {
  end = next else return :fixed(handle.size)
  rise = end.size_before() - handle.size
  if rise == 0 { return :fixed(handle.size) }
  :fluid(handle.size, handle.width, rise, end.width - handle.width)
}

fn write_sheet(selector: Str, sheet: Sheet, unit: Unit) -> Text {
  claim result.bytes == spelled(selector, sheet, unit)

  var queries = ""
  for query in sheet.queries { queries.add(write_query(selector, query, unit)) }

  "{selector} \{ font-size: {length_in(unit, sheet.base)}; }{queries}"
}

fn write_query(selector: Str, query: Query, unit: Unit) -> Text {
  claim result.bytes == spelled_query(selector, query, unit)

  rule = "{selector} \{ font-size: {write_value(query.value, unit)}; }"
  "\n@media (min-width: {width_in(unit, query.min_width)}) \{\n  {rule}\n}"
}

fn write_value(value: Value, unit: Unit) -> Text {
  claim result.bytes == spelled_value(value, unit)

  match value {
    :fixed(size) => length_in(unit, size)
    :fluid(start, from, rise, run) => {
      sign = if rise > 0 { "+" } else { "-" }
      "calc({length_in(unit, start)} {sign} (100vw - {width_in(unit, from)}) * {plain(rise.abs())} / {run})"
    }
  }
}

fn width_in(unit: Unit, width: Width) -> Text { length_in(unit, Pixels.units(width * 100)) }

// A hundredth of a pixel is exactly 625 millionths of a 16 px rem.
fn length_in(unit: Unit, length: Length) -> Text {
  match unit {
    :rem => Rems.units(length.units * 625).text().without_trailing_zeros() + "rem"
    :px => plain(length) + "px"
  }
}
