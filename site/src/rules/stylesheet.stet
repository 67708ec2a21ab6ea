// Writes a curve as CSS. The browser does the division, so nothing is rounded on the way, and the
// stylesheet has just the sizes that were checked.
import ./curve { Curve, Handle, Pixels }
import ./wording { plain }

type Rems = Decimal(6)

pub fn write(selector: Str, shape: Curve) -> Text {
  var current = rem(shape.handles[0].size_before())
  var sheet = "{selector} \{ font-size: {current}; }"
  for i, handle in shape.handles {
    size = size_from(handle, shape.handles.get(i + 1))
    if size == current { continue }
    sheet.add("\n@media (min-width: {width_in_rem(handle)}) \{\n")
    sheet.add("  {selector} \{ font-size: {size}; }\n}")
    current = size
  }

  sheet
}

fn size_from(handle: Handle, next: Handle?) -> Text {
  end = next else return rem(handle.size)
  rise = end.size_before() - handle.size
  if rise == 0 { return rem(handle.size) }
  sign = if rise > 0 { "+" } else { "-" }
  slope = "{plain(rise.abs())} / {end.width - handle.width}"
  "calc({rem(handle.size)} {sign} (100vw - {width_in_rem(handle)}) * {slope})"
}

fn width_in_rem(handle: Handle) -> Text { rem(Pixels.units(handle.width * 100)) }

// A hundredth of a pixel is exactly 625 millionths of a 16 px rem.
fn rem(length: Pixels) -> Text {
  Rems.units(length.units * 625).text().without_trailing_zeros() + "rem"
}
