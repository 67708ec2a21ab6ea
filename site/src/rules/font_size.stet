// Reads a CSS font-size, such as clamp(1rem, 0.5rem + 2vw, 3rem), as a curve.
import json { Json }
import ./curve { Curve, Handle }
import ./grips
import ./ranges { Width, max_width }

// How closely the handles follow the CSS. They have whole widths, and sizes of 4 to 240 px.
pub table Fit | label: Str {
  exact       | "exact"
  rounded     | "rounded"
  cut_off     | "cut off"
}

Fit is Json

pub data Imported { shape: Curve, fit: Fit }

// A size of `pixels + slope × width`.
data Line { pixels: F64 = 0.0, slope: F64 = 0.0 }
data Formula { line: Line, low: F64 = 0.0, high: F64 = 1e9 }

// This is far above a float's error, and far below anything that could be seen.
const tolerance = 1e-6

pub fn read(css: Str) -> Imported? {
  lowered = css.lower_ascii()
  declaration = lowered.trim().strip_suffix(";") else lowered.trim()
  value = declaration.strip_prefix("font-size:") else declaration
  formula = try read_formula(value.trim())
  formula.to_curve()
}

fn read_formula(text: Str) -> Formula? {
  if arguments(text, "clamp") is some([low, middle, high]) {
    return Formula {
      line: try read_sum(middle),
      low: try read_fixed(low),
      high: try read_fixed(high),
    }
  }

  if arguments(text, "max") is some([a, b]) {
    (line, low) = try read_line_and_limit(a, b)
    return Formula { line, low }
  }

  if arguments(text, "min") is some([a, b]) {
    (line, high) = try read_line_and_limit(a, b)
    return Formula { line, high }
  }

  Formula { line: try read_sum(text) }
}

fn inside(text: Str, function: Str) -> Text? {
  rest = try text.trim().strip_prefix("{function}(")
  try rest.strip_suffix(")")
}

fn arguments(text: Str, function: Str) -> List<Text>? {
  listed = try inside(text, function)
  listed.split(',').list().map(part => Text(part))
}

fn read_line_and_limit(a: Str, b: Str) -> (Line, F64)? {
  if read_fixed(a) is some(limit) {
    (try read_sum(b), limit)
  } else {
    (try read_sum(a), try read_fixed(b))
  }
}

fn read_fixed(text: Str) -> F64? {
  line = try read_sum(text)
  if line.slope == 0.0 { line.pixels } else { none }
}

// CSS has spaces round each + and -, so the words are lengths and signs in turn.
fn read_sum(text: Str) -> Line? {
  bare: Text = inside(text, "calc") else text
  words = bare.words().list()
  if words.size % 2 == 0 { return none }
  var sum = Line {}
  for i in 0..words.size by 2 {
    sign = if i == 0 or words[i - 1] == "+" {
      1.0
    } else if words[i - 1] == "-" {
      -1.0
    } else {
      return none
    }

    term = try read_length(words[i])
    sum = Line { pixels: sum.pixels + sign * term.pixels, slope: sum.slope + sign * term.slope }
  }

  if sum.pixels.is_finite() and sum.slope.is_finite() { sum } else { none }
}

fn read_length(word: Str) -> Line? {
  if word.strip_suffix("px") is some(number) { return Line { pixels: try number.to_float() } }
  if word.strip_suffix("rem") is some(number) {
    return Line { pixels: 16.0 * try number.to_float() }
  }

  percent = try (word.strip_suffix("vw") else word.strip_suffix("vi"))
  Line { slope: (try percent.to_float()) / 100.0 }
}

// As in CSS, the lower limit wins if the two cross.
fn Formula.size_at(self, width: F64) -> F64 {
  max(@low, min(@line.pixels + @line.slope * width, @high))
}

// The widths where the line meets its limits, in order. A fixed size gets one, at a phone's width.
fn Formula.corners(self) -> List<F64> {
  (low, high) = (max(@low, F64(curve.min_size)), min(@high, F64(curve.max_size)))
  if @line.slope == 0.0 or low >= high { return [320.0] }
  sizes = if @line.slope > 0.0 { [low, high] } else { [high, low] }
  sizes.map(size => ((size - @line.pixels) / @line.slope).clamp(1.0, F64(max_width)))
}

fn Formula.to_curve(self) -> Imported {
  claim if result.fit is :exact { has_sizes_of(result.shape, self) }

  var handles = List<Handle>(), fit = Fit.exact
  for corner in @corners() {
    width = corner.round().to_int_clamped(1, max_width)
    size = grips.nearest_size(@size_at(corner), 0.01)
    if max((F64(width) - corner).abs(), (F64(size) - @size_at(corner)).abs()) > tolerance {
      fit = :rounded
    }

    // Two corners within a pixel make a jump.
    if handles.last() is some(last) and last.width == width {
      handles[0] = Handle {
        width,
        size,
        jump_from: if last.size == size { none } else { last.size },
      }
    } else {
      handles.push(Handle { width, size })
    }
  }

  shape = Curve(handles)
  if not @is_followed_by(shape) { fit = :rounded }
  ends = [@size_at(1.0), @size_at(F64(max_width))]
  if ends.any(size => size < F64(curve.min_size) or size > F64(curve.max_size)) { fit = :cut_off }
  Imported { shape, fit }
}

spec fn has_sizes_of(shape: Curve, formula: Formula) -> Bool {
  every width: Width {
    (shape.seen_size(width).pixels() - formula.size_at(F64(width))).abs() <= 1e-6
  }
}

// On a steep line, a corner that's all but whole can still be far off in size.
fn Formula.is_followed_by(self, shape: Curve) -> Bool {
  claim if result { has_sizes_of(shape, self) }

  for width in 1..=max_width {
    error = (shape.seen_size(width).pixels() - @size_at(F64(width))).abs()
    if not (error <= tolerance) { return false }
  }

  true
}
