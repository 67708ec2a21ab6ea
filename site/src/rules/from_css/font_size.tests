import random
import ../curve { Curve, Handle, Zoom }
import ../ranges { max_width }
import ../samples { at, jump, through }
import ../sheets { accept, surveyed }
import ./tracing { Fit }

fn traced(fit: Fit, handles: List<Handle>) -> Traced { Traced { shape: through(handles), fit } }

expect curve_of("clamp(1rem, 0.5rem + 2vw, 3rem)") == traced(:exact, [at(400, 16), at(2000, 48)])

expect curve_of(" Font-Size: clamp(16px,calc(3rem - 2vi),40px); ")
  == traced(:exact, [at(400, 40), at(1600, 16)])

expect curve_of("max(5vw, 1rem)") == traced(:exact, [at(320, 16), at(3840, 192)])
expect curve_of(".875rem") == traced(:exact, [at(320, 14)])
expect curve_of("clamp(2rem, 1vw, 1rem)") == traced(:exact, [at(320, 32)])
expect curve_of("clamp(1rem, 3vw, 2rem)") == traced(:rounded, [at(533, 16), at(1067, 32)])
expect curve_of("clamp(10px, 10000vw - 50000px, 20px)") == traced(:rounded, [jump(500, 10, 20)])
expect curve_of("min(2rem, 4vw)") == traced(:cut_off, [at(100, 4), at(800, 32)])

expect curve_of("max(1vw, 2vw)") == traced(:cut_off, [at(200, 4), at(3840, 76.8)])
expect curve_of("calc(1.375rem + 1.5vw)") == traced(:rounded, [at(1, 22.02), at(3840, 79.6)])

expect curve_of("clamp(24px, 24px + (96 - 24) * (100vw - 320px) / 960, 96px)")
  == traced(:exact, [at(320, 24), at(1280, 96)])

expect curve_of("max(1rem, min(4vw, 2rem), calc(2vw))")
  == traced(:exact, [at(400, 16), at(800, 32), at(1600, 32), at(3840, 76.8)])

// Both curves have the CSS's size at every whole width, but the second doesn't between two of them.
expect curve_of("clamp(10px, 1000vw - 4990px, 20px)") == traced(:exact, [at(500, 10), at(501, 20)])
expect curve_of("clamp(10px, 4000vw - 20030px, 20px)") == traced(:rounded, [jump(501, 10, 20)])

test "a value is refused once its corners need over 16 handles" {
  ramps = List.filled_by(8, i => " + clamp(0px, 1vw - {2 * i + 1}px, 1px)").join("")
  expect curve_of("16px{ramps}")?.shape.handles.size == 16
  expect curve_of("16px{ramps} + max(0px, 1vw - 20px)") is none
}

expect curve_of(
  each(
    "",
    "16",
    "2em",
    "1rem+2vw",
    "1rem +",
    "1rem * 2px",
    "clamp(1rem, 2vw)",
    "120%",
    "var(--size)",
    "nanpx",
    "1e999px",
  )
) is none

test "any numbers in a clamp() are read or refused, without a panic" (numbers: [F64; 4]) {
  _ = curve_of("clamp({numbers[0]}px, {numbers[1]}rem + {numbers[2]}vw, {numbers[3]}px)")
}

// The CSS is still 10 px at 500, and reaches 20 px a ten-millionth of a pixel later.
expect curve_of("clamp(10px, 10000000000vw - 50000000000px, 20px)")
  == traced(:rounded, [jump(500, 10, 20)])

// Generators print thirds like this, and mean whole corners.
expect curve_of("clamp(1rem, 0.8333333333333334rem + 0.8333333333333334vw, 1.5rem)")
  == traced(:exact, [at(320, 16), at(1280, 24)])

expect curve_of("16.004px") == traced(:rounded, [at(320, 16)])
expect curve_of("max(1rem, 10vw)") == traced(:cut_off, [at(160, 16), at(2400, 240)])

type Form = clamp | clamp_of_calc | max_first | max_last | min_first | min_last | calc | bare

// A font-size by its numbers, of which the line is `pixels + vw`.
data Pasted { form: Form, low: F64, pixels: F64, vw: F64, high: F64, is_in_rem: Bool }

fn Pasted.length(self, size: F64) -> Text {
  if @is_in_rem { "{size / 16.0}rem" } else { "{size}px" }
}

fn Pasted.css(self) -> Text {
  (low, high) = (@length(@low), @length(@high))
  line = "{@length(@pixels)} {if @vw < 0.0 { "-" } else { "+" }} {@vw.abs()}vw"
  match @form {
    :clamp => "clamp({low}, {line}, {high})"
    :clamp_of_calc => "font-size: clamp({low},calc({line}),{high});"
    :max_first => "max({low}, {line})"
    :max_last => "max({line}, {low})"
    :min_first => "min({high}, {line})"
    :min_last => "min({line}, {high})"
    :calc => "calc({line})"
    :bare => line
  }
}

fn Pasted.size(self, page_width: F64) -> F64 {
  line = @pixels + @vw * page_width / 100.0
  match @form {
    :clamp | :clamp_of_calc => max(@low, min(line, @high))
    :max_first | :max_last => max(@low, line)
    :min_first | :min_last => min(@high, line)
    :calc | :bare => line
  }
}

// A page that's under a pixel wide is left out, since no handle can be there.
fn Pasted.largest_error(self, shape: Curve, zoom: Zoom) -> F64 {
  var largest = 0.0
  for window in zoom.ceil_div(100)..=max_width {
    size = shape.seen_size(window, zoom).pixels() * 100.0 / F64(zoom)
    largest = max(largest, (size - @size(F64(window * 100) / F64(zoom))).abs())
  }

  largest
}

test "a curve is as near to the CSS as its fit says, at every width" (
  form: Form,
  is_in_rem: Bool,
  zoom: Zoom,
  seed: u64,
) {
  var rng = random.new(seed)
  pasted = Pasted {
    form,
    is_in_rem,
    low: F64(rng.below(80)) / 2.0,
    pixels: F64(rng.below(100) - 20),
    vw: F64(rng.below(40) - 10) / 4.0,
    high: F64(rng.below(260)),
  }

  found = curve_of(pasted.css()) else panic("{pasted.css()} was refused")
  is_in_limits = [1.0, 3840.0].all(width => 4.0 <= pasted.size(width) <= 240.0)
  expect (found.fit is :cut_off) == not is_in_limits

  // Rounding moves a corner by up to half a pixel across, and half a hundredth up.
  error = max(pasted.largest_error(found.shape, 100), pasted.largest_error(found.shape, zoom))
  if found.fit is :exact { expect error < 1e-9 }
  if found.fit is :rounded { expect error < 0.5 * pasted.vw.abs() / 100.0 + 0.005 + 1e-9 }
}

test "a clamp() through any two handles is exact, and gives them back" (
  one: Handle,
  other: Handle,
  is_in_rem: Bool,
) {
  if one.width == other.width or one.size == other.size { return }
  slope = F64(other.size - one.size) / F64(other.width - one.width)
  pasted = Pasted {
    form: :clamp,
    is_in_rem,
    low: F64(min(one.size, other.size)),
    pixels: F64(one.size) - slope * F64(one.width),
    vw: slope * 100.0,
    high: F64(max(one.size, other.size)),
  }

  corners = [at(one.width, one.size), at(other.width, other.size)]
  expect curve_of(pasted.css()) == traced(:exact, corners.sorted_by(handle => handle.width))
}

test "a value that's pasted after a sheet is read as it would be in that sheet, or refused" (
  seed: u64,
) {
  var rng = random.new(seed)
  roots = ["100%", "16px", "62.5%", "20px", "clamp(8px, 2vw, 32px)", "12pt"]
  units = ["px", "PX", "vw", "vi", "rem", "REM", `r\65m`]
  lengths = List.filled_by(3, _ => "{1 + rng.below(9)}{units[rng.below(units.size)]}")
  values: List<Text> = [
    lengths[0],
    "calc({lengths[0]} + 2 * {lengths[1]}) /* 1rem */",
    "clamp({lengths.join(", ")})",
  ]

  root = roots[rng.below(roots.size)]
  site = "html\{font-size:{root}}body\{font-size:16px}"
  for value in values {
    pasted = read(value, accept(site).unit) catch _ {
      // Only a size that depends on another root may be refused.
      expect root is not "100%" | "16px"
      expect surveyed("h1\{font-size:{value}}html\{font-size:12pt}").outcome(:h1) is :not_checked(_)
      continue
    }

    in_sheet = surveyed("{site}h1\{font-size:{value}}").outcome(:h1)
    expect in_sheet is :traced(found, _) and found == pasted
  }
}
