// The chart's geometry. Its units are the data's own: page widths across, and font sizes up.
import ./audit { Audit, Style }
import ./curve { Curve }
import ./grips
import ./ranges { Range, Width }
import ./wording { plain }

// Both axes start at zero, since zoom makes a page narrower than any window that's checked.
pub data Axes { right: Width, top: Int }

// Fits one style and the body text, with room to drag them higher.
pub fn Axes.fitting(subject: Audit, style: Style) -> Axes {
  shape = subject.curve(style)
  sizes = grips.sizes(shape) + grips.sizes(subject.curve(:body))
  largest = sizes.max() else panic("a curve has at least one grip")
  wanted = min(largest.to_int(:up) * 9 / 8 + 6, curve.max_size.to_int(:up))
  Axes {
    right: max(subject.requirement.widths.to, shape.handles[shape.handles.size - 1].width),
    top: wanted.ceil_div(size_step(wanted)) * size_step(wanted),
  }
}

table size_step(top: Int) -> Int {
  0..=32   => 4
  33..=64  => 8
  65..=140 => 20
  else     => 40
}

table width_step(right: Int) -> Int {
  0..=640     => 80
  641..=1280  => 160
  1281..=2560 => 320
  else        => 480
}

pub fn Axes.size_ticks(self) -> List<Int> { multiples(size_step(@top), @top) }

pub fn Axes.width_ticks(self) -> List<Int> { multiples(width_step(@right), @right) }

fn multiples(step: Int, limit: Int) -> List<Int> { List.filled_by(limit / step + 1, i => i * step) }

// These three give percentages of the chart.
pub fn Axes.across(self, width: Int) -> F64 { F64(width * 100) / F64(@right) }

pub fn Axes.up(self, pixels: F64) -> F64 { pixels * 100.0 / F64(@top) }

pub fn Axes.span(self, range: Range) -> F64 { @across(range.to - range.from) }

// `share` goes from 0 at the chart's left edge to 1 at its right.
pub fn Axes.width_at(self, share: F64) -> Width {
  (share * F64(@right)).round().to_int_clamped(1, @right)
}

// An SVG path, which is vertical at each jump.
pub fn path_of(shape: Curve) -> Text {
  var path = "M0 {plain(shape.handles[0].size_before())}"
  for handle in shape.handles {
    path.add(" L{handle.width} {plain(handle.size_before())}")
    if handle.jump_from is not none { path.add(" V{plain(handle.size)}") }
  }

  path + " H{ranges.max_width}"
}

// An SVG path with a box, one unit high, for each range.
pub fn boxes_of(found: [Range]) -> Text {
  found.map(range => "M{range.from} 0 H{range.to + 1} V1 H{range.from} Z").join(" ")
}
