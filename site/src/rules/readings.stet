// Single measurements, which explain a verdict.
import ./check
import ./curve { Curve, Zoom }
import ./ranges { Range, Width }

pub data Reading { window: Width, zoom: Zoom, enlargement: Int }

// The most that a reader can get in a window. Of two zooms that tie, it's the first.
pub fn best(shape: Curve, window: Width, zooms: [Zoom]) -> Reading? {
  claim (result is none) == zooms.is_empty()
  claim if result is some(found) {
    every zoom in zooms { check.enlargement(shape, window, zoom) <= found.enlargement }
  }

  zoom = try zooms.max_by(each => check.enlargement(shape, window, each))
  Reading { window, zoom, enlargement: check.enlargement(shape, window, zoom) }
}

// The best reading in the window where that's lowest.
pub fn weakest(shape: Curve, widths: Range, zooms: [Zoom]) -> Reading? {
  bests = each_width(widths).filter_map(width => best(shape, width, zooms))
  bests.min_by(reading => {
    zoomed = shape.seen_size(reading.window, reading.zoom).pixels()
    (reading.enlargement, millionths(zoomed / shape.seen_size(reading.window).pixels()))
  })
}

// The width where a heading is furthest below body size, and by how many pixels.
pub fn largest_gap(heading: Curve, body: Curve, widths: Range) -> (Width, F64) {
  gaps = each_width(widths).map(width => {
    (width, body.seen_size(width).pixels() - heading.seen_size(width).pixels())
  })

  gaps.max_by(((_, gap)) => millionths(gap)) else panic("a range has at least one width")
}

fn each_width(range: Range) -> List<Width> { List.filled_by(range.count(), i => range.from + i) }

// Rounding lets equal values tie, so the first width of a level stretch is the one that's named.
fn millionths(value: F64) -> Int {
  (value * 1e6).round().to_int() else panic("sizes are finite")
}
