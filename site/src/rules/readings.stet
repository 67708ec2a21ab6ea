// Single measurements, which explain a verdict.
import ./check
import ./curve { Curve, Zoom }
import ./fractions { Fraction }
import ./ranges { Range, Width }

pub data Reading { window: Width, zoom: Zoom, enlargement: Int }

// The reading is what one of the zooms really gives, and no other makes the text larger.
spec fn is_best(found: Reading, shape: Curve, zooms: [Zoom]) -> Bool {
  zooms.has(found.zoom)
    and found.enlargement == check.enlargement(shape, found.window, found.zoom)
    and every zoom in zooms {
      not shape.seen_size(found.window, found.zoom).is_below(shape.seen_size(found.window, zoom))
    }
}

// The most that a reader can get in a window. Of two zooms that tie, it's the first.
pub fn best(shape: Curve, window: Width, zooms: [Zoom]) -> Reading? {
  claim (result is none) == zooms.is_empty()
  claim if result is some(found) { found.window == window and is_best(found, shape, zooms) }
  claim if result is some(found) {
    every zoom in zooms { check.enlargement(shape, window, zoom) <= found.enlargement }
  }

  if zooms.is_empty() { return none }
  zoom = best_zoom(shape, window, zooms)
  prove every other in zooms {
    check.enlargement(shape, window, other) <= check.enlargement(shape, window, zoom)
  } by {
    check.larger_text_is_enlarged_more(shape, window, zoom, other)
  }

  Reading { window, zoom, enlargement: check.enlargement(shape, window, zoom) }
}

// Two zooms can round down to the same enlargement, so this compares the sizes that they give.
fn best_zoom(shape: Curve, window: Width, zooms: [Zoom]) -> Zoom {
  require not zooms.is_empty()
  claim zooms.has(result)
  claim every zoom in zooms {
    not shape.seen_size(window, result).is_below(shape.seen_size(window, zoom))
  }

  var found = zooms[0], largest = shape.seen_size(window, zooms[0])
  for at, zoom in zooms {
    invariant zooms.has(found) and largest == shape.seen_size(window, found)
    invariant every tried in zooms[..at] { not largest.is_below(shape.seen_size(window, tried)) }

    size = shape.seen_size(window, zoom)
    if largest.is_below(size) { (found, largest) = (zoom, size) }
  }

  found
}

// It's the best reading at one of the widths, and at each of the others some zoom does as well.
spec fn is_weakest(found: Reading, shape: Curve, widths: Range, zooms: [Zoom]) -> Bool {
  widths.has(found.window) and is_best(found, shape, zooms) and every width: Width {
    if widths.has(width) {
      any zoom in zooms {
        not growth(shape, width, zoom).is_below(growth(shape, found.window, found.zoom))
      }
    }
  }
}

// The best reading in the window where that's lowest.
pub fn weakest(shape: Curve, widths: Range, zooms: [Zoom]) -> Reading? {
  claim (result is none) == zooms.is_empty()
  claim if result is some(found) { is_weakest(found, shape, widths, zooms) }

  if zooms.is_empty() { return none }
  window = fractions.lowest_in(widths, width => {
    fractions.ratio(shape.seen_size(width, best_zoom(shape, width, zooms)), shape.seen_size(width))
  })

  best(shape, window, zooms)
}

// The enlargement before it's rounded.
spec fn growth(shape: Curve, window: Width, zoom: Zoom) -> Fraction {
  fractions.ratio(shape.seen_size(window, zoom), shape.seen_size(window))
}

pub spec fn has_largest_gap(found: Width, heading: Curve, body: Curve, widths: Range) -> Bool {
  widths.has(found) and every width: Width {
    if widths.has(width) {
      not lead(heading, body, width).is_below(lead(heading, body, found))
    }
  }
}

// The width where a heading is furthest below body size, and by how many pixels.
pub fn largest_gap(heading: Curve, body: Curve, widths: Range) -> (Width, F64) {
  claim has_largest_gap(result.0, heading, body, widths)

  worst = fractions.lowest_in(
    widths,
    width => fractions.difference(heading.seen_size(width), body.seen_size(width)),
  )
  (worst, body.seen_size(worst).pixels() - heading.seen_size(worst).pixels())
}

// How much larger the heading is, which is negative where it's too small.
spec fn lead(heading: Curve, body: Curve, window: Width) -> Fraction {
  fractions.difference(heading.seen_size(window), body.seen_size(window))
}
