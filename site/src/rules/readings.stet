// Single measurements, which explain a verdict.
import ./check
import ./curve { Curve, Zoom }
import ./ranges { Width }

pub data Reading { window: Width, zoom: Zoom, enlargement: Int }

// The most that a reader can get in a window. Of two zooms that tie, it's the first.
pub fn best(shape: Curve, window: Width, zooms: [Zoom]) -> Reading? {
  claim (result is none) == zooms.is_empty()
  claim if result is some(found) {
    every zoom in zooms { check.enlargement(shape, window, zoom) <= found.enlargement }
  }

  zoom = try zooms.max_by(each => check.enlargement(shape, window, each))
  Reading { window, zoom, enlargement: check.enlargement(shape, window, zoom) }
}
