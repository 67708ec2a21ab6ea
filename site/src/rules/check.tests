import ./curve { Handle }
import ./samples { at, curve_of, heading_and_body, jump, through, usual_requirement }

fn ends(found: [Range]) -> List<(Int, Int)> { found.map(range => (range.from, range.to)) }

test "a steep heading fails from where it passes 50 px until 500% zoom gets onto the slope" {
  // 500% of 20 px is twice 50 px, which is the size at 1000. Twice 60 px takes 500% of 24 px, which
  // is the size at 480, or a fifth of 2400.
  steep = through([at(400, 20), at(1200, 60)])
  expect ends(zoom_failures(steep, usual_requirement())) == [(1001, 2399)]
}

test "a ratio of exactly 2.5 passes, and a hundredth of a pixel more doesn't" {
  expect zoom_failures(through([at(400, 20), at(1200, 50)]), usual_requirement()).is_empty()
  over = through([at(400, 20), at(1200, 50.01)])
  expect ends(zoom_failures(over, usual_requirement())) == [(1200, 2000)]
  expect enlargement(over, 1200, 500) == 199
}

test "each jump fails for as long as zoom carries the page back across it" {
  steps = through([jump(400, 16, 17), jump(1000, 17, 18)])
  expect ends(zoom_failures(steps, usual_requirement([200]))) == [(400, 799), (1000, 1999)]
}

test "a lower zoom can pass where the highest fails" {
  cliff = through([jump(500, 10, 40)])
  expect enlargement(cliff, 1000, 500) == 125
  expect ends(zoom_failures(cliff, usual_requirement([200, 500]))) == [(500, 999)]
}

test "a failure at a single width is found" {
  spike = through([jump(700, 16, 60), at(701, 16)])
  expect ends(zoom_failures(spike, usual_requirement())) == [(700, 700)]
}

test "with no zoom allowed, every width fails" {
  expect ends(zoom_failures(through([at(1, 16)]), usual_requirement([]))) == [(320, 2560)]
}

test "a heading fails where it's below body size, but not where they're equal" {
  subject = heading_and_body(through([at(400, 14), at(800, 18)]), through([at(1, 16)]))
  expect ends(findings(subject, :h1).below_body) == [(320, 599)]
  expect not passes(subject, :h1) and passes(subject, :body)
}

test "a caption may be smaller than body text" {
  var subject = heading_and_body(through([at(1, 32)]), through([at(1, 16)]))
  subject.curves[:caption] = through([at(1, 12)])
  expect passes(subject, :caption)
}

// The size in floating point, as a browser would work it out.
fn model_size(shape: Curve, page_width: F64) -> F64 {
  var size = F64(shape.handles[0].size_before())
  for i, handle in shape.handles {
    if page_width < F64(handle.width) { break }
    size = F64(handle.size)
    next = shape.handles.get(i + 1) else break
    share = (page_width - F64(handle.width)) / F64(next.width - handle.width)
    size += share * (F64(next.size_before()) - size)
  }

  size
}

test "the enlargement matches a plain model" (
  first: Handle,
  others: List<Handle>,
  window: Width,
  zoom: Zoom,
) {
  shape = curve_of(first, others)
  zoomed = F64(zoom) * model_size(shape, F64(window * 100) / F64(zoom))
  expected = zoomed / model_size(shape, F64(window))
  expect -0.000001 < expected - F64(enlargement(shape, window, zoom)) < 1.000001
}
