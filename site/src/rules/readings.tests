import ./samples { at, jump, random_audit, through }

fn model_ratio(shape: Curve, window: Width, zooms: [Zoom]) -> F64 {
  var most = 0.0
  for zoom in zooms { most = max(most, shape.seen_size(window, zoom).pixels()) }
  most / shape.seen_size(window).pixels()
}

test "the best zoom is the one that gives most, even within the same whole percent" {
  // 200% gives 40 px, and 250% gives 40.1 px.
  expect best(through([jump(500, 16.04, 20)]), 1000, [200, 250])
    == Reading { window: 1000, zoom: 250, enlargement: 200 }
  expect best(through([jump(500, 16, 20)]), 1000, [200, 250])?.zoom == 200
}

test "a window isn't called the worst for a zoom that another one beats there" {
  // Up to 1249, 250% gives 200.5%. From 1250 it gives 125%, which leaves just the 200% of 200%.
  notched = through([jump(500, 16.04, 10), jump(550, 10, 20)])
  expect weakest(notched, Range { from: 1100, to: 1300 }, [200, 250])
    == Reading { window: 1250, zoom: 200, enlargement: 200 }
}

test "of several widths with the same gap, the first is named" {
  heading = through([at(400, 16), at(800, 14)])
  expect largest_gap(heading, through([at(1, 16)]), Range { from: 401, to: 2000 }) == (800, 2.0)
}

test "no window does worse than the weakest" (seed: u64) {
  subject = random_audit(seed)
  (shape, widths, zooms) =
    (subject.curve(:body), subject.requirement.widths, subject.requirement.zooms)
  found = weakest(shape, widths, zooms) else return
  lowest = model_ratio(shape, found.window, zooms)
  for window in widths.from..=widths.to {
    expect model_ratio(shape, window, zooms) > lowest - 1e-12
  }
}
