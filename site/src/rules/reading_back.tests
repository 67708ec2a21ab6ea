// The CSS that the page writes is read back as a sheet, and has to give the same sizes.
import ./audit { Unit }
import ./check
import ./curve { Curve, Handle }
import ./examples { Example }
import ./ranges { max_width }
import ./samples { at, curve_of, heading_and_body, jump, random_curve, random_ramp, through }
import ./sheets { accept, surveyed }
import ./stylesheet

fn expect_same_sizes(found: Curve, written: Curve) {
  for zoom in [100, 133] {
    for window in 2..=max_width {
      (one, other) = (found.seen_size(window, zoom), written.seen_size(window, zoom))
      expect not one.is_below(other) and not other.is_below(one)
    }
  }

  expect found.seen_size(1).pixels() == written.seen_size(1).pixels()
}

test "an example's CSS reads back with its sizes and its failing ranges" (example: Example) {
  before = example.audit()
  blocks =
    before.styles().map(style => stylesheet.write(style.first_selector, before.curve(style), :rem))
  after = surveyed(blocks.join("\n")).accepted(before)
  expect after.styles() == before.styles() and after.marks.is_empty()
  for style in before.styles() {
    expect_same_sizes(after.curve(style), before.curve(style))
    expect check.findings(after, style) == check.findings(before, style)
  }
}

// Rounded to four decimals, body text would be 16.0006 px at 360, and so larger than the heading.
test "a heading that only just passes still does once its clamp() is read back" {
  before =
    heading_and_body(through([at(360, 16), at(1440, 40)]), through([at(360, 16), at(1440, 20)]))
  blocks =
    before.styles().map(style => stylesheet.write(style.first_selector, before.curve(style), :rem))
  after = surveyed(blocks.join("\n")).accepted(before)
  expect after.curves == before.curves and after.marks.is_empty() and check.passes(after, :h1)
}

test "any curve's CSS reads back with the same sizes, and no mark" (
  first: Handle,
  others: List<Handle>,
  seed: u64,
  unit: Unit,
) {
  set_time_limit(120s)
  for shape in [curve_of(first, others), random_curve(seed), random_ramp(seed)] {
    subject = accept(stylesheet.write("h2", shape, unit))
    expect subject.marks.is_empty()
    expect_same_sizes(subject.curve(:h2), shape)
  }
}

test "so do the steepest lines, the slightest bend, and jumps at both ends" {
  curves: List<List<Handle>> = [
    [jump(1, 240, 4), at(2, 240), at(3838, 4), at(3839, 240), jump(3840, 4, 240)],
    [at(1, 4), at(3839, 42.38), at(3840, 42.4)],
    [at(1, 239.98), at(1920, 239.99), at(3840, 240)],
    [at(3839, 4), at(3840, 240)],
    [at(3836, 240), at(3839, 4.01)],
    [at(1, 240), at(2, 4)],
    [at(1, 239.99), at(3840, 240)],
    [at(2, 240), at(3839, 239.99)],
  ]

  for handles in curves {
    subject = accept(stylesheet.write("h2", through(handles), each(:rem, :px)))
    expect subject.marks.is_empty()
    expect_same_sizes(subject.curve(:h2), through(handles))
  }
}
