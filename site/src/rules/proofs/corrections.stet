// Why the search always finds a correction if some zoom is high enough, and why it always ends.
part of corrections

proof fn safe_level_is_acceptable(subject: Audit, style: Style, shape: Curve, size: FontSize) {
  require subject.curves.has(style) and shape.stays_within(size, size)

  claim if has_high_zoom(subject.requirement) and is_safe_level(subject, style, size) {
    is_acceptable(subject, style, shape)
  }

  if has_high_zoom(subject.requirement) and is_safe_level(subject, style, size) {
    after = subject.with_curve(style, shape)
    prove every width: Width { check.can_be_enlarged(shape, width, subject.requirement) } by {
      level_can_be_enlarged(shape, width, subject.requirement)
    }

    prove every width: Width { keeps_order(subject, after, style, width) } by {
      safe_level_keeps_order(subject, style, shape, size, width)
    }

    prove check.passes(after, style)
  }
}

proof fn level_can_be_enlarged(shape: Curve, width: Width, requirement: Requirement) {
  require shape.is_level() and has_high_zoom(requirement)

  claim check.can_be_enlarged(shape, width, requirement)

  if requirement.zooms.first_where(zoom => zoom >= requirement.enlargement) is some(high) {
    check.fixed_text_follows_zoom(shape, width, high)
  }
}

// The changed style isn't below body size, and nor is any other that wasn't before.
spec fn keeps_order(before: Audit, after: Audit, changed: Style, width: Width) -> Bool {
  every style: Style {
    if before.curves.has(style)
        and after.curves.has(style)
        and check.is_below_body(after, style, width) {
      style != changed and check.is_below_body(before, style, width)
    }
  }
}

proof fn safe_level_keeps_order(
  subject: Audit,
  style: Style,
  shape: Curve,
  size: FontSize,
  width: Width,
) {
  require subject.curves.has(style) and shape.stays_within(size, size)
  require is_safe_level(subject, style, size)

  claim keeps_order(subject, subject.with_curve(style, shape), style, width)

  body = subject.curve(:body)
  curve.size_is_within(shape, width, size, size)
  if style == :body {
    curve.size_is_within(body, width, size, curve.max_size)
    prove not body.seen_size(width).is_below(shape.seen_size(width))
    prove every other: ExactSize {
      if other.is_below(shape.seen_size(width)) { other.is_below(body.seen_size(width)) }
    }
  } else if style != :caption {
    curve.size_is_within(body, width, curve.min_size, size)
    prove not shape.seen_size(width).is_below(body.seen_size(width))
  }
}

// Each size has stayed put, or is strictly between its two ends.
spec fn is_on_the_way(from: Curve, step: Curve, to: Curve) -> Bool {
  differs_only_in_sizes(from, step)
    and differs_only_in_sizes(from, to)
    and every i, start in from.handles {
      is_step(start.size, step.handles[i].size, to.handles[i].size)
        and is_step(start.size_before(), step.handles[i].size_before(), to.handles[i].size_before())
    }
}

spec fn is_step(from: FontSize, step: FontSize, to: FontSize) -> Bool {
  step == from or from < step < to or to < step < from
}

spec fn gap(one: Handle, other: Handle) -> Int {
  (one.size.units - other.size.units).abs()
    + (one.size_before().units - other.size_before().units).abs()
}

// How far apart two curves are, over their first `count` handles.
spec fn distance(one: Curve, other: Curve, count: Int) -> Int {
  claim result >= 0

  if count <= 0 or count > one.handles.size or count > other.handles.size { return 0 }
  distance(one, other, count - 1) + gap(one.handles[count - 1], other.handles[count - 1])
}

proof fn step_shortens(from: Curve, step: Curve, to: Curve, count: Int) {
  require 0 <= count <= from.handles.size

  claim if is_on_the_way(from, step, to) {
    distance(from, step, count) + distance(step, to, count) == distance(from, to, count)
      and every i in 0..count {
        if step.handles[i] != from.handles[i] {
          distance(from, step, count) > 0 and distance(step, to, count) > 0
        }
      }
  }

  if count > 0 { step_shortens(from, step, to, count - 1) }
}
