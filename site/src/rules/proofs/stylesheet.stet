// Why each handle's value is the curve's size, from that handle up to the next, and why a
// clamp() is at every width.
part of stylesheet

spec fn is_right_in_stretch(
  shape: Curve,
  i: Size,
  value: Value,
  window: Width,
  zoom: Zoom,
) -> Bool {
  require i < shape.handles.size

  if window * 100 >= shape.handles[i].width * zoom
      and (i + 1 == shape.handles.size or window * 100 < shape.handles[i + 1].width * zoom) {
    computes_to(value, window, zoom, shape.seen_size(window, zoom))
  }
}

proof fn stretch_is_right(shape: Curve, i: Size, value: Value, window: Width, zoom: Zoom) {
  require i < shape.handles.size and value == value_from(shape.handles[i], shape.handles.get(i + 1))

  claim is_right_in_stretch(shape, i, value, window, zoom)

  handle = shape.handles[i]
  if shape.handles.get(i + 1) is some(next)
      and handle.width * zoom <= window * 100 < next.width * zoom {
    line_is_right(shape.seen_size(window, zoom), handle, next, window, zoom)
  }
}

proof fn line_is_right(size: ExactSize, left: Handle, right: Handle, window: Width, zoom: Zoom) {
  require left.width < right.width and curve.is_on_line(size, left, right, window, zoom)

  claim computes_to(value_from(left, right), window, zoom, size)
}

spec fn is_through(value: Clamp, left: Handle, right: Handle) -> Bool {
  value.low == min(left.size, right.size)
    and value.high == max(left.size, right.size)
    and value.offset.units == left.size.units * right.width - right.size.units * left.width
    and value.rise.units == right.size.units - left.size.units
    and value.run == right.width - left.width
}

proof fn clamp_is_right(shape: Curve, value: Clamp, window: Width, zoom: Zoom) {
  require is_plainly_fluid(shape) and is_through(value, shape.handles[0], shape.handles[1])

  claim clamps_to(value, window, zoom, shape.seen_size(window, zoom))

  (left, right, size) = (shape.handles[0], shape.handles[1], shape.seen_size(window, zoom))
  if left.width * zoom <= window * 100 < right.width * zoom {
    slope_is_right(size, value, left, right, window, zoom)
  } else {
    level_end_is_right(size, value, left, right, window, zoom)
  }
}

// Beyond a handle, the line has gone past that handle's size, so the limit takes over.
proof fn level_end_is_right(
  size: ExactSize,
  value: Clamp,
  left: Handle,
  right: Handle,
  window: Width,
  zoom: Zoom,
) {
  require is_through(value, left, right)
  require (window * 100 < left.width * zoom
      and size.numerator == size.denominator * left.size.units * zoom)
    or (window * 100 >= right.width * zoom
      and size.numerator == size.denominator * right.size.units * zoom)

  claim clamps_to(value, window, zoom, size)

  line_from_each_end(value, left, right, window, zoom)
}

proof fn slope_is_right(
  size: ExactSize,
  value: Clamp,
  left: Handle,
  right: Handle,
  window: Width,
  zoom: Zoom,
) {
  require is_through(value, left, right) and right.size_before() == right.size
  require left.width * zoom <= window * 100 < right.width * zoom
  require curve.is_on_line(size, left, right, window, zoom)

  claim clamps_to(value, window, zoom, size)

  spec line = value.offset.units * zoom + value.rise.units * window * 100
  prove value.low.units * value.run * zoom <= line <= value.high.units * value.run * zoom
  prove size.numerator * value.run == size.denominator * line
}

proof fn line_from_each_end(value: Clamp, left: Handle, right: Handle, window: Width, zoom: Zoom) {
  require is_through(value, left, right)

  spec line = value.offset.units * zoom + value.rise.units * window * 100
  claim line
    == left.size.units * value.run * zoom + value.rise.units * (window * 100 - left.width * zoom)
  claim line
    == right.size.units * value.run * zoom + value.rise.units * (window * 100 - right.width * zoom)
}
