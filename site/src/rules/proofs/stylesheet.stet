// Why each handle's value is the curve's size, from that handle up to the next.
part of stylesheet

spec fn is_right_in_stretch(
  shape: Curve,
  i: Size,
  value: Value,
  window: Width,
  zoom: Zoom,
) -> Bool {
  require i < shape.handles.size

  if window * 100 >= shape.handles[i].width * zoom
      and (i + 1 == shape.handles.size or window * 100 < shape.handles[i + 1].width * zoom) {
    computes_to(value, window, zoom, shape.seen_size(window, zoom))
  }
}

proof fn stretch_is_right(shape: Curve, i: Size, value: Value, window: Width, zoom: Zoom) {
  require i < shape.handles.size and value == value_from(shape.handles[i], shape.handles.get(i + 1))

  claim is_right_in_stretch(shape, i, value, window, zoom)

  handle = shape.handles[i]
  if shape.handles.get(i + 1) is some(next)
      and handle.width * zoom <= window * 100 < next.width * zoom {
    line_is_right(shape.seen_size(window, zoom), handle, next, window, zoom)
  }
}

proof fn line_is_right(size: ExactSize, left: Handle, right: Handle, window: Width, zoom: Zoom) {
  require left.width < right.width and curve.is_on_line(size, left, right, window, zoom)

  claim computes_to(value_from(left, right), window, zoom, size)
}
