import ./samples { at, curve_of, jump, through }

test "the size is level outside the handles, and on a line between them" {
  fluid = through([at(400, 20), at(1200, 60)])
  expect fluid.seen_size(1).pixels() == 20.0
  expect fluid.seen_size(600).pixels() == 30.0
  expect fluid.seen_size(3840).pixels() == 60.0
}

test "zoom narrows the page before it magnifies the text" {
  expect through([at(400, 20), at(1200, 60)]).seen_size(1200, 200).pixels() == 60.0
}

test "a jump applies from its own width, and not from half a pixel before" {
  stepped = through([jump(768, 16, 24)])
  expect stepped.seen_size(767).pixels() == 16.0
  expect stepped.seen_size(768).pixels() == 24.0
  expect stepped.seen_size(1535, 200).pixels() == 32.0
  expect stepped.seen_size(1536, 200).pixels() == 48.0
}

test "a window twice as wide at 200% has text exactly twice as large" (
  first: Handle,
  others: List<Handle>,
  window: Width,
) {
  wider = Width.of(window * 2) else return
  shape = curve_of(first, others)
  expect shape.seen_size(wider, 200).pixels() == 2.0 * shape.seen_size(window).pixels()
}
