import ./samples { at, jump, through }

test "each side of a jump is resized by its own grip" {
  var shape = through([at(400, 20), jump(800, 30, 40)])
  expect sizes(shape) == [20, 30, 40]
  resize(edit shape, Grip { index: 1, is_before_jump: true }, 25)
  resize(edit shape, Grip { index: 1 }, 45)
  expect shape == through([at(400, 20), jump(800, 25, 45)])
}

test "a handle stops a pixel short of its neighbor, and at the ends of the scale" {
  var shape = through([at(400, 20), at(800, 30)])
  slide(edit shape, 0, 900)
  slide(edit shape, 1, 9000)
  expect shape == through([at(799, 20), at(3840, 30)])
  slide(edit shape, 1, 5)
  slide(edit shape, 0, -5)
  expect shape == through([at(1, 20), at(800, 30)])
}

test "a new handle lies on the curve, and is added only once" {
  var shape = through([at(400, 20), jump(800, 30, 40)])
  add_handle(edit shape, 500)
  expect add_handle(edit shape, 500) fails Refusal.taken
  add_handle(edit shape, 900)
  expect shape == through([at(400, 20), at(500, 22.5), jump(800, 30, 40), at(900, 40)])
}

test "the last handle can't be removed" {
  var shape = through([at(400, 20), at(800, 30)])
  remove_handle(edit shape, 0)
  remove_handle(edit shape, 0)
  expect shape == through([at(800, 30)])
}

test "a jump comes and goes without changing the size from its width on" {
  var shape = through([at(400, 20)])
  set_jump(edit shape, 0, true)
  expect shape == through([jump(400, 16, 20)])
  set_jump(edit shape, 0, false)
  expect shape == through([at(400, 20)])
}

expect nearest_size(16.3, 0.5) == 16.5
expect nearest_size(-3.0, 0.5) == 4 and nearest_size(999.0, 0.5) == 240
