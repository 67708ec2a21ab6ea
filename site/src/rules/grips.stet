// The ways to change a curve. A grip is a point to hold it by, so a handle with a jump has two.
import ./curve { Curve, FontSize, Handle, Pixels, max_handles }
import ./ranges { Range, Width, max_width }

pub data Grip { index: Size, is_before_jump: Bool = false }

pub fn all(shape: Curve) -> List<Grip> {
  claim every grip in result {
    shape.handles.get(grip.index) is some(handle)
      and if grip.is_before_jump { handle.jump_from is not none }
  }

  claim every index, handle in shape.handles {
    result.has(Grip { index })
      and if handle.jump_from is not none { result.has(Grip { index, is_before_jump: true }) }
  }

  var found = List<Grip>()
  for index, handle in shape.handles {
    if handle.jump_from is not none { found.push(Grip { index, is_before_jump: true }) }
    found.push(Grip { index })
  }

  found
}

pub fn size_of(shape: Curve, grip: Grip) -> FontSize {
  handle = shape.handles[grip.index]
  if grip.is_before_jump { handle.size_before() } else { handle.size }
}

pub fn sizes(shape: Curve) -> List<FontSize> { all(shape).map(grip => size_of(shape, grip)) }

pub fn resize(edit shape: Curve, grip: Grip, size: FontSize) {
  handle = shape.handles[grip.index]
  resized = if grip.is_before_jump {
    Handle { ..handle, jump_from: size }
  } else {
    Handle { ..handle, size }
  }

  shape.set(grip.index, resized)
}

// The widths that a handle can have without reaching a neighbor.
pub fn room(shape: Curve, index: Size) -> Range {
  require index < shape.handles.size

  Range {
    from: if index == 0 { 1 } else { shape.handles[index - 1].width + 1 },
    to: if shape.handles.get(index + 1) is some(next) { next.width - 1 } else { max_width },
  }
}

// Moves a handle as near to the width as its neighbors allow.
pub fn slide(edit shape: Curve, index: Size, width: Int) {
  require index < shape.handles.size
  claim never panics

  allowed = room(shape, index)
  shape.set(index, Handle { ..shape.handles[index], width: width.clamp(allowed.from, allowed.to) })
}

pub type Refusal = taken | full

// Puts a handle on the curve.
pub fn add_handle(edit shape: Curve, width: Width) {
  spec before = old shape.handles
  claim succeeds == (before.size < 16 and every handle in before { handle.width != width })
  claim never panics
  claim if fails { shape.handles == before }
  claim if succeeds {
    any i, added in shape.handles { added.width == width and shape.handles.without(i) == before }
  }

  if shape.handles.any(handle => handle.width == width) { fail Refusal.taken }
  if shape.handles.size >= max_handles { fail Refusal.full }
  index = shape.handles.find_where(handle => handle.width > width) else shape.handles.size
  size = nearest_size(shape.seen_size(width).pixels(), 0.01)
  shape.insert(index, Handle { width, size })
}

// A curve keeps its last handle.
pub fn remove_handle(edit shape: Curve, index: Size) {
  require index < shape.handles.size
  claim never panics

  if shape.handles.size > 1 { shape.remove(index) }
}

// A new jump starts a fifth lower, so that its two grips can be told apart.
pub fn set_jump(edit shape: Curve, index: Size, has_jump: Bool) {
  lower = nearest_size(F64(shape.handles[index].size) * 0.8, 0.5)
  shape.set(index, Handle {
    ..shape.handles[index],
    jump_from: if has_jump { lower } else { none },
  })
}

// The allowed size that's nearest, among the multiples of `step`.
pub fn nearest_size(pixels: F64, step: Pixels) -> FontSize {
  hundredths = (pixels / F64(step)).round() * F64(step.units)
  Pixels.units(hundredths.to_int_clamped(curve.min_size.units, curve.max_size.units))
}
