// A style's font size at each width of the page.
import json { Json }
import ./ranges { Width, max_width }

pub type Pixels = Decimal(2)

pub const min_size: Pixels = 4
pub const max_size: Pixels = 240

pub type FontSize = Pixels where min_size <= it <= max_size, "Enter a size from 4 to 240 px."

// A handle at a layout breakpoint has a jump. The curve arrives at `jump_from`, and `size` applies
// from the handle's own width on, as it would under a `min-width` media query.
pub data Handle { width: Width, size: FontSize, jump_from: FontSize? = none }
Handle is Json

pub fn Handle.size_before(self) -> FontSize { @jump_from else @size }

// The search for corrections slows with the square of this, and mustn't freeze the page.
pub const max_handles = 16

// Straight lines join the handles, and the size is level before the first and after the last.
pub type Curve { pub readonly handles: List<Handle> }
  where not handles.is_empty(),
    every i in 1..handles.size { handles[i - 1].width < handles[i].width }
  // This is also tested of a curve that's read from a link, or from the browser's storage.
  claim @handles.size <= max_handles

pub Curve is Json

pub fn Curve.new(handles: [Handle]) -> Curve {
  proved require handles.size <= max_handles

  Curve { handles }
}

pub fn Curve.set(edit self, index: Size, take handle: Handle) { @handles[index] = handle }

pub fn Curve.insert(edit self, index: Size, handle: Handle) {
  proved require @handles.size < max_handles

  @handles.insert(index, handle)
}

pub fn Curve.remove(edit self, index: Size) { _ = @handles.remove(index) }

// A browser's zoom, as a percentage.
pub type Zoom = Int where 100 <= it <= 500

// A size as a fraction, so that no verdict depends on rounding. It counts ten-thousandths of a
// pixel, which is what a percentage of a FontSize comes in.
pub data ExactSize { numerator: Int, denominator: Int }
  where 0 < numerator <= 100_000_000_000 and 0 < denominator <= max_width

pub fn ExactSize.is_below(self, other: ExactSize) -> Bool {
  @numerator * other.denominator < other.numerator * @denominator
}

pub fn ExactSize.pixels(self) -> F64 { F64(@numerator) / F64(@denominator * 10_000) }

// How large the text is on the screen. Zoom narrows the page to `window * 100 / zoom`, which
// needn't be a whole width, and then magnifies the size that the curve has there.
pub fn Curve.seen_size(self, window: Width, zoom: Zoom = 100) -> ExactSize {
  spec page = window * 100 / zoom  // Handles are at whole widths, so this can round down.
  spec first = @handles[0]
  spec last = @handles[@handles.size - 1]
  claim if page < first.width { is_magnified(result, first.size_before(), zoom) }
  claim if page >= last.width { is_magnified(result, last.size, zoom) }
  claim every i in 1..@handles.size {
    if @handles[i - 1].width <= page < @handles[i].width {
      is_on_line(result, @handles[i - 1], @handles[i], window, zoom)
    }
  }

  prove every later in 0..@handles.size {
    every earlier in 0..later { @handles[earlier].width < @handles[later].width }
  }

  prove every handle in @handles { is_past(handle, window, zoom) == (page >= handle.width) }

  match @handles.find_where(handle => not is_past(handle, window, zoom)) {
    none => magnified(@handles[@handles.size - 1].size, zoom)
    some(0) => magnified(@handles[0].size_before(), zoom)
    some(next) => between(@handles[next - 1], @handles[next], window, zoom)
  }
}

// Whether the zoomed page is at least as wide as the handle.
fn is_past(handle: Handle, window: Width, zoom: Zoom) -> Bool {
  window * 100 >= handle.width * zoom
}

pub fn magnified(size: FontSize, zoom: Zoom) -> ExactSize {
  ExactSize { numerator: size.units * zoom, denominator: 1 }
}

fn between(left: Handle, right: Handle, window: Width, zoom: Zoom) -> ExactSize {
  require is_past(left, window, zoom) and not is_past(right, window, zoom)

  past_left = window * 100 - left.width * zoom
  short_of_right = right.width * zoom - window * 100
  ExactSize {
    numerator: left.size.units * short_of_right + right.size_before().units * past_left,
    denominator: right.width - left.width,
  }
}

spec fn is_magnified(size: ExactSize, original: FontSize, zoom: Int) -> Bool {
  size.numerator == size.denominator * original.units * zoom
}

// This is size = zoom × (left.size + rise / run × (window / zoom − left.width)), multiplied out.
pub spec fn is_on_line(
  size: ExactSize,
  left: Handle,
  right: Handle,
  window: Int,
  zoom: Int,
) -> Bool {
  rise = right.size_before().units - left.size.units
  run = right.width - left.width
  size.numerator * run
    == size.denominator * (left.size.units * run * zoom + rise * (window * 100 - left.width * zoom))
}

pub spec fn Curve.is_level(self) -> Bool {
  every handle in @handles {
    handle.size_before() == handle.size and handle.size == @handles[0].size
  }
}

pub proof fn level_size(shape: Curve, window: Width, zoom: Zoom) {
  require shape.is_level()

  spec size = shape.seen_size(window, zoom)
  claim size.numerator == shape.handles[0].size.units * zoom * size.denominator
}

pub spec fn Curve.stays_within(self, low: FontSize, high: FontSize) -> Bool {
  every handle in @handles {
    low <= handle.size_before() <= high and low <= handle.size <= high
  }
}

// A curve never goes beyond the sizes of its handles.
pub proof fn size_is_within(shape: Curve, window: Width, low: FontSize, high: FontSize) {
  require shape.stays_within(low, high)

  spec size = shape.seen_size(window)
  claim low.units * 100 * size.denominator <= size.numerator
  claim size.numerator <= high.units * 100 * size.denominator
}
