// Suggests new sizes for a failing style's handles. A search proposes them, and the check decides.
import ./audit { Audit, Requirement, Style }
import ./check
import ./curve { Curve, ExactSize, FontSize, Handle }
import ./grips
import ./ranges { Width }

part proofs/corrections

pub table Direction | label: Str {
  up                | "Raise sizes"
  down              | "Lower sizes"
  both              | "Meet in the middle"
}

pub data Correction { key direction: Direction, shape: Curve }

// Returns at most one correction for each direction, with the gentlest first.
pub fn suggest(subject: Audit, style: Style) -> List<Correction> {
  require subject.curves.has(style)
  claim terminates
  claim every offer in result { check.passes(subject.with_curve(style, offer.shape), style) }

  // Taking a suggestion never makes any style fail at a width where it passed.
  claim every offer in result {
    breaks_nothing(subject, subject.with_curve(style, offer.shape))
  }

  // Nor does it put a heading below body size at a width where only its zoom failed.
  claim every offer in result {
    sinks_no_heading(subject, subject.with_curve(style, offer.shape))
  }

  claim every offer in result { differs_only_in_sizes(subject.curve(style), offer.shape) }

  // The page blames the zooms when a failing style gets no suggestion.
  claim if has_high_zoom(subject.requirement) { result.is_empty() == check.passes(subject, style) }

  if check.passes(subject, style) { return [] }
  original = subject.curve(style)
  proposals = targets(subject, style).filter_map(size => pull_toward(subject, style, size))

  // One target is a safe level, from which the search can't fail.
  prove if has_high_zoom(subject.requirement) { not proposals.is_empty() }

  var offers = List<Correction>()
  for shape in proposals.sorted_by(shape => largest_change(original, shape)) {
    direction = direction_of(original, shape)
    if offers.any(offer => offer.direction == direction) { continue }
    if is_acceptable(subject, style, shape) { offers.push(Correction { direction, shape }) }
  }

  offers
}

// Takes the gentlest correction for each style. Body text goes first, since headings depend on it.
pub fn correct_all(edit subject: Audit) {
  spec before = old subject
  claim terminates

  // Nothing passes because it was dropped, or because less is required.
  claim subject.requirement == before.requirement
  claim every style: Style { subject.curves.has(style) == before.curves.has(style) }

  // The corrections pass when they're taken together, and only a failing style gets one.
  claim every style: Style {
    if before.curves.has(style) and subject.curve(style) != before.curve(style) {
      check.passes(subject, style) and not check.passes(before, style)
    }
  }

  claim breaks_nothing(before, subject)
  claim every style: Style {
    if has_high_zoom(before.requirement) and before.curves.has(style) {
      check.passes(subject, style)
    }
  }

  correct(edit subject, :body)
  for at, style in Style.all {
    invariant is_improved(before, subject)
    invariant if has_high_zoom(before.requirement) {
      check.passes(subject, :body) and every done in Style.all[..at] {
        if subject.curves.has(done) { check.passes(subject, done) }
      }
    }

    if style != :body and subject.curves.has(style) { correct(edit subject, style) }
  }
}

fn correct(edit subject: Audit, style: Style) {
  require subject.curves.has(style)
  claim is_improved(old subject, subject)
  claim if has_high_zoom(subject.requirement) { check.passes(subject, style) }

  if suggest(subject, style).first() is some(offer) {
    subject = subject.with_curve(style, offer.shape)
  }
}

// What holds after any number of corrections.
spec fn is_improved(before: Audit, after: Audit) -> Bool {
  after.requirement == before.requirement and breaks_nothing(before, after) and every style: Style {
    after.curves.has(style) == before.curves.has(style)
      and if before.curves.has(style) {
        if check.passes(before, style) {
          check.passes(after, style) and after.curve(style) == before.curve(style)
        } else {
          check.passes(after, style) or after.curve(style) == before.curve(style)
        }
      }
  }
}

// Some allowed zoom is enough for text of a fixed size.
spec fn has_high_zoom(requirement: Requirement) -> Bool {
  any zoom in requirement.zooms { zoom >= requirement.enlargement }
}

spec fn differs_only_in_sizes(before: Curve, after: Curve) -> Bool {
  before.handles.size == after.handles.size and every i, handle in before.handles {
    after.handles[i].width == handle.width
      and (after.handles[i].jump_from is none) == (handle.jump_from is none)
  }
}

spec fn breaks_nothing(before: Audit, after: Audit) -> Bool {
  every style: Style {
    every width: Width {
      if before.curves.has(style)
          and before.requirement.widths.has(width)
          and check.passes_at(before, style, width) {
        after.curves.has(style) and check.passes_at(after, style, width)
      }
    }
  }
}

spec fn sinks_no_heading(before: Audit, after: Audit) -> Bool {
  every style: Style {
    if before.curves.has(style) and after.curves.has(style) {
      not is_overtaken(before, after, style)
    }
  }
}

fn is_acceptable(subject: Audit, style: Style, shape: Curve) -> Bool {
  spec after = subject.with_curve(style, shape)
  claim if result { check.passes(after, style) }
  claim if result { breaks_nothing(subject, after) }
  claim if result { sinks_no_heading(subject, after) }

  changed = subject.with_curve(style, shape)
  if not check.passes(changed, style) { return false }
  style != :body or subject.curves.all((other, _) => not is_overtaken(subject, changed, other))
}

// Whether a style is below body size at a width where it wasn't before.
fn is_overtaken(before: Audit, after: Audit, style: Style) -> Bool {
  require before.curves.has(style) and after.curves.has(style)
  claim result == any width: Width {
    before.requirement.widths.has(width)
      and check.is_below_body(after, style, width)
      and not check.is_below_body(before, style, width)
  }

  for width in before.requirement.widths.from..=before.requirement.widths.to {
    if check.is_below_body(after, style, width) and not check.is_below_body(before, style, width) {
      return true
    }
  }

  false
}

// The sizes to level a curve toward: its largest, its smallest and one between. A heading is never
// leveled below the largest body text.
fn targets(subject: Audit, style: Style) -> List<FontSize> {
  require subject.curves.has(style)
  claim any size in result { is_safe_level(subject, style, size) }

  (smallest, largest) = extremes(subject.curve(style))
  middle = grips.nearest_size((F64(smallest) * F64(largest)).sqrt(), 0.5).clamp(smallest, largest)
  floor = if style.is_heading { extremes(subject.curve(:body)).1 } else { curve.min_size }
  [largest, smallest, middle].map(size => max(size, floor))
}

// At this size, a heading is never below body text, and body text is never raised.
spec fn is_safe_level(subject: Audit, style: Style, size: FontSize) -> Bool {
  body = subject.curve(:body)
  match style {
    :body => body.stays_within(size, curve.max_size)
    :caption => true
    else => body.stays_within(curve.min_size, size)
  }
}

fn extremes(shape: Curve) -> (FontSize, FontSize) {
  claim shape.stays_within(result.0, result.1)

  smallest = shape.handles.map(handle => min(handle.size_before(), handle.size)).min() else never
  largest = shape.handles.map(handle => max(handle.size_before(), handle.size)).max() else never
  (smallest, largest)
}

fn leveled(shape: Curve, size: FontSize) -> Curve {
  claim result.stays_within(size, size) and differs_only_in_sizes(shape, result)

  Curve(shape.handles.map(handle => Handle {
    width: handle.width,
    size,
    jump_from: handle.jump_from.map(_ => size),
  }))
}

// A level curve grows by exactly the zoom, so the search starts from one. It then gives back all of
// the original that the check allows, first for the whole curve and then for each grip.
fn pull_toward(subject: Audit, style: Style, target: FontSize) -> Curve? {
  require subject.curves.has(style)
  claim if result is some(shape) { is_acceptable(subject, style, shape) }
  claim if result is some(shape) { differs_only_in_sizes(subject.curve(style), shape) }
  claim if has_high_zoom(subject.requirement) and is_safe_level(subject, style, target) {
    result is not none
  }

  original = subject.curve(style)
  var best = leveled(original, target)
  proof safe_level_is_acceptable(subject, style, best, target)
  if not is_acceptable(subject, style, best) { return none }

  approach(subject, style, edit best, original)
  for grip in grips.all(original) {
    var wanted = best
    grips.resize(edit wanted, grip, grips.size_of(original, grip))
    approach(subject, style, edit best, wanted)
  }

  best
}

// Moves an acceptable curve toward the wanted one, by bisection, for as long as it stays
// acceptable.
fn approach(subject: Audit, style: Style, edit good: Curve, take wanted: Curve) {
  proved require is_acceptable(subject, style, good) and differs_only_in_sizes(good, wanted)
  claim is_acceptable(subject, style, good) and differs_only_in_sizes(old good, good)
  claim terminates

  var next = wanted, limit = wanted
  while next != good {
    // The first try is the limit itself, and each later one leaves less between the two.
    invariant next == limit or is_on_the_way(good, next, limit)
    decreases (
      if next == limit and next != good { 1 } else { 0 },
      distance(good, limit, good.handles.size),
    )

    proof step_shortens(good, next, limit, good.handles.size)
    if is_acceptable(subject, style, next) { good = next } else { limit = next }
    next = halfway(good, limit)
  }
}

// Sizes move by half pixels, so a grip stays put if there's no such size between its two.
fn halfway(from: Curve, to: Curve) -> Curve {
  claim differs_only_in_sizes(from, result)
  claim if differs_only_in_sizes(from, to) { is_on_the_way(from, result, to) }

  var shape = from
  for grip in grips.all(from) {
    (start, end) = (grips.size_of(from, grip), grips.size_of(to, grip))
    middle = grips.nearest_size((F64(start) + F64(end)) / 2.0, 0.5)
    if min(start, end) < middle < max(start, end) { grips.resize(edit shape, grip, middle) }
  }

  shape
}

// Each grip's size before and after.
fn size_pairs(before: Curve, after: Curve) -> List<(FontSize, FontSize)> {
  grips.all(before).map(grip => (grips.size_of(before, grip), grips.size_of(after, grip)))
}

// The largest ratio between a grip's two sizes, in thousandths.
fn largest_change(before: Curve, after: Curve) -> Int {
  ratios = size_pairs(before, after).map(((a, b)) => max(a, b).units * 1000 / min(a, b).units)
  ratios.max() else panic("a curve has at least one grip")
}

fn direction_of(before: Curve, after: Curve) -> Direction {
  pairs = size_pairs(before, after)
  if pairs.all(((was, now)) => now >= was) { return :up }
  if pairs.all(((was, now)) => now <= was) { return :down }
  :both
}
