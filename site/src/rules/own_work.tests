import ./samples { at, through }

const fixed = through([at(320, 33)])

test "an example has none of her work" (example: Example, other: Example, style: Style) {
  kept = example.audit()
  expect not is_lost_by_opening(kept, other.audit()) and not is_her_curve(kept, style)
  expect not is_lost_by_accepting(kept, kept.with_curve(style, fixed))
}

test "her curve is lost by whatever changes it, and by nothing that keeps it" (style: Style) {
  first = Example.magazine.audit()
  kept = first.with_curve(style, fixed)
  expect is_her_curve(kept, style)
  expect is_lost_by_opening(kept, first) and is_lost_by_accepting(kept, first)
  expect not is_lost_by_opening(kept, kept)
  expect not is_lost_by_accepting(kept, Example.poster.audit().with_curve(style, fixed))
}

test "a style that she has only added is lost by opening another audit, but has no curve of hers" {
  first = Example.magazine.audit()
  kept = first.with_style_toggled(:h3)
  expect is_lost_by_opening(kept, first)
  expect not is_her_curve(kept, :h3) and not is_lost_by_accepting(kept, first)
}
