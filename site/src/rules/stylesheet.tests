import ./css_model
import ./samples { at, curve_of, jump, random_curve, through }

expect write("p", through([at(400, 16.01), at(800, 16.01)]), :rem)
  == `p { font-size: 1.000625rem; }`

test "each stretch of a curve has a media query" {
  expect write("h1", through([at(400, 20), jump(800, 30.5, 40), at(1280, 32)]), :rem).lines() == [
    `h1 { font-size: 1.25rem; }`,
    `@media (min-width: 25rem) {`,
    `  h1 { font-size: calc(1.25rem + (100vw - 25rem) * 10.5 / 400); }`,
    `}`,
    `@media (min-width: 50rem) {`,
    `  h1 { font-size: calc(2.5rem - (100vw - 50rem) * 8 / 480); }`,
    `}`,
    `@media (min-width: 80rem) {`,
    `  h1 { font-size: 2rem; }`,
    `}`,
  ]
}

test "in px, so are the queries" {
  expect write(".a", through([at(400, 20), at(800, 30.5)]), :px).lines() == [
    `.a { font-size: 20px; }`,
    `@media (min-width: 400px) {`,
    `  .a { font-size: calc(20px + (100vw - 400px) * 10.5 / 400); }`,
    `}`,
    `@media (min-width: 800px) {`,
    `  .a { font-size: 30.5px; }`,
    `}`,
  ]
}

test "every size, rise and width is written without rounding" {
  for hundredths in 0..=curve.max_size.units {
    length = Pixels.units(hundredths)
    expect Pixels.read(plain(length)) == length
    expect read_rem(length_in(:rem, length)) * 16 == Rems.units(hundredths * 10_000)
    expect length_in(:px, length) == "{plain(length)}px"
  }

  for width in 1..=max_width {
    expect read_rem(width_in(:rem, width)) * 16 == Rems.units(width * 1_000_000)
    expect width_in(:px, width) == "{width}px"
  }
}

// CSS doesn't let a number end in its point.
fn read_rem(text: Str) -> Rems {
  number = text.strip_suffix("rem") else panic("{text} isn't in rem")
  expect not number.ends_with(".")
  Rems.read(number) else panic("{text} has no number")
}

test "the text reads back as the checked size at every width" (
  first: Handle,
  others: List<Handle>,
  seed: u64,
  zoom: Zoom,
  unit: Unit,
) {
  for shape in [curve_of(first, others), random_curve(seed)] {
    sheet = css_model.read("h2", write("h2", shape, unit))
    for window in 1..=max_width {
      expect (sheet.seen_size(window, zoom) - shape.seen_size(window, zoom).pixels()).abs() < 1e-9
    }
  }
}
