import ./css_model
import ./samples { at, curve_of, jump, random_curve, random_ramp, through }

expect write("p", through([at(400, 16.01), at(800, 16.01)]), :rem)
  == `p { font-size: 1.000625rem; }`

test "each stretch of a curve has a media query" {
  expect write("h1", through([at(400, 20), jump(800, 30.5, 40), at(1280, 32)]), :rem).lines() == [
    `h1 { font-size: 1.25rem; }`,
    `@media (min-width: 25rem) {`,
    `  h1 { font-size: calc(1.25rem + (100vw - 25rem) * 10.5 / 400); }`,
    `}`,
    `@media (min-width: 50rem) {`,
    `  h1 { font-size: calc(2.5rem - (100vw - 50rem) * 8 / 480); }`,
    `}`,
    `@media (min-width: 80rem) {`,
    `  h1 { font-size: 2rem; }`,
    `}`,
  ]
}

test "in px, so are the queries" {
  expect write(".a", through([at(400, 20), at(800, 30.5), at(900, 30.5)]), :px).lines() == [
    `.a { font-size: 20px; }`,
    `@media (min-width: 400px) {`,
    `  .a { font-size: calc(20px + (100vw - 400px) * 10.5 / 400); }`,
    `}`,
    `@media (min-width: 800px) {`,
    `  .a { font-size: 30.5px; }`,
    `}`,
  ]
}

fn expect_clamp(handles: List<Handle>, unit: Unit, arguments: Str) {
  expect write("h1", through(handles), unit) == "h1 \{ font-size: clamp({arguments}); }"
}

test "two handles make one clamp(), with the smaller size first" {
  expect_clamp([at(400, 24), at(1800, 80)], :rem, "1.5rem, 0.5rem + 4vw, 5rem")
  expect_clamp([at(400, 24), at(1600, 96)], :rem, "1.5rem, 6vw, 6rem")
  expect_clamp([at(400, 40), at(1200, 24)], :rem, "1.5rem, 3rem - 2vw, 2.5rem")
  expect_clamp([at(800, 16), at(1200, 48)], :rem, "1rem, -3rem + 8vw, 3rem")
  expect_clamp([at(400, 20), at(1200, 40)], :px, "20px, 10px + 2.5vw, 40px")
  expect_clamp([at(100, 10), at(200, 20)], :px, "10px, 10vw, 20px")
  expect_clamp([at(400, 16), at(800, 32.5)], :px, "16px, -0.5px + 4.125vw, 32.5px")
  expect_clamp([at(320, 34), at(1280, 85)], :rem, "2.125rem, 1.0625rem + 5.3125vw, 5.3125rem")
}

test "where four decimals aren't exact it has up to six, or else a division" {
  expect_clamp([at(320, 16), at(1600, 17)], :rem, "1rem, 0.984375rem + 0.078125vw, 1.0625rem")
  expect_clamp([at(320, 16), at(2880, 17)], :px, "16px, 15.875px + 5vw / 128, 17px")
  expect_clamp([at(360, 16), at(1440, 40)], :rem, "1rem, 0.5rem + 20vw / 9, 2.5rem")
  expect_clamp([at(360, 20), at(1440, 16)], :px, "16px, 64px / 3 - 10vw / 27, 20px")
  expect_clamp([at(800, 16), at(1100, 48)], :rem, "1rem, -13rem / 3 + 32vw / 3, 3rem")
}

test "a jump, a third handle or equal sizes make no clamp()" {
  handles: List<List<Handle>> = [
    [at(400, 24), jump(1800, 60, 80)],
    [jump(400, 20, 24), at(1800, 80)],
    [at(400, 24), at(1800, 80), at(2000, 90)],
    [at(400, 24), at(1100, 52), at(1800, 80)],
  ]

  for each in handles {
    written = write("h1", through(each), :rem)
    expect written.count("@media") == each.size and not written.contains("clamp")
  }

  expect write("h1", through([at(400, 24), at(1800, 24)]), :rem) == `h1 { font-size: 1.5rem; }`
}

test "a jump between equal sizes counts as none" {
  expect_clamp([jump(400, 24, 24), jump(1800, 80, 80)], :rem, "1.5rem, 0.5rem + 4vw, 5rem")
}

test "a quotient reads back exactly, and is only a division if it has to be" (
  dividend: i32,
  run: Width,
) {
  for divisor in [run, 100 * run, 1600 * run] {
    for whole in [Int(dividend), Int(dividend) / 1000 * run] {
      (amount, rest) = quotient(whole, divisor, "rem").cut_text(" / ")
      by = (rest else "1").to_int() else panic("the divisor isn't whole")
      millionths = read_rem(amount).units
      expect i128(millionths) * divisor == i128(whole) * 1_000_000 * by
      expect not (amount.has('.') and amount.ends_with("0rem"))
      if rest is not none {
        expect millionths % by != 0 and (millionths / 1_000_000).gcd(by) == 1
      }
    }
  }
}

test "every size, rise and width is written without rounding" {
  for hundredths in 0..=curve.max_size.units {
    length = Pixels.units(hundredths)
    expect Pixels.read(plain(length)) == length
    expect read_rem(length_in(:rem, length)) * 16 == Millionths.units(hundredths * 10_000)
    expect length_in(:px, length) == "{plain(length)}px"
  }

  for width in 1..=max_width {
    expect read_rem(width_in(:rem, width)) * 16 == Millionths.units(width * 1_000_000)
    expect width_in(:px, width) == "{width}px"
  }
}

// CSS doesn't let a number end in its point.
fn read_rem(text: Str) -> Millionths {
  number = text.strip_suffix("rem") else panic("{text} isn't in rem")
  expect not number.ends_with(".")
  Millionths.read(number) else panic("{text} has no number")
}

test "the text reads back as the checked size at every width" (
  first: Handle,
  others: List<Handle>,
  seed: u64,
  zoom: Zoom,
  unit: Unit,
) {
  for shape in [curve_of(first, others), random_curve(seed), random_ramp(seed)] {
    sheet = css_model.read("h2", write("h2", shape, unit))
    for window in 1..=max_width {
      expect (sheet.seen_size(window, zoom) - shape.seen_size(window, zoom).pixels()).abs() < 1e-9
    }
  }
}
