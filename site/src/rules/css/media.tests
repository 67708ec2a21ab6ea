// For each of these widths: + if the list holds, ? if it may, and - if it doesn't.
const tried = [1.0, 767.0, 767.5, 768.0, 768.5, 3840.0]

fn answers(list: Str) -> Text {
  queries = read(tokens.split(list))
  tried
    .map(width => {
      met = queries.filter(query => query.from <= width < query.until)
      if met.any(query => query.unread is none) { "+" } else if met.is_empty() { "-" } else { "?" }
    })
    .join("")
}

test "a query holds at just the widths that a browser gives it" {
  for (list, expected) in [
    ("", "++++++"),
    ("ALL", "++++++"),
    ("only screen and (MIN-WIDTH:48em)", "---+++"),
    ("(max-width: 767px)", "++----"),
    ("(min-width: 0) and (max-width: calc(48rem - .5px))", "+++---"),
    ("(width < 48em)", "+++---"),
    ("(width<=768px)", "++++--"),
    ("(width > 768px)", "----++"),
    ("(768px <= width)", "---+++"),
    ("(768px > width)", "+++---"),
    ("(767px < width <= 768px)", "--++--"),
    ("(768px > width >= 767px)", "-++---"),
    ("(width: 768px), (767px = width)", "-+-+--"),
    ("((min-width: 2px) and (max-width: 767px))", "-+----"),
    ("print, screen and (min-width: 768px),", "---+++"),
    ("print and (orientation: portrait), tv", "------"),
  ] {
    expect (list, answers(list)) == (list, expected)
  }
}

test "a part that isn't read leaves a doubt only where the rest holds" {
  expect answers("(min-width: 768px) and (hover: hover)") == "---???"
  expect answers("(hover), (max-width: 767px)") == "++????"
  expect read(tokens.split("screen and (min-height: 2px)")) == [Query { unread: "min-height" }]
}

expect answers(
  each(
    "not print",
    "not all and (min-width: 768px)",
    "(min-width: 768px) or (max-width: 2px)",
    "screen and(min-width: 768px)",
    "screen (min-width: 768px)",
    "screen and",
    "(min-width: 768)",
    "(min-width: 50vw)",
    "(min-width: 50%)",
    "(min-device-width: 768px)",
    "(min-width > 768px)",
    "(width < = 768px)",
    "(1px < width > 768px)",
    "(width)",
    "()",
  )
) == "??????"

expect answers("(".repeat(50_000)) == "??????"
