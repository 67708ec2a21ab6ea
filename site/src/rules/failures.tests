import ./samples { at, heading_and_body, jump, through, usual_requirement }

fn rows(subject: Audit) -> List<Text> {
  list_all(subject).map(failure => "{failure.id()} to {failure.widths.to}. {failure.detail}")
}

test "each range has its own worst width, and a width with both problems is listed under each" {
  // 200% gives 32 px for 17 px, and then 34 px for 20 px.
  heading = through([jump(400, 16, 17), jump(1000, 17, 20)])
  expect rows(heading_and_body(heading, through([at(1, 17.25)]), usual_requirement([200]))) == [
    "h1 zoom_fails 400 to 799. At 400 px, the text reaches 188% at best.",
    "h1 zoom_fails 1000 to 1999. At 1000 px, the text reaches 170% at best.",
    "h1 below_body 320 to 999. At 320 px, it's 1.25 px smaller than body text.",
  ]
}

test "a gap that's too small to print isn't called zero" {
  subject = heading_and_body(through([at(1, 15.99), at(400, 16)]), through([at(1, 16)]))
  expect rows(subject)
    == ["h1 below_body 320 to 399. At 320 px, it's under 0.01 px smaller than body text."]
}

test "with no zoom allowed, every style is listed" {
  level = through([at(1, 16)])
  expect rows(heading_and_body(level, level, usual_requirement([]))) == [
    "h1 zoom_fails 320 to 2560. No zoom is allowed.",
    "body zoom_fails 320 to 2560. No zoom is allowed.",
  ]
}
