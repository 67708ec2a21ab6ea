import ./audit { Enlargement, Requirement }
import ./curve { Handle }
import ./ranges { Range }
import ./samples { at, curve_of, heading_and_body, jump, random_audit, through, usual_requirement }

fn offered(subject: Audit, style: Style) -> List<(Direction, List<FontSize>)> {
  suggest(subject, style).map(offer => (offer.direction, grips.sizes(offer.shape)))
}

test "a steep heading is brought to a ratio of 2.5, from either end or from both" {
  // Pulled evenly toward 40 px, the two meet that ratio at 26.67 and 66.67. The next half pixel
  // is 27.
  subject = heading_and_body(through([at(400, 20), at(1200, 80)]), through([at(1, 16)]))
  expect offered(subject, :h1) == [(:both, [27, 67.5]), (:up, [32, 80]), (:down, [20, 50])]
}

test "a heading that's too small is raised to body size, and its other handle is left alone" {
  subject = heading_and_body(through([at(400, 14), at(800, 18)]), through([at(1, 16)]))
  expect offered(subject, :h1) == [(:up, [16, 18])]
}

test "body text isn't raised over a heading" {
  subject = heading_and_body(
    through([jump(800, 16, 30)]),
    through([jump(800, 16, 20)]),
    usual_requirement([200]),
  )
  expect offered(subject, :body) == [(:down, [16, 16])]
}

test "a heading is left alone if correcting body text is enough for it" {
  heading = through([at(1, 18)])
  var subject = heading_and_body(heading, through([jump(800, 16, 20)]), usual_requirement([200]))
  correct_all(edit subject)
  expect subject.curve(:h1) == heading and check.passes(subject, :h1)
}

test "nothing is suggested for a style that passes, or when no zoom is high enough" {
  level = through([at(1, 16)])
  expect suggest(heading_and_body(level, level), :h1).is_empty()
  expect suggest(heading_and_body(level, level, usual_requirement([150])), :h1).is_empty()
  expect suggest(heading_and_body(level, level, usual_requirement([])), :h1).is_empty()
}

test "every style can be corrected if some zoom is as high as the enlargement" (
  heading: [Handle; 3],
  body: [Handle; 2],
  zoom: Enlargement,
  wanted: Enlargement,
  widths: Range,
) {
  set_time_limit(120s)
  var subject = heading_and_body(
    curve_of(heading[0], heading[1..]),
    curve_of(body[0], body[1..]),
    Requirement { enlargement: min(wanted, zoom), zooms: [zoom], widths },
  )

  correct_all(edit subject)
  expect check.passes(subject, :h1) and check.passes(subject, :body)
}

// The claims are only about calls that return, so this also looks for a panic.
test "with any styles and zooms, all are corrected, or else no zoom is high enough" (seed: u64) {
  set_time_limit(120s)
  before = random_audit(seed)
  var after = copy before
  correct_all(edit after)
  if before.requirement.zooms.any(zoom => zoom >= before.requirement.enlargement) {
    expect before.styles().all(style => check.findings(after, style).is_clear())
  } else {
    expect after == before
  }
}
