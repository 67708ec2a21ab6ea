import ./samples { at, heading_and_body, through }
import ./wording

test "every lesser heading is compared, and a width where they're equal is in order" {
  before = heading_and_body(through([at(1, 40)]), through([at(1, 16)]))
    .with_curve(:h3, through([at(1, 30)]))
    .with_curve(:h4, through([at(1, 20.01)]))
    .with_curve(:caption, through([at(1, 35)]))
  after = before.with_curve(:h1, through([at(400, 30), at(500, 20), at(700, 40), at(850, 25)]))
  expect wording.all_cautions(before, after, :made) == [
    "Heading 1 becomes smaller than Heading 3 at 401–599 px, 801–2560 px.",
    "Heading 1 becomes smaller than Heading 4 at 500 px.",
  ]

  expect list(after, before).is_empty() and list(after, after).is_empty()
}

test "small text is listed for any style, in separate ranges within the checked widths" {
  before = heading_and_body(through([at(1, 12)]), through([at(1, 16)]))
    .with_curve(:caption, through([at(1, 9)]))
  after = before
    .with_curve(:h1, through([at(400, 11), at(500, 12), at(600, 11.99), at(601, 12)]))
    .with_curve(:body, through([at(1, 12)]))
    .with_curve(:caption, through([at(2559, 9), at(3000, 4)]))
  expect wording.all_cautions(before, after, :made) == [
    "Heading 1 shrinks to under 12 px at 320–499 px, 501–600 px.",
    "Caption shrinks to under 12 px at 2560 px.",
  ]

  expect list(after, before).is_empty() and list(after, after).is_empty()
}
