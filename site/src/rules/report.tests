// A client has only the report, so these judge its words by its CSS, and don't call the check.
import ./audit { Requirement }
import ./css_model { Css }
import ./samples { random_audit }

const selectors: List<(Text, Text)> = [
  ("Heading 1", "h1"),
  ("Heading 2", "h2"),
  ("Heading 3", "h3"),
  ("Heading 4", "h4"),
  ("Body", "body"),
  ("Caption", "figcaption"),
]

// Two sizes that are really equal may differ by this much as floats.
const rounding = 1e-10

// `sheets` has the style's CSS, and then any correction.
data Section { label: Text, selector: Text, verdict: Text, ranges: List<Text>, sheets: List<Css> }

fn Section.shipped(self) -> Css { @sheets[@sheets.size - 1] }

fn read_section(text: Str) -> Section {
  (label, verdict) = text.lines()[0].cut_last(' ')
  (_, selector) =
    selectors.first_where(pair => pair.0 == label) else panic("no style is called {label}")
  blocks = text.split_text("```css\n").list()
  Section {
    label,
    selector,
    verdict: verdict else panic("{label} has no verdict"),
    ranges: text.lines().filter(line => line.starts_with("- ")).map(line => Text(line.cut('.').0)),
    sheets: blocks[1..].map(block => css_model.read(selector, block.cut_text("\n```").0)),
  }
}

fn failing_ranges(selector: Str, own: Css, body: Css, requirement: Requirement) -> List<Text> {
  zoom_fails = ranges_where(requirement, width => {
    needed = own.seen_size(width, 100) * F64(requirement.enlargement) / 100.0
    requirement.zooms.all(zoom => own.seen_size(width, zoom) < needed - rounding)
  })

  below_body = ranges_where(requirement, width => {
    selector.starts_with("h") and own.seen_size(width, 100) < body.seen_size(width, 100) - rounding
  })

  zoom_fails.map(range => "- Zoom falls short: {range}")
    + below_body.map(range => "- Below body size: {range}")
}

fn ranges_where(requirement: Requirement, has_problem: fn(Int) -> Bool) -> List<Text> {
  (from, to) = (requirement.widths.from, requirement.widths.to)
  var lines = List<Text>(), start: Int = from
  for width in from..=to {
    if not has_problem(width) {
      start = width + 1
    } else if width == to or not has_problem(width + 1) {
      lines.push(if start == width { "{width} px" } else { "{start}–{width} px" })
    }
  }

  lines
}

test "the report's verdicts, ranges and corrections are true of the CSS that it prints" (
  seed: u64,
) {
  set_time_limit(120s)
  subject = random_audit(seed)
  requirement = subject.requirement
  sections = write(subject).split_text("\n## ").list()[1..].map(text => read_section(text))
  expect sections.size == subject.curves.size

  body =
    sections.first_where(section => section.selector == "body") else panic("body text is missing")
  can_be_corrected = requirement.zooms.any(zoom => zoom >= requirement.enlargement)
  for section in sections {
    expected = failing_ranges(section.selector, section.sheets[0], body.sheets[0], requirement)
    expect section.ranges == expected
    expect section.verdict == if expected.is_empty() { "passes" } else { "fails" }

    // A heading is left alone if correcting body text is enough for it.
    left = failing_ranges(section.selector, section.sheets[0], body.shipped(), requirement)
    expect section.sheets.size == if can_be_corrected and not left.is_empty() { 2 } else { 1 }
    if can_be_corrected {
      expect failing_ranges(section.selector, section.shipped(), body.shipped(), requirement) == []
    }
  }
}

fn is_smaller(one: Css, other: Css, width: Int) -> Bool {
  one.seen_size(width, 100) < other.seen_size(width, 100) - rounding
}

test "the report cautions just where its corrections disorder headings or shrink text to under 12 px" (
  seed: u64,
) {
  set_time_limit(120s)
  subject = random_audit(seed, least: each(12, 10, 4))
  report = write(subject)
  sections = report.split_text("\n## ").list()[1..].map(text => read_section(text))
  headings = sections.filter(section => section.selector.starts_with("h"))

  var expected = List<Text>()
  for upper in headings {
    for lower in headings.filter(other => other.selector > upper.selector) {
      (new_upper, new_lower) = (upper.shipped(), lower.shipped())
      found = ranges_where(subject.requirement, width => {
        is_smaller(new_upper, new_lower, width)
          and not is_smaller(upper.sheets[0], lower.sheets[0], width)
      })

      if found.is_empty() { continue }
      expected.push("{upper.label} becomes smaller than {lower.label} at {found.join(", ")}.")
    }
  }

  for section in sections {
    shipped = section.shipped()
    found = ranges_where(subject.requirement, width => {
      shipped.seen_size(width, 100) < 12.0 - rounding
        and is_smaller(shipped, section.sheets[0], width)
    })

    if found.is_empty() { continue }
    expected.push("{section.label} shrinks to under 12 px at {found.join(", ")}.")
  }

  expect report.lines().filter(line => line.starts_with("Caution")).map(line => Text(line))
    == expected.map(said => "Caution: with this report's corrections taken together, {said}")
}

test "the report says which zooms were allowed" {
  var subject = random_audit(1)
  subject.requirement.zooms = [150, 300]
  expect write(subject).lines()[4] == "Allowed zooms: 150%, 300%."
  subject.requirement.zooms = []
  expect write(subject).lines()[4] == "Allowed zooms: none."
}
