// The whole audit as Markdown, for a ticket or a client.
import ./audit { Audit, Style }
import ./corrections
import ./curve { Curve }
import ./failures
import ./stylesheet
import ./wording

pub fn write(subject: Audit) -> Text {
  requirement = subject.requirement
  zooms = requirement.zooms.map(zoom => "{zoom}%").join(", ")
  opening: List<Text> = [
    "# Fluid text zoom check",
    "Text must reach {requirement.enlargement}% in every window of {wording.widths(requirement.widths)}.",
    "Allowed zooms: {if zooms.is_empty() { "none" } else { zooms }}.",
  ]

  // The corrections are made together, so that they still pass when all of them are taken.
  var corrected = copy subject
  corrections.correct_all(edit corrected)
  (
    opening + subject.styles().flat_map(style => paragraphs(subject, style, corrected.curve(style)))
  ).join("\n\n") + "\n"
}

fn paragraphs(subject: Audit, style: Style, corrected: Curve) -> List<Text> {
  found = failures.list(subject, style)
  var written: List<Text> = [
    "## {style.label} {if found.is_empty() { "passes" } else { "fails" }}",
    code_block(style, subject.curve(style)),
  ]

  for failure in found {
    written.push("- {failure.problem.label}: {wording.widths(failure.widths)}. {failure.detail}")
  }

  if corrected != subject.curve(style) {
    written.push("Taken with this report's other corrections, this one passes the same check:")
    written.push(code_block(style, corrected))
  }

  written
}

fn code_block(style: Style, shape: Curve) -> Text {
  "```css\n{stylesheet.write(style.selector, shape)}\n```"
}
