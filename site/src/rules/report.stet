// The whole audit as Markdown, for a ticket or a client.
import ./audit { Audit, Style }
import ./corrections
import ./failures
import ./stylesheet
import ./wording

pub fn write(subject: Audit) -> Text {
  requirement = subject.requirement
  zooms = requirement.zooms.map(zoom => "{zoom}%").join(", ")
  var opening: List<Text> = [
    "# Fluid text zoom check",
    "Text must reach {requirement.enlargement}% in every window of {wording.widths(requirement.widths)}.",
    "Allowed zooms: {if zooms.is_empty() { "none" } else { zooms }}.",
  ]

  for (style, obstacle) in subject.styles_not_checked() {
    opening.push(wording.why_not_checked(style, obstacle))
  }

  // The corrections are made together, so that they still pass when all of them are taken.
  var corrected = copy subject
  corrections.correct_all(edit corrected)
  for caution in wording.all_cautions(subject, corrected, :made) {
    opening.push("Caution: with this report's corrections taken together, {caution}")
  }

  (opening + subject.styles().flat_map(style => paragraphs(subject, style, corrected))).join("\n\n")
    + "\n"
}

fn paragraphs(subject: Audit, style: Style, corrected: Audit) -> List<Text> {
  found = failures.list(subject, style)
  var written: List<Text> = ["## {wording.outcome(subject, style, found.is_empty())}"]
  if wording.why_approximate(subject, style) is some(why) { written.push(why) }
  written.push(code_block(subject, style))

  for failure in found {
    written.push("- {failure.problem.label}: {wording.widths(failure.widths)}. {failure.detail}")
  }

  if corrected.curve(style) != subject.curve(style) {
    verdict = wording.qualified("this one passes the same check", corrected, style)
    written.push("Taken with this report's other corrections, {verdict}:")
    written.push(code_block(corrected, style))
  }

  written
}

fn code_block(subject: Audit, style: Style) -> Text {
  "```css\n{stylesheet.write(subject.selector(style), subject.curve(style), subject.unit)}\n```"
}
