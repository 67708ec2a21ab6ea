// Each failing range, with the width where it's worst and what happens there.
import ./audit { Audit, Style }
import ./check
import ./ranges { Range, Width }
import ./readings
import ./wording { rounded }

pub table Problem | label: Str {
  zoom_fails      | "Zoom falls short"
  below_body      | "Below body size"
}

pub data Failure { style: Style, problem: Problem, widths: Range, worst: Width, detail: Text }

pub fn Failure.id(self) -> Text { "{@style.name} {@problem.name} {@widths.from}" }

pub fn list(subject: Audit, style: Style) -> List<Failure> {
  found = check.findings(subject, style)
  found.zoom_fails.map(widths => zoom_failure(subject, style, widths))
    + found.below_body.map(widths => heading_failure(subject, style, widths))
}

fn zoom_failure(subject: Audit, style: Style, widths: Range) -> Failure {
  weakest = readings.weakest(subject.curve(style), widths, subject.requirement.zooms)
  detail = match weakest {
    some(reading) => "At {reading.window} px, the text reaches {reading.enlargement}% at best."
    none => "No zoom is allowed."
  }

  Failure { style, problem: :zoom_fails, widths, worst: weakest?.window else widths.from, detail }
}

fn heading_failure(subject: Audit, style: Style, widths: Range) -> Failure {
  (worst, gap) = readings.largest_gap(subject.curve(style), subject.curve(:body), widths)
  amount = if gap < 0.005 { "under 0.01" } else { rounded(gap) }
  detail = "At {worst} px, it's {amount} px smaller than body text."
  Failure { style, problem: :below_body, widths, worst, detail }
}
