// Each failing range, with the width where it's worst and what happens there.
import ./audit { Audit, Style }
import ./check
import ./ranges { Range, Width }
import ./readings
import ./wording { rounded }

pub table Problem | label: Str {
  zoom_fails      | "Zoom falls short"
  below_body      | "Below body size"
}

pub data Failure { style: Style, problem: Problem, widths: Range, worst: Width, detail: Text }

pub fn Failure.id(self) -> Text { "{@style.name} {@problem.name} {@widths.from}" }

pub fn list(subject: Audit, style: Style) -> List<Failure> {
  found = check.findings(subject, style)
  found.zoom_fails.map(widths => zoom_failure(subject, style, widths))
    + found.below_body.map(widths => heading_failure(subject, style, widths))
}

fn zoom_failure(subject: Audit, style: Style, widths: Range) -> Failure {
  (shape, zooms) = (subject.curve(style), subject.requirement.zooms)
  bests = each_width(widths).filter_map(width => readings.best(shape, width, zooms))
  weakest = bests.min_by(best => {
    zoomed = shape.seen_size(best.window, best.zoom).pixels()
    (best.enlargement, millionths(zoomed / shape.seen_size(best.window).pixels()))
  })

  detail = match weakest {
    some(reading) => "At {reading.window} px, the text reaches {reading.enlargement}% at best."
    none => "No zoom is allowed."
  }

  Failure { style, problem: :zoom_fails, widths, worst: weakest?.window else widths.from, detail }
}

fn heading_failure(subject: Audit, style: Style, widths: Range) -> Failure {
  deepest = each_width(widths).max_by(width => millionths(shortfall(subject, style, width)))
  worst = deepest else panic("a range has at least one width")
  gap = shortfall(subject, style, worst)
  amount = if gap < 0.005 { "under 0.01" } else { rounded(gap) }
  detail = "At {worst} px, it's {amount} px smaller than body text."
  Failure { style, problem: :below_body, widths, worst, detail }
}

fn each_width(range: Range) -> List<Width> { List.filled_by(range.count(), i => range.from + i) }

fn shortfall(subject: Audit, style: Style, width: Width) -> F64 {
  subject.curve(:body).seen_size(width).pixels() - subject.curve(style).seen_size(width).pixels()
}

// Rounding lets equal values tie, so the first width of a level stretch is the one that's named.
fn millionths(value: F64) -> Int {
  (value * 1e6).round().to_int() else panic("sizes are finite")
}
