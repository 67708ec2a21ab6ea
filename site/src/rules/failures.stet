// Each failing range, with the width where it's worst and what happens there.
import ./audit { Audit, Style }
import ./check
import ./ranges { Range, Width }
import ./readings
import ./wording { rounded }

pub table Problem | label: Str {
  zoom_fails      | "Zoom falls short"
  below_body      | "Below body size"
}

pub data Failure { style: Style, problem: Problem, widths: Range, worst: Width, detail: Text }

pub fn Failure.id(self) -> Text { "{@style.name} {@problem.name} {@widths.from}" }

// Every style's failures, for the table.
pub fn list_all(subject: Audit) -> List<Failure> {
  claim every style: Style { has_own_list(result, subject, style) }

  var found = List<Failure>()
  for at, next in Style.all {
    invariant every style: Style {
      if Int(style) < at {
        has_own_list(found, subject, style)
      } else {
        of_style(found, style).is_empty()
      }
    }

    if subject.curves.has(next) { found += list(subject, next) }
  }

  found
}

spec fn of_style(found: [Failure], style: Style) -> [Failure] {
  found.filter(failure => failure.style == style)
}

spec fn has_own_list(found: [Failure], subject: Audit, style: Style) -> Bool {
  own = of_style(found, style)
  if subject.curves.has(style) { own == list(subject, style) } else { own.is_empty() }
}

pub fn list(subject: Audit, style: Style) -> List<Failure> {
  require subject.curves.has(style)
  claim has_just_failing_widths(result, subject, style) and are_apart(result)
  claim every failure in result {
    failure.style == style and names_worst_width(failure, subject)
  }

  claim result.is_empty() == check.passes(subject, style)

  found = check.findings(subject, style)
  found.zoom_fails.map(widths => zoom_failure(subject, style, widths))
    + found.below_body.map(widths => heading_failure(subject, style, widths))
}

spec fn is_listed(found: [Failure], style: Style, problem: Problem, width: Width) -> Bool {
  any failure in found {
    failure.style == style and failure.problem == problem and failure.widths.has(width)
  }
}

spec fn has_just_failing_widths(found: [Failure], subject: Audit, style: Style) -> Bool {
  require subject.curves.has(style)

  every width: Width {
    is_checked = subject.requirement.widths.has(width)
    is_listed(found, style, :zoom_fails, width)
        == (is_checked
          and not check.can_be_enlarged(subject.curve(style), width, subject.requirement))
      and is_listed(found, style, :below_body, width)
        == (is_checked and check.is_below_body(subject, style, width))
  }
}

// The ranges of one style's problem are in order, and never overlap or touch.
spec fn are_apart(found: [Failure]) -> Bool {
  every j, later in found {
    every i in 0..j {
      if found[i].style == later.style and found[i].problem == later.problem {
        found[i].widths.to + 1 < later.widths.from
      }
    }
  }
}

spec fn names_worst_width(failure: Failure, subject: Audit) -> Bool {
  shape = subject.curves.get(failure.style) else return false
  zooms = subject.requirement.zooms
  match failure.problem {
    :zoom_fails => failure.widths.has(failure.worst)
      and if readings.weakest(shape, failure.widths, zooms) is some(weakest) {
        failure.worst == weakest.window
      }
    :below_body =>
      readings.has_largest_gap(failure.worst, shape, subject.curve(:body), failure.widths)
  }
}

fn zoom_failure(subject: Audit, style: Style, widths: Range) -> Failure {
  weakest = readings.weakest(subject.curve(style), widths, subject.requirement.zooms)
  detail = match weakest {
    some(reading) => "At {reading.window} px, the text reaches {reading.enlargement}% at best."
    none => "No zoom is allowed."
  }

  Failure { style, problem: :zoom_fails, widths, worst: weakest?.window else widths.from, detail }
}

fn heading_failure(subject: Audit, style: Style, widths: Range) -> Failure {
  (worst, gap) = readings.largest_gap(subject.curve(style), subject.curve(:body), widths)
  amount = if gap < 0.005 { "under 0.01" } else { rounded(gap) }
  detail = "At {worst} px, it's {amount} px smaller than body text."
  Failure { style, problem: :below_body, widths, worst, detail }
}
