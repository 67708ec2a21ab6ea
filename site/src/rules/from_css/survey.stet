// What a site's stylesheet gives each style, and the audit that comes of accepting it.
import ../audit { Audit, Mark, Style, Unit }
import ../css/cascade
import ../css/obstacles { Obstacle }
import ../css/sheet { Declaration, Sheet }
import ../css/sizing
import ../curve { Curve }
import ../typed_selectors { SelectorRefusal }
import ../zoom_steps
import ./tracing { Fit, Traced }

pub const max_characters = 500_000

// A declaration that decides a style's size.
pub data Decider { line: Int, text: Text }

// Body is read even with no deciders, since it inherits.
pub type Outcome =
  | traced(Traced, deciders: List<Decider>)
  | no_rule
  | not_checked(Obstacle)
  | refused(SelectorRefusal)

pub data Survey {
  selectors: Map<Style, Text>,
  outcomes: Map<Style, Outcome>,
  unit: Unit,
  style_tag_line: Int?,
}

pub type Refusal = style_tag(line: Int) | selector | body_not_checked | no_sizes

// It's none if the sheet is too long.
pub fn parse(css: Str) -> Sheet? {
  claim (result is none) == (css.char_count() > 500_000)

  if css.char_count() > max_characters { none } else { sheet.parse(css) }
}

// `typed` has each style's selector. If two are the same, the later one is refused.
pub fn of(source: Sheet, typed: Map<Style, Text>) -> Survey {
  claim every style, selector in result.selectors {
    if cascade.is_sized(source, selector) {
      result.outcome(style) is :traced(_, _) | :not_checked(_)
    }
  }

  var selectors = Map<Style, Text>(), outcomes = Map<Style, Outcome>()
  for style, text in typed {
    invariant every each, selector in selectors {
      not _rest.has(each)
        and if cascade.is_sized(source, selector) {
          outcomes.get(each) is some(:traced(_, _) | :not_checked(_))
        }
    }

    selector = typed_selectors.read(text, selectors) catch refusal {
      outcomes[style] = :refused(refusal)
      continue
    }

    outcomes[style] = outcome_of(source, style, selector)
    selectors[style] = selector
  }

  Survey { selectors, outcomes, unit: unit_for(source), style_tag_line: source.style_tag_line }
}

fn outcome_of(source: Sheet, style: Style, selector: Str) -> Outcome {
  claim if style == :body or cascade.is_sized(source, selector) {
    result is :traced(_, _) | :not_checked(_)
  }

  found = sizing.of(source, selector, inherits: style == :body) catch Obstacle(obstacle) {
    return :not_checked(obstacle.tidied())
  }

  sizes = found else return :no_rule
  traced = tracing.curve_of(sizes.pieces) else {
    last = sizes.deciders.last() else panic("with no deciders, a size is level")
    return :not_checked(Obstacle { cause: :too_many_handles, line: last.line })
  }

  :traced(traced, sizes.deciders.map(declaration => decider(source, declaration)))
}

fn decider(source: Sheet, declaration: Declaration) -> Decider {
  written = source.written(declaration)
  start = written.first_chars(120)
  Decider {
    line: declaration.line,
    text: if start.size < written.size { "{start}…" } else { start },
  }
}

fn unit_for(source: Sheet) -> Unit {
  root = sizing.of_root(source) catch Obstacle(_) { return :px }
  is_always_16 = root.pieces.all(piece => {
    [piece.from, piece.until].all(width => (piece.line.size_at(width) - 16.0).abs() < 1e-9)
  })

  if is_always_16 { :rem } else { :px }
}

pub fn Survey.outcome(self, style: Style) -> Outcome { @outcomes.get(style) else :no_rule }

// Why she can't accept it. Body has a decider wherever the root has one, or else one of its own.
pub fn Survey.refusal(self) -> Refusal? {
  if @style_tag_line is some(line) { return :style_tag(line) }
  if Style.all.any(style => @outcome(style) is :refused(_)) { return :selector }
  if @outcome(:body) is not :traced(_, _) { return :body_not_checked }
  if Style.all.all(style => @outcome(style) is :no_rule | :traced(_, [])) {
    :no_sizes
  } else {
    none
  }
}

pub fn Survey.accepted(self, kept: Audit) -> Audit {
  require @refusal() is none
  claim result.requirement == kept.requirement
  claim result.browser == kept.browser and zoom_steps.limit(result) == zoom_steps.limit(kept)
  claim result.unit == @unit
  claim every style: Style {
    has_outcome(result.curves, result.marks, result.not_checked, style, @outcome(style))
  }

  var curves = Map<Style, Curve>(), marks = Map<Style, Mark>(), not_checked = Map<Style, Obstacle>()
  for at, style in Style.all {
    invariant every each: Style {
      has_outcome(
        curves,
        marks,
        not_checked,
        each,
        if Int(each) < at { @outcome(each) } else { :no_rule },
      )
    }

    match @outcome(style) {
      :traced(traced, _) => {
        curves[style] = traced.shape
        if Mark.of(traced.fit) is some(mark) { marks[style] = mark }
      }
      :not_checked(obstacle) => not_checked[style] = obstacle
      :no_rule | :refused(_) => {}
    }
  }

  Audit { ..kept.with_selectors(@selectors), curves, marks, not_checked, unit: @unit }
}

// A style has the curve and the mark that it was read with, or is named, or is left out.
spec fn has_outcome(
  curves: Map<Style, Curve>,
  marks: Map<Style, Mark>,
  not_checked: Map<Style, Obstacle>,
  style: Style,
  outcome: Outcome,
) -> Bool {
  match outcome {
    :traced(traced, _) => curves.get(style) == traced.shape
      and (marks.get(style) else Fit.exact) == traced.fit
      and not not_checked.has(style)
    :not_checked(obstacle) =>
      not_checked.get(style) == obstacle and not curves.has(style) and not marks.has(style)
    else => not curves.has(style) and not marks.has(style) and not not_checked.has(style)
  }
}
