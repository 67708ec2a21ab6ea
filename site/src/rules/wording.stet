// How sizes, ranges and verdicts are written.
import ./audit { Audit, Style }
import ./cautions
import ./check { Findings }
import ./css/obstacles { Obstacle }
import ./curve { Curve, Pixels }
import ./grips
import ./ranges { Range }
import ./typed_selectors { SelectorRefusal }

pub fn plain(size: Pixels) -> Text { size.text().without_trailing_zeros() }

pub fn rounded(pixels: F64) -> Text { pixels.to_fixed(2).without_trailing_zeros() }

pub fn widths(range: Range) -> Text {
  if range.from == range.to { "{range.from} px" } else { "{range.from}–{range.to} px" }
}

pub fn width_count(found: [Range]) -> Text {
  found.sum(range => range.count()).with_noun("width", "widths")
}

pub fn verdict(found: Findings) -> Text {
  claim (result == "Passes") == found.is_clear()

  match (found.zoom_fails.is_empty(), found.below_body.is_empty()) {
    (true, true) => "Passes"
    (false, true) => "Zoom fails at {width_count(found.zoom_fails)}"
    (true, false) => "Below body at {width_count(found.below_body)}"
    (false, false) => "Fails zoom and is below body"
  }
}

// Adds the word to something that's said of a style, if its verdict is approximate.
pub fn qualified(said: Str, subject: Audit, style: Style) -> Text {
  if subject.is_approximate(style) { "{said} (approximate)" } else { said }
}

pub fn outcome(subject: Audit, style: Style, passes: Bool) -> Text {
  qualified("{style.label} {if passes { "passes" } else { "fails" }}", subject, style)
}

pub fn why_approximate(subject: Audit, style: Style) -> Text? {
  if not subject.is_approximate(style) { return none }
  reasons = subject.marks_behind(style)
    .map(((source, mark)) => { "{source.label}'s pasted CSS was {mark.label}" })

  "This verdict is approximate, because {reasons.join(" and ")}. The site's verdict may differ."
}

// The short form of that.
pub fn approximation(subject: Audit, style: Style) -> Text? {
  if not subject.is_approximate(style) { return none }
  if subject.marks.has(style) { "approximate" } else { "approximate, because of Body" }
}

// These sentences follow whatever is said of several styles at once.
pub fn approximations(subject: Audit, styles: [Style]) -> List<Text> {
  styles.filter_map(style => "{style.label}'s verdict is {try approximation(subject, style)}.")
}

// Whether a change is only suggested, or is spoken of as made.
pub table Stage | order_verb: Str | size_verb: Str {
  suggested     | "would be"      | "would be"
  made          | "becomes"       | "shrinks to"
}

// A sentence for each caution about a change.
pub fn all_cautions(before: Audit, after: Audit, stage: Stage) -> List<Text> {
  cautions.list(before, after).map(caution => {
    change = match caution.concern {
      :out_of_order(lesser) => "{stage.order_verb} smaller than {lesser.label}"
      :too_small => "{stage.size_verb} under {plain(cautions.least_readable)} px"
    }

    "{caution.style.label} {change} at {caution.widths.map(widths).join(", ")}."
  })
}

// Correct all may do its whole job, do it with something to warn of, or find no zoom high enough.
pub type Ending = clean | with_warnings | uncorrected

pub data Message { text: Text, ending: Ending }

pub fn after_correcting_all(before: Audit, after: Audit) -> Message {
  unchecked = after.styles_not_checked().map(((style, _)) => "{style.label} is not checked.")
  if not after.styles().all(style => check.passes(after, style)) {
    refusal = "No allowed zoom is as high as the required enlargement."
    return Message { text: followed_by(refusal, unchecked), ending: :uncorrected }
  }

  warnings = unchecked + all_cautions(before, after, :made)
  caveats = approximations(after, after.styles()) + warnings
  Message {
    text: followed_by("{every_style(after)} passes now.", caveats) + " Undo puts the handles back.",
    ending: if warnings.is_empty() { :clean } else { :with_warnings },
  }
}

pub fn followed_by(first: Str, sentences: [Text]) -> Text {
  first + sentences.map(sentence => " {sentence}").join("")
}

// This follows "because".
pub fn reason(obstacle: Obstacle) -> Text {
  (name, place) = (obstacle.name, "on line {obstacle.line}")
  aside = if name.is_empty() { "" } else { " (at “{name}”)" }
  match obstacle.cause {
    :unit => "the unit {name} {place} isn't read"
    :value => "the value {place} can't be read{aside}"
    :shorthand => "the {name} shorthand {place} could decide its size"
    :animation => "the animation {place} could decide its size"
    :at_rule => "the @{name} {place} could decide its size"
    :query => "the media query {place} can't be read{aside}"
    :nesting => "the nested CSS {place} could decide its size"
    :selector_list => "a browser may drop the rule {place}, for another of its selectors"
    :missing_variable => "the variable {name} {place} is missing"
    :circular_variable => "the variable {name} {place} is circular"
    :outside_variable => "the variable {name} is set outside the root {place}"
    :gap => "it has no size {name}, though it has a rule {place}"
    :too_many_handles => "it needs over {curve.max_handles} handles, with the size {place}"
    :too_intricate => "the CSS {place} is nested too deeply, or takes too long to work out"
  }
}

pub fn why_not_checked(style: Style, obstacle: Obstacle) -> Text {
  "{style.label} is not checked, because {reason(obstacle)}."
}

// A style that's not checked may well fail.
pub fn every_style(subject: Audit) -> Str {
  if subject.not_checked.is_empty() { "Every style" } else { "Every checked style" }
}

// Such as "line 4" or "lines 2, 4 and 5".
pub fn lines(numbers: [Int]) -> Text {
  distinct = Set.of(numbers).keys().map(number => "{number}")
  last = distinct.last() else return "no line"
  if distinct.size == 1 { return "line {last}" }
  "lines {distinct[..distinct.size - 1].join(", ")} and {last}"
}

pub fn selector_refusal(refusal: SelectorRefusal) -> Text {
  match refusal {
    :malformed => "Enter one selector, such as h1 or .title."
    :root => "That's the root's selector, which no style can have."
    :taken(other) => "That's {other.label}'s selector, and no two styles can share one."
  }
}

// A line for each grip that a correction moves.
pub fn changes(before: Curve, after: Curve) -> List<Text> {
  grips.all(before).filter_map(grip => {
    (was, now) = (grips.size_of(before, grip), grips.size_of(after, grip))
    if was == now { return none }
    place = if grip.is_before_jump { "Below" } else { "At" }
    "{place} {before.handles[grip.index].width}: {plain(was)} → {plain(now)} px"
  })
}
