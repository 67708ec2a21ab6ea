// Reads the CSS that the page writes, as a browser would. It shares no code with the page.

// From `min_width` on, the size is `start + (100vw - from) * slope`, within any limits.
data Rule {
  min_width: F64,
  start: F64,
  from: F64 = 0.0,
  slope: F64 = 0.0,
  limits: (F64, F64)? = none,
}

pub type Css { rules: List<Rule> }

pub fn read(selector: Str, text: Str) -> Css {
  var rules = List<Rule>(), min_width = 0.0
  for line in text.lines() {
    if between(line, "@media (min-width: ", ") \{") is some(width) {
      min_width = pixels(width)
    } else if between(line.trim(), "{selector} \{ font-size: ", "; }") is some(value) {
      rules.push(read_rule(min_width, value))
    } else {
      expect line == "}"
      min_width = 0.0
    }
  }

  Css { rules }
}

pub fn Css.seen_size(self, window: Int, zoom: Int) -> F64 {
  page = F64(window * 100) / F64(zoom)
  rule = @rules.last_where(each => page >= each.min_width) else panic("no rule applies")
  line = rule.start + (page - rule.from) * rule.slope
  size = if rule.limits is some((low, high)) { max(low, min(line, high)) } else { line }
  size * F64(zoom) / 100.0
}

fn read_rule(min_width: F64, value: Str) -> Rule {
  if between(value, "clamp(", ")") is some(arguments) { return read_clamp(min_width, arguments) }
  sum = between(value, "calc(", ")") else return Rule { min_width, start: pixels(value) }
  [start, sign, "(100vw", "-", from, "*", rise, "/", run] =
    sum.words().list() else panic("can't read {sum}")
  Rule {
    min_width,
    start: pixels(start),
    from: pixels(from.strip_suffix(")") else panic("a bracket is open in {sum}")),
    slope: number("{sign}{rise}") / number(run),
  }
}

fn read_clamp(min_width: F64, arguments: Str) -> Rule {
  [low, sum, high] = arguments.split_text(", ").list() else panic("can't read {arguments}")
  (length, vw) = match sum.replace(" - ", " + -").split_text(" + ").list() {
    [only] => (0.0, term(only, true))
    [first, second] => (term(first, false), term(second, true))
    else => panic("can't read {sum}")
  }

  Rule { min_width, start: length, slope: vw / 100.0, limits: (pixels(low), pixels(high)) }
}

// A length or so many vw, which may be divided by a number.
fn term(text: Str, is_vw: Bool) -> F64 {
  (dividend, divisor) = text.cut_text(" / ")
  amount = if is_vw {
    number(dividend.strip_suffix("vw") else panic("{text} isn't in vw"))
  } else {
    pixels(dividend)
  }

  amount / number(divisor else "1")
}

fn between(text: Str, before: Str, after: Str) -> Text? {
  try (try text.strip_prefix(before)).strip_suffix(after)
}

fn pixels(length: Str) -> F64 {
  if length.strip_suffix("px") is some(count) { return number(count) }
  16.0 * number(length.strip_suffix("rem") else panic("{length} isn't in px or rem"))
}

fn number(text: Str) -> F64 { text.to_float() else panic("{text} isn't a number") }
