// Reads media queries as the page widths at which they hold on a screen.
import ./arithmetic { Bases }
import ./obstacles { Obstacle }
import ./sweep { Sweep, just_over }
import ./tokens { Token }

// It holds from `from` to just short of `until`. If it also has a part that wasn't read, it only
// may hold there, and `unread` is that part's first word.
pub data Query { from: F64 = 0.0, until: F64 = F64.infinity(), unread: Text? = none }

// Leaves out the queries that no screen meets, such as print.
pub fn read(list: [Token]) -> List<Query> {
  if tokens.trimmed(list).is_empty() { return [Query {}] }
  tokens.between_commas(list).filter_map(read_query)
}

fn read_query(query: [Token]) -> Query? {
  first = try query.first()
  if first.kind is not :word or first.is_word("not") { return read_terms(query) }
  typed = if first.is_word("only") { tokens.trimmed(query[1..]) } else { query }
  medium = try typed.first()
  if not medium.is_word("screen") and not medium.is_word("all") { return none }
  rest = tokens.trimmed(typed[1..])
  joint = rest.first() else return Query {}
  if joint.is_word("and") { read_terms(tokens.trimmed(rest[1..])) } else { unread(rest) }
}

// Reads brackets that are joined by `and`.
fn read_terms(terms: [Token], depth: Int = 0) -> Query {
  var query = Query {}, rest = terms
  loop {
    if depth > 100 or not (rest.first() is some(first) and first.is_symbol("(")) {
      return unread(rest)
    }

    inner = tokens.trimmed(tokens.inside(rest, 0))
    term = if inner.first() is some(first) and first.is_symbol("(") {
      read_terms(inner, depth: depth + 1)
    } else {
      read_feature(inner) else unread(inner)
    }

    query = both(query, term)
    rest = tokens.trimmed(rest[tokens.after(rest, 0)..])
    joint = rest.first() else return query
    if not joint.is_word("and") { return unread(rest) }
    rest = tokens.trimmed(rest[1..])
  }
}

fn unread(part: [Token]) -> Query {
  Query { unread: part.first_where(token => token.kind is :word)?.text else "" }
}

fn both(one: Query, other: Query) -> Query {
  Query {
    from: max(one.from, other.from),
    until: min(one.until, other.until),
    unread: if one.unread is none { other.unread } else { one.unread },
  }
}

fn read_feature(feature: [Token]) -> Query? {
  (left, sign, right) = try cut_at_sign(feature)
  if sign == ":" {
    if is_named(left, "min-width") { return compared(">=", right) }
    if is_named(left, "max-width") { return compared("<=", right) }
    return if is_named(left, "width") { compared("=", right) } else { none }
  }

  if is_named(left, "width") { return compared(sign, right) }
  mirrored = if sign.starts_with("<") { sign.replace("<", ">") } else { sign.replace(">", "<") }
  if is_named(right, "width") { return compared(mirrored, left) }

  // What's left is a width between two lengths, with both signs facing the same way.
  (middle, second_sign, last) = try cut_at_sign(right)
  if not is_named(middle, "width") or sign == "=" or second_sign[0] != sign[0] { return none }
  both(try compared(mirrored, left), try compared(second_sign, last))
}

fn cut_at_sign(feature: [Token]) -> ([Token], Text, [Token])? {
  at = tokens.find(feature, 0, ":<>=")
  sign = (try feature.get(at)).text
  has_equals = sign is "<" | ">" and feature.get(at + 1) is some(next) and next.is_symbol("=")
  (before, after) = (feature[..at], feature[at + if has_equals { 2 } else { 1 }..])
  (tokens.trimmed(before), if has_equals { "{sign}=" } else { sign }, tokens.trimmed(after))
}

fn is_named(side: [Token], name: Str) -> Bool { side is [only] and only.is_word(name) }

// The widths for which `width sign length` is true.
fn compared(sign: Str, length: [Token]) -> Query? {
  if length.any(token => token.kind is :dimension and token.text is not "px" | "em" | "rem") {
    return none
  }

  // A query's em and rem don't follow the root's size.
  bases = Bases { em: arithmetic.initial_size, rem: arithmetic.initial_size }
  var across = Sweep()
  limit =
    (arithmetic.read_value(length, bases, 1, edit across) catch Obstacle(_) { return none }).pixels
  match sign {
    ">=" => Query { from: limit }
    ">" => Query { from: just_over(limit) }
    "<" => Query { until: limit }
    "<=" => Query { until: just_over(limit) }
    "=" => Query { from: limit, until: just_over(limit) }
    else => none
  }
}
