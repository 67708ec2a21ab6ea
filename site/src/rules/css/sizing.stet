// The size that a stylesheet gives an element at every page width.
import ./arithmetic { Bases, initial_size }
import ./cascade { Candidate }
import ./obstacles { Obstacle }
import ./sheet { Declaration, Sheet }
import ./sweep { Line, Piece, Sweep }
import ./tokens { Token }

// `deciders` are the declarations that the size depends on, in the sheet's order.
pub data Sizes { pieces: List<Piece>, deciders: List<Declaration> }

// The element is in body, which is in the root. It may also be one of those.
type Element = root | body | other

type Sizer {
  across: Sweep,
  // The style's selector, or none if just the root is being read.
  reading: Text?,
  by_element: Map<Element, List<Candidate>> = Map(),
  by_variable: Map<Text, List<Candidate>> = Map(),
  // The variables that are being filled in. One that turns up again is circular.
  open_variables: Set<Text> = Set(),
  deciders: Map<Size, Declaration> = Map(),
}

pub fn of_root(source: Sheet) -> Sizes {
  var sizer = Sizer(source, none)
  sizer.follow(source, :root, inherits: true)
}

// It's none if the element has no rule and doesn't inherit. It fails if anything that isn't read
// could decide the size at some width.
pub fn of(source: Sheet, selector: Str, inherits: Bool) -> Sizes? {
  claim if succeeds and (inherits or cascade.is_sized(source, selector)) { result is not none }

  var sizer = Sizer(source, selector)
  element = if selector == "body" { Element.body } else { Element.other }
  own = cascade.for_element(source, selector, edit sizer.across)
  if own.is_empty() and not inherits { return none }
  sizer.by_element[element] = own
  sizer.follow(source, element, inherits)
}

fn Sizer.new(source: Sheet, reading: Text?) -> Sizer {
  var sizer = Sizer { across: Sweep(), reading }
  sizer.by_element[:root] = cascade.for_root(source, edit sizer.across)
  sizer.by_element[:body] = cascade.for_element(source, "body", edit sizer.across)
  sizer
}

fn Sizer.follow(edit self, source: Sheet, element: Element, inherits: Bool) -> Sizes {
  var pieces = List<Piece>()
  while not @across.is_over() {
    line = match @winner(source, element) {
      some(declaration) => @declared_size(source, element, declaration)
      none if inherits => @parent_size(source, element)
      none => fail @gap(source, element)
    }

    pieces.push(@across.finish_piece(line))
  }

  Sizes { pieces, deciders: @deciders.values().sorted_by(declaration => declaration.start) }
}

fn Sizer.winner(edit self, source: Sheet, element: Element) -> Declaration? {
  cascade.winner(source, @by_element.get(element) else panic("it was listed"), edit @across)
}

// Says how far the widths with no size go, from here on.
fn Sizer.gap(edit self, source: Sheet, element: Element) -> Obstacle {
  from = @across.at
  while not @across.is_over() and @winner(source, element) is none {
    _ = @across.finish_piece(Line {})
  }

  (low, high) = (spelled(from), spelled(@across.at))
  name = match (from == 1.0, @across.is_over()) {
    _ if low == high => "at {low} px"
    (true, true) => "up to {high} px"
    (true, false) => "below {high} px"
    (false, true) => "above {low} px"
    (false, false) => "between {low} and {high} px"
  }

  Obstacle {
    cause: :gap,
    line: (@by_element.get(element) else panic("it was listed"))[0].line,
    name,
  }
}

fn spelled(width: F64) -> Text { width.to_fixed(4).without_trailing_zeros() }

fn Sizer.size(edit self, source: Sheet, element: Element) -> Line fails Obstacle {
  declaration = @winner(source, element) else return @parent_size(source, element)
  @declared_size(source, element, declaration)
}

// Another element's size is only worked out where it's used, so that a root which isn't read does
// no harm to a size in px.
fn Sizer.declared_size(edit self, source: Sheet, element: Element, declaration: Declaration) -> Line
    fails Obstacle {
  @deciders[declaration.start] = declaration
  var value = List<Token>()
  missing = @fill_in(
    source,
    source.value(declaration),
    declaration.line,
    edit value,
  ) catch TooDeep(_) {
    fail Obstacle { cause: :too_intricate, line: declaration.line }
  }

  if missing is some(obstacle) { fail obstacle }
  var bases = Bases { em: none, rem: none }
  if value.any(token => token.kind is :dimension and token.text is "em" | "%") {
    bases.em = @parent_size(source, element)
  }

  if value.any(token => token.kind is :dimension and token.text == "rem") {
    bases.rem = if element is :root { initial_size } else { @size(source, :root) }
  }

  line = arithmetic.read_value(tokens.trimmed(value), bases, declaration.line, edit @across)
  @across.higher(line, Line {})
}

fn Sizer.parent_size(edit self, source: Sheet, element: Element) -> Line fails Obstacle {
  match element {
    :root => initial_size
    :body => @size(source, :root)
    :other => @size(source, :body)
  }
}

// Adds the value to `filled`, with each var() replaced by its tokens, and returns the first
// variable that's missing. It goes on past that one, since a later one may be circular.
fn Sizer.fill_in(
  edit self,
  source: Sheet,
  value: [Token],
  line: Int,
  edit filled: List<Token>,
) -> Obstacle? fails Obstacle | TooDeep {
  max_depth 200

  var missing: Obstacle? = none, at: Size = 0
  while value.get(at) is some(token) {
    @across.spend(arithmetic.steps_per_token, line)
    if token.kind is not :function or token.text != "var" {
      filled.push(token)
      at += 1
      continue
    }

    arguments = tokens.inside(value, at)
    at = tokens.after(value, at)
    comma = tokens.find(arguments, 0, ",")
    @across.spend(comma, line)
    [name] = tokens.trimmed(arguments[..comma])
      else fail Obstacle { cause: :value, line: token.line }
    if name.kind is not :word or not name.text.starts_with("--") {
      fail Obstacle { cause: :value, line: token.line }
    }

    start = filled.size
    var lack = @fill_in_variable(source, name, edit filled)
    if lack is not none and comma < arguments.size {
      filled.truncate(start)
      lack = @fill_in(source, tokens.trimmed(arguments[comma + 1..]), line, edit filled)
    }

    if missing is none { missing = lack }
  }

  missing
}

fn Sizer.fill_in_variable(
  edit self,
  source: Sheet,
  reference: Token,
  edit filled: List<Token>,
) -> Obstacle? fails Obstacle | TooDeep {
  (name, line) = (reference.text, reference.line)
  @across.spend(steps_per_variable + name.size, line)
  if @open_variables.has(name) { fail Obstacle { cause: :circular_variable, line, name } }
  if not @by_variable.has(name) {
    @by_variable[name] = cascade.for_variable(source, name, @reading, edit @across)
  }

  missing = Obstacle { cause: :missing_variable, line, name }
  listed = @by_variable.get(name) else panic("it was listed")
  declaration = cascade.winner(source, listed, edit @across) else return missing
  @deciders[declaration.start] = declaration

  // The root has no parent, so each of these words leaves its variable with no value.
  value = source.value(declaration)
  if value is [only] and ["initial", "inherit", "unset"].any(word => only.is_word(word)) {
    return missing
  }

  @open_variables.add(name)
  lack = @fill_in(source, value, declaration.line, edit filled)
  _ = @open_variables.swap_remove(name)
  lack
}

const steps_per_variable = 50
