// Works out a length that's written with calc(), clamp(), min(), max(), brackets and + - * /.
import ./obstacles { Obstacle }
import ./sweep { Line, Sweep }
import ./tokens { Token }

pub const initial_size = Line { pixels: 16.0 }

// What 1em and 1rem are. Where one isn't known, it can't be read.
pub data Bases { em: Line?, rem: Line? }

// `lengths` is 0 for a plain number and 1 for a length. Multiplying adds them up.
data Amount { line: Line, lengths: Int }

type Reader { source: [Token], bases: Bases, line: Int, at: Size = 0 }

// Working out a token takes about as long as this many of a sweep's simplest steps.
pub const steps_per_token = 10

// Reads a sum, which needn't be in a calc().
pub fn read_sum(source: [Token], bases: Bases, line: Int, edit across: Sweep) -> Line {
  read(source, bases, line, edit across, is_sum: true)
}

// Reads a value as a stylesheet has to write it. Only a function may have a sum, or go below 0.
pub fn read_value(source: [Token], bases: Bases, line: Int, edit across: Sweep) -> Line {
  first = source.first() else fail Obstacle { cause: :value, line }
  if source.size == 1 and first.kind is :number and first.number == 0.0 { return Line {} }
  if first.is_symbol("(") or first.number < 0.0 { fail Obstacle { cause: :value, line } }
  read(source, bases, line, edit across, is_sum: false)
}

fn read(source: [Token], bases: Bases, line: Int, edit across: Sweep, is_sum: Bool) -> Line {
  across.spend(source.size * steps_per_token, line)
  var reader = Reader { source, bases, line }
  amount = (if is_sum {
    reader.sum(edit across)
  } else {
    reader.operand(edit across)
  }) catch TooDeep(_) {
    fail Obstacle { cause: :too_intricate, line }
  }

  if reader.at < source.size or amount.lengths != 1 { fail reader.confusion() }
  amount.line
}

fn Reader.confusion(self) -> Obstacle {
  token = @source.get(@at) else return Obstacle { cause: :value, line: @line }
  name = if token.kind is :word | :function { token.text[..] } else { "" }
  Obstacle { cause: :value, line: token.line, name }
}

fn Reader.skip_spaces(edit self) {
  while @source.get(@at)?.kind == :space { @at += 1 }
}

fn Reader.eat(edit self, symbol: Str) -> Bool {
  is_next = @source.get(@at) is some(token) and token.is_symbol(symbol)
  if is_next { @at += 1 }
  is_next
}

fn Reader.sum(edit self, edit across: Sweep) -> Amount fails Obstacle | TooDeep {
  max_depth 100  // Chromium stops here too.

  var total = @product(edit across)
  loop {
    sign = if @eat("+") { 1.0 } else if @eat("-") { -1.0 } else { return total }

    // CSS needs a space on each side of these two.
    if @source[@at - 2].kind is not :space or @source.get(@at)?.kind != :space { fail @confusion() }
    next = @product(edit across)
    term = @alike(total, next).times(sign)
    total.line = @finite(Line {
      pixels: total.line.pixels + term.pixels,
      slope: total.line.slope + term.slope,
    })
  }
}

// One side has to be fixed, or the size wouldn't be a straight line.
fn Reader.product(edit self, edit across: Sweep) -> Amount fails Obstacle | TooDeep {
  var total = @operand(edit across)
  loop {
    is_division = @eat("/")
    if not is_division and not @eat("*") { return total }
    next = @operand(edit across)
    (left, right) = (total.line, next.line)
    line = match (is_division, left.slope == 0.0, right.slope == 0.0) {
      (true, _, true) => Line {
        pixels: left.pixels / right.pixels,
        slope: left.slope / right.pixels,
      }
      (false, _, true) => left.times(right.pixels)
      (false, true, false) => right.times(left.pixels)
      else => fail Obstacle { cause: :value, line: @line }
    }

    lengths = total.lengths + if is_division { -next.lengths } else { next.lengths }
    total = Amount { line: @finite(line), lengths }
  }
}

fn Reader.operand(edit self, edit across: Sweep) -> Amount fails Obstacle | TooDeep {
  @skip_spaces()
  token = @source.get(@at) else fail @confusion()
  is_bracket = token.is_symbol("(")
    or (token.kind is :function and token.text is "calc" | "min" | "max" | "clamp")
  if not is_bracket and token.kind is not :number | :dimension { fail @confusion() }
  @at += 1
  amount = match token.kind {
    :number => Amount { line: @finite(Line { pixels: token.number }), lengths: 0 }
    :dimension => Amount { line: @finite(length_of(token, @bases)), lengths: 1 }
    else => @bracket(token.text, edit across)
  }

  @skip_spaces()
  amount
}

fn Reader.bracket(edit self, function: Str, edit across: Sweep) -> Amount fails Obstacle | TooDeep {
  var amount = @sum(edit across)
  if function == "clamp" {
    middle = @next_argument(amount, edit across)
    high = @next_argument(amount, edit across)

    // As in CSS, the lower limit wins if the two cross.
    amount.line = across.higher(amount.line, across.lower(middle, high))
  }

  while not @eat(")") {
    if function is not "min" | "max" { fail @confusion() }
    (lower, higher) = across.in_order(amount.line, @next_argument(amount, edit across))
    amount.line = if function == "min" { lower } else { higher }
  }

  amount
}

fn Reader.next_argument(edit self, first: Amount, edit across: Sweep) -> Line
    fails Obstacle | TooDeep {
  if not @eat(",") { fail @confusion() }
  next = @sum(edit across)
  @alike(first, next)
}

// A number can't be added to a length, or compared with one.
fn Reader.alike(self, first: Amount, next: Amount) -> Line {
  if next.lengths != first.lengths { fail Obstacle { cause: :value, line: @line } }
  next.line
}

fn Reader.finite(self, line: Line) -> Line {
  if line.pixels.is_finite() and line.slope.is_finite() { return line }
  fail Obstacle { cause: :value, line: @line }
}

fn length_of(token: Token, bases: Bases) -> Line {
  (base, count) = match token.text {
    "px" => (some(Line { pixels: 1.0 }), token.number)
    "vw" | "vi" => (some(Line { slope: 1.0 }), token.number / 100.0)
    "rem" => (bases.rem, token.number)
    "em" => (bases.em, token.number)
    "%" => (bases.em, token.number / 100.0)
    else => (none, 0.0)
  }

  (base else fail Obstacle { cause: :unit, line: token.line, name: token.text }).times(count)
}
