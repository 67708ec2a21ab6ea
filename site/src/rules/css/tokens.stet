// Splits CSS into tokens as a browser does, so that nothing in a comment, a string or a url() is
// taken for a rule.

pub type Kind =
  | space
  | word
  | function
  | at_word
  | hash
  | number
  | dimension
  | string
  | symbol
  | other

// `text` is a name with its escapes undone, a dimension's unit, or a symbol. A token that opens a
// bracket has `inner` tokens before the one that closes it, or before the end if none does.
pub data Token {
  kind: Kind,
  text: Text = "",
  number: F64 = 0.0,
  start: Size = 0,
  end: Size = 0,
  line: Int = 1,
  inner: Size? = none,
}

pub fn Token.is_symbol(self, symbol: Str) -> Bool { @kind is :symbol and @text == symbol }

pub fn Token.is_word(self, word: Str) -> Bool {
  @kind is :word and @text.equals_no_case_ascii(word)
}

const spaces = ascii_set(" \t\n\r\u{c}")
const line_breaks = ascii_set("\n\r\u{c}")
const digits = ascii_set("0123456789")

pub fn split(css: Str) -> List<Token> {
  var found = List<Token>(), open = List<(Size, u8)>(), at: Size = 0, line = 1
  while at < css.size {
    start = at
    if has_at(css, at, "/*") {
      at = if css.bytes[at + 2..].find_bytes("*/") is some(length) {
        at + length + 4
      } else {
        css.size
      }
    } else {
      var token = read_token(css, edit at)
      (token.start, token.end, token.line) = (start, at, line)
      if open.last() is some((opener, closer)) and token.kind is :symbol and css[start] == closer {
        found[opener].inner = found.size - opener - 1
        _ = open.pop()
      } else if closer_of(token) is some(closer) {
        open.push((found.size, closer))
      }

      found.push(token)
    }

    for i in start..at {
      if css[i] == '\n' or (css[i] == '\r' and css.get(i + 1) != '\n') { line += 1 }
    }
  }

  for (opener, _) in open { found[opener].inner = found.size - opener - 1 }

  found
}

fn closer_of(token: Token) -> u8? {
  if token.kind is :function or token.is_symbol("(") { return ')' }
  if token.is_symbol("[") { return ']' }
  if token.is_symbol("\{") { '}' } else { none }
}

fn read_token(css: Str, edit at: Size) -> Token {
  require at < css.size

  first = css[at]
  if spaces.has(first) {
    at = css.bytes.skip(at, spaces)
    return Token { kind: :space }
  }

  if first is '"' | '\'' { return read_string(css, edit at) }
  if starts_number(css, at) { return read_number(css, edit at) }

  // Old pages hid their CSS in an HTML comment.
  if has_at(css, at, "<!--") or has_at(css, at, "-->") {
    text = if first == '<' { "<!--" } else { "-->" }
    at += text.size
    return Token { kind: :symbol, text }
  }

  if starts_name(css, at) { return read_word(css, edit at) }
  at += 1
  if first is '@' | '#' and starts_name(css, at) {
    return Token {
      kind: if first == '@' { :at_word } else { :hash },
      text: read_name(css, edit at),
    }
  }

  Token { kind: :symbol, text: css[at - 1..at] }
}

// A line break ends a string that has no closing quote.
fn read_string(css: Str, edit at: Size) -> Token {
  quote = css[at]
  at += 1
  while css.get(at) is some(byte) and not line_breaks.has(byte) {
    if starts_escape(css, at) {
      _ = read_escape(css, edit at)
    } else if byte == '\\' {
      at = past_one_space(css, at + 1)
    } else {
      at += 1
      if byte == quote { return Token { kind: :string } }
    }
  }

  Token { kind: :other }
}

fn read_number(css: Str, edit at: Size) -> Token {
  start = at
  at = css.bytes.skip(past_sign(css, at), digits)
  if css.get(at) == '.' and is_digit_at(css, at + 1) { at = css.bytes.skip(at + 1, digits) }
  if css.get(at) is some('e' | 'E') and is_digit_at(css, past_sign(css, at + 1)) {
    at = css.bytes.skip(past_sign(css, at + 1), digits)
  }

  number = css[start..at].to_float() else F64.infinity()
  if css.get(at) == '%' {
    at += 1
    return Token { kind: :dimension, text: "%", number }
  }

  if not starts_name(css, at) { return Token { kind: :number, number } }
  Token { kind: :dimension, text: read_name(css, edit at).lower_ascii(), number }
}

fn read_word(css: Str, edit at: Size) -> Token {
  name = read_name(css, edit at)
  if css.get(at) != '(' { return Token { kind: :word, text: name } }
  at += 1
  function = name.lower_ascii()
  if function != "url" or css.get(css.bytes.skip(at, spaces)) is some('"' | '\'') {
    return Token { kind: :function, text: function }
  }

  // An address with no quotes runs to the bracket, whatever is in it.
  while css.get(at) is some(byte) {
    at = min(at + if starts_escape(css, at) { 2 } else { 1 }, css.size)
    if byte == ')' { break }
  }

  Token { kind: :other }
}

fn read_name(css: Str, edit at: Size) -> Text {
  var name = ""
  loop {
    start = at
    while css.get(at) is some(byte) and is_name_byte(byte) { at += 1 }

    name.add(css[start..at])
    if not starts_escape(css, at) { return name }
    name.push_char(read_escape(css, edit at))
  }
}

fn read_escape(css: Str, edit at: Size) -> Char {
  at += 1
  start = at
  var code = 0
  while at < start + 6 and css.get(at)?.to_digit(16) is some(digit) {
    code = code * 16 + digit
    at += 1
  }

  if at > start {
    at = past_one_space(css, at)
    return Char.of(code) else '\u{fffd}'
  }

  var rest = css[at..]
  escaped = rest.next_char() else '\u{fffd}'
  at = css.size - rest.size
  escaped
}

pub fn is_name_byte(byte: u8) -> Bool {
  byte is 'a'..='z' | 'A'..='Z' | '0'..='9' | '-' | '_' | 0 | 128..=255
}

fn starts_name(css: Str, at: Size) -> Bool {
  first = if css.get(at) == '-' { at + 1 } else { at }
  byte = css.get(first) else return false
  (is_name_byte(byte) and not byte.is_digit()) or starts_escape(css, first)
}

fn starts_escape(css: Str, at: Size) -> Bool {
  css.get(at) == '\\' and not (css.get(at + 1) is some(next) and line_breaks.has(next))
}

fn starts_number(css: Str, at: Size) -> Bool {
  first = past_sign(css, at)
  is_digit_at(css, if css.get(first) == '.' { first + 1 } else { first })
}

fn is_digit_at(css: Str, at: Size) -> Bool { css.get(at) is some('0'..='9') }

fn past_sign(css: Str, at: Size) -> Size {
  if css.get(at) is some('+' | '-') { at + 1 } else { at }
}

fn past_one_space(css: Str, at: Size) -> Size {
  if has_at(css, at, "\r\n") { return at + 2 }
  if css.get(at) is some(byte) and spaces.has(byte) { at + 1 } else { at }
}

fn has_at(css: Str, at: Size, part: Str) -> Bool {
  css.get(at) == part[0] and css.bytes[at..].starts_with(part)
}

// Where the next token is, passing over all that's in a bracket.
pub fn after(tokens: [Token], at: Size) -> Size {
  require at < tokens.size

  if tokens[at].inner is some(inner) { min(at + inner + 2, tokens.size) } else { at + 1 }
}

pub fn inside(tokens: [Token], at: Size) -> [Token] {
  tokens[at + 1..min(at + 1 + (tokens[at].inner else 0), tokens.size)]
}

// The first of these symbols that isn't in a bracket, or else the end.
pub fn find(tokens: [Token], from: Size, symbols: Str) -> Size {
  var at = from
  while at < tokens.size
      and not (tokens[at].kind is :symbol and symbols.contains(tokens[at].text)) {
    at = after(tokens, at)
  }

  at
}

pub fn trimmed(tokens: [Token]) -> [Token] {
  first = tokens.find_where(token => token.kind is not :space) else return tokens[..0]
  last = tokens.find_last_where(token => token.kind is not :space) else never
  tokens[first..last + 1]
}

pub fn between_commas(tokens: [Token]) -> List<[Token]> {
  var parts = List<[Token]>(), from: Size = 0
  while from <= tokens.size {
    comma = find(tokens, from, ",")
    parts.push(trimmed(tokens[from..comma]))
    from = comma + 1
  }

  parts
}
