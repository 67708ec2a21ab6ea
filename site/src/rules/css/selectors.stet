// Spells each selector in one way, so that two can be compared with spacing and a tag's case aside.
import ./tokens { Token }

pub fn is_root(selector: Str) -> Bool { selector is "html" | ":root" }

// One selector that she has typed. A list isn't one, and nor is a selector that needs a parent.
pub fn read(text: Str) -> Text? {
  all = tokens.split(text)
  if all.any(token => token.is_symbol("&")) { return none }
  spelled(text, tokens.trimmed(all), is_nested: false)
}

// It's none if the tokens don't have a selector's form. A nested one gets the & that it implies.
pub fn spelled(css: Str, parts: [Token], is_nested: Bool) -> Text? {
  var text = "", joint = "", at: Size = 0
  if is_nested and not parts.any(token => token.is_symbol("&")) { (text, joint) = ("&", " ") }
  while parts.get(at) is some(token) {
    if token.kind is :space {
      if joint.is_empty() { joint = " " }
      at += 1
    } else if is_combinator(token) {
      if text.is_empty() or not joint.is_blank() { return none }
      joint = " {token.text} "
      at += 1
    } else {
      end = try end_of_simple(parts, at, text.is_empty() or not joint.is_empty())
      text.add(joint + spelled_simple(css, parts[at..end]))
      (joint, at) = ("", end)
    }
  }

  if text.is_empty() or not joint.is_empty() or text.has_controls() { none } else { text }
}

fn is_combinator(token: Token) -> Bool { token.kind is :symbol and token.text is ">" | "+" | "~" }

// Where a tag, a class, an id, an attribute or a pseudo-class ends.
fn end_of_simple(parts: [Token], from: Size, may_be_tag: Bool) -> Size? {
  first = parts[from]
  if first.kind is :word or first.is_symbol("*") {
    return if may_be_tag { from + 1 } else { none }
  }

  if first.kind is :hash or first.is_symbol("&") { return from + 1 }
  if first.is_symbol("[") { return end_of_bracket(parts, from) }
  second = try parts.get(from + 1)
  if first.is_symbol(".") and second.kind is :word { return from + 2 }
  if not first.is_symbol(":") { return none }
  name = if second.is_symbol(":") { from + 2 } else { from + 1 }
  match (try parts.get(name)).kind {
    :word => name + 1
    :function => end_of_bracket(parts, name)
    else => none
  }
}

fn end_of_bracket(parts: [Token], opener: Size) -> Size? {
  closer = opener + 1 + try parts[opener].inner
  if closer < parts.size { closer + 1 } else { none }
}

// In a bracket, a space beside one of these means nothing.
const tight_after = ascii_set("([,>+~=")
const tight_before = ascii_set(")],>+~=^$|")

fn spelled_simple(css: Str, parts: [Token]) -> Text {
  var text = "", has_space = false, takes_space = false

  // For each bracket that's open, whether it holds selectors, and so tags.
  var holds_tags: List<Bool> = [true]
  for i, token in parts {
    if token.kind is :space {
      has_space = true
      continue
    }

    is_class = i > 0 and parts[i - 1].is_symbol(".")
    has_tags = holds_tags.last() == true
    part: Text = match token.kind {
      :word if has_tags and not is_class => escaped(token.text.lower_ascii())
      :word => escaped(token.text)
      :hash => "#{escaped(token.text)}"
      :function => "{escaped(token.text)}("
      else => css[token.start..token.end]
    }

    is_tight = tight_before.has(part[0]) or (part == "*" and not has_tags)
    if has_space and not is_tight and takes_space { text.push(' ') }
    text.add(part)
    has_space = false
    takes_space = token.kind is not :function and not tight_after.has(part[0])
    if token.inner is not none {
      holds_tags.push(token.text is "is" | "not" | "where" | "has")
    }

    if token.is_symbol(")") or token.is_symbol("]") { _ = holds_tags.pop() }
  }

  text
}

fn escaped(name: Str) -> Text {
  var text = ""
  for character in name.chars {
    code = Int(character)
    if code < 32 or code == 127 or (character.is_digit() and text is "" | "-") {
      text.add("\\{code.hex(6)}")
    } else {
      if code < 128 and (name == "-" or not tokens.is_name_byte(u8(code))) { text.push('\\') }
      text.push_char(character)
    }
  }

  text
}
