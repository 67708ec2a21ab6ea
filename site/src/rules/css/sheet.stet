// Finds the declarations in a stylesheet that bear on font sizes, and what each one is inside.
import ./media { Query }
import ./obstacles { Obstacle }
import ./selectors
import ./tokens { Token }

// Which of every element's two ancestors a rule is known to match.
pub data Ancestors { has_root: Bool = false, has_body: Bool = false }

// A style rule, and a media rule. Each may be nested in an earlier one of its kind.
pub data Rule { selectors: List<Text>, parent: Size?, line: Int, ancestors: Ancestors }
pub data Condition { queries: List<Query>, parent: Size?, line: Int }

pub fn Rule.matches_an_ancestor(self) -> Bool { @ancestors.has_root or @ancestors.has_body }

pub data Context {
  rule: Size? = none,
  condition: Size? = none,
  // What isn't read about the blocks around it.
  doubt: Obstacle? = none,
  is_layered: Bool = false,
  // It can win over a later declaration, by being in a scope or by its parent's specificity.
  may_outrank: Bool = false,
  keyframes: Text? = none,
  holds_declarations: Bool = false,
}

// What a declaration sets. A shorthand is `font` or `all`.
pub type Property = font_size | shorthand(name: Text) | animation | variable

// Its name is the token at `start`, and its value is from `from` up to `to`.
pub data Declaration {
  property: Property,
  context: Context,
  line: Int,
  start: Size,
  from: Size,
  to: Size,
  is_important: Bool,
}

// What keeps it from being read, if anything does.
pub fn Declaration.obstacle(self) -> Obstacle? {
  match @property {
    :font_size | :variable => @context.doubt
    :shorthand(name) => Obstacle { cause: :shorthand, line: @line, name }
    :animation => Obstacle { cause: :animation, line: @line }
  }
}

// An @property gives a variable its own first value and its own way to inherit, which aren't read.
pub data Registration { context: Context, line: Int }

pub type Definition = declared(Declaration) | registered(Registration)

pub data Sheet {
  css: Text,
  tokens: List<Token>,
  rules: List<Rule> = [],
  conditions: List<Condition> = [],
  // These may set a font size, and those the variable of that name. Both are in the sheet's order.
  sizes: List<Declaration> = [],
  variables: Map<Text, List<Definition>> = Map(),
  import_line: Int? = none,
  style_tag_line: Int? = none,
}

pub fn parse(text: Str) -> Sheet {
  css = text.trim_prefix("\u{feff}")
  all = tokens.split(css)
  var found = Sheet { css, tokens: [], style_tag_line: find_style_tag(css, all)?.line }

  // Each open block's end and context. A recursion would overflow on a sheet of opening braces.
  var open: List<(Size, Context)> = [(all.size, Context {})], at: Size = 0
  while open.last() is some((end, context)) {
    if at >= end {
      at = end + 1
      _ = open.pop()
      continue
    }

    first = all[at]
    is_hiding = open.size == 1 and (first.is_symbol("<!--") or first.is_symbol("-->"))
    if first.kind is :space or is_hiding {
      at += 1
      continue
    }

    stop = tokens.find(all[..end], at, stops_of(first, context))
    if stop == end or all[stop].is_symbol(";") {
      found.add_statement(all[..stop], at, context)
      at = min(stop + 1, end)
    } else if found.enter(css, all[at..stop], context) is some(inner) {
      open.push((stop + 1 + tokens.inside(all, stop).size, inner))
      at = stop + 1
    } else {
      at = tokens.after(all, stop)
    }
  }

  found.tokens = all
  found.drop_harmless_animations()
  found
}

// CSS that's copied from a page's HTML may bring its tags, which would spoil the rule after them.
fn find_style_tag(css: Str, all: [Token]) -> Token? {
  var at: Size = 0
  while all.get(at) is some(token) {
    if token.is_symbol("<") and starts_with_style(css[token.end..].trim_prefix("/")) {
      return token
    }

    at = if token.kind is :function and token.text == "url" {
      tokens.after(all, at)
    } else {
      at + 1
    }
  }

  none
}

// A tag's name ends as it does in HTML.
fn starts_with_style(rest: Str) -> Bool {
  rest.first_bytes(5).equals_no_case_ascii("style")
    and rest.get(5) is none | some('>' | '/' | ' ' | '\t' | '\n' | '\r' | '\u{c}')
}

// Among rules, a stray semicolon spoils the next selector. A custom property's value may have
// braces.
fn stops_of(first: Token, context: Context) -> Str {
  if not context.holds_declarations {
    return if first.kind is :at_word { "\{;" } else { "\{" }
  }

  if first.kind is :word and first.text.starts_with("--") { ";" } else { "\{;" }
}

// The context inside a block, or none if no screen gets what's in it.
fn Sheet.enter(edit self, css: Str, prelude: [Token], outer: Context) -> Context? {
  first = try prelude.first()
  var inner = outer
  if outer.rule is not none {
    inner.add_doubt(Obstacle { cause: :nesting, line: first.line })
  }

  if first.kind is :at_word { return @enter_at_rule(prelude, inner) }
  if outer.rule is some(parent) and @rules[parent].may_lend_specificity() {
    inner.may_outrank = true
  }

  spelled = read_selectors(css, prelude, edit inner)
  @enter_rule(spelled, first.line, inner)
}

// A nested rule is as specific as the strongest of its parent's selectors, and an ancestor's adds
// to its own.
fn Rule.may_lend_specificity(self) -> Bool { @selectors.size > 1 or @matches_an_ancestor() }

// A browser may drop the whole rule for one selector that can't be read, so that's a doubt.
fn read_selectors(css: Str, prelude: [Token], edit context: Context) -> List<Text> {
  listed = tokens.between_commas(prelude)
  spelled = listed.filter_map(one => selectors.spelled(css, one, context.rule is not none))
  if spelled.size < listed.size {
    context.add_doubt(Obstacle { cause: :selector_list, line: prelude[0].line })
  }

  // A keyframe's `from` or `to` only looks like a tag.
  if context.keyframes is none { spelled } else { [] }
}

fn Sheet.enter_rule(
  edit self,
  take listed: List<Text>,
  line: Int,
  take context: Context,
) -> Context {
  outer = if context.rule is some(parent) { @rules[parent].ancestors } else { Ancestors {} }
  ancestors = ancestors_matched(listed, outer)
  @rules.push(Rule { selectors: listed, parent: context.rule, line, ancestors })
  Context { ..context, rule: @rules.size - 1, holds_declarations: true }
}

// `outer` has those that the parent rule matches, which is what & stands for.
fn ancestors_matched(listed: [Text], outer: Ancestors) -> Ancestors {
  Ancestors {
    has_root: listed.any(selector => selectors.is_root(selector))
      or (outer.has_root and listed.has("&")),
    has_body: listed.has("body")
      or (outer.has_body and listed.has("&"))
      or (outer.has_root and listed.any(selector => selector is "& body" | "& > body")),
  }
}

fn Sheet.enter_at_rule(edit self, prelude: [Token], take context: Context) -> Context? {
  (name, line) = (prelude[0].text.lower_ascii(), prelude[0].line)
  if name == "media" {
    queries = media.read(prelude[1..])
    if queries.is_empty() { return none }
    @conditions.push(Condition { queries, parent: context.condition, line })
    return Context { ..context, condition: @conditions.size - 1 }
  }

  subject = tokens.trimmed(prelude[1..]).first()?.text else ""
  if name == "property" {
    @variables.get_or_insert(subject, []).push(:registered(Registration { context, line }))
    return none
  }

  context.doubt = Obstacle { cause: :at_rule, line, name }
  context.holds_declarations = true
  if name == "layer" { context.is_layered = true }
  if name == "scope" { context.may_outrank = true }
  if name.ends_with("keyframes") { context.keyframes = subject }
  context
}

fn Context.add_doubt(edit self, doubt: Obstacle) {
  if @doubt is none { @doubt = doubt }
}

// The statement runs from `start` to the end of `source`.
fn Sheet.add_statement(edit self, source: [Token], start: Size, take context: Context) {
  name = source.get(start) else return
  if name.kind is :at_word and name.text.lower_ascii() == "import" and @import_line is none {
    @import_line = name.line
  }

  colon = past_spaces(source, start + 1)
  if not context.holds_declarations or name.kind is not :word { return }
  if not (source.get(colon) is some(token) and token.is_symbol(":")) { return }

  property = property_named(name.text) else return
  from = past_spaces(source, colon + 1)
  bang = tokens.find(source, from, "!")
  is_important = bang < source.size
    and tokens.trimmed(source[bang + 1..]) is [word]
    and word.is_word("important")
  to = from + tokens.trimmed(source[from..if is_important { bang } else { source.size }]).size
  declaration = Declaration { property, context, line: name.line, start, from, to, is_important }
  if property is :variable {
    @variables.get_or_insert(name.text, []).push(:declared(declaration))
  } else {
    @sizes.push(declaration)
  }
}

// It's none for a property that has no bearing on a size.
fn property_named(name: Str) -> Property? {
  if name.starts_with("--") { return :variable }
  lowered = name.lower_ascii()
  if lowered == "font-size" { return :font_size }
  if lowered is "font" | "all" { return :shorthand(lowered) }
  if lowered.trim_prefix("-webkit-") is "animation" | "animation-name" { :animation } else { none }
}

fn past_spaces(source: [Token], from: Size) -> Size {
  from + (source[from..].find_where(token => token.kind is not :space) else source.size - from)
}

// An animation only matters if its keyframes set a size, and they can come anywhere in the sheet.
fn Sheet.drop_harmless_animations(edit self) {
  resizing = Set.of(@sizes.filter_map(declaration => declaration.context.keyframes))
  @sizes = @sizes.filter(declaration => {
    declaration.property is not :animation or @value(declaration)
      .any(token => { token.kind is :word | :string and resizing.has(token.text) })
  })
}

pub fn Sheet.value(self, declaration: Declaration) -> [Token] {
  @tokens[declaration.from..declaration.to]
}

// A declaration as it's written, but for any !important.
pub fn Sheet.written(self, declaration: Declaration) -> Str {
  @css[@tokens[declaration.start].start..@tokens[declaration.to - 1].end]
}

// The selectors that set a size, which she can pick from.
pub fn Sheet.sized_selectors(self) -> List<Text> {
  var found = Set<Text>()
  for index in Set.of(@sizes.filter_map(declaration => declaration.context.rule)) {
    if @rules[index].parent is not none { continue }
    for selector in @rules[index].selectors {
      if not selectors.is_root(selector) and not selector.has('&') { found.add(selector) }
    }
  }

  found.keys()
}
