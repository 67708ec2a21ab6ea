import random
import ../check
import ../examples { Example }
import ../links
import ../ranges { Range }
import ../report
import ../samples { at, jump, through }
import ../sheets { accept, surveyed }
import ../stylesheet
import ../wording

fn lines_of(css: Str, style: Style) -> List<Int> {
  :traced(_, deciders) = surveyed(css).outcome(style) else panic("it wasn't read")
  deciders.map(decider => decider.line)
}

fn zoom_fails(subject: Audit, style: Style) -> List<Range> {
  check.findings(subject, style).zoom_fails
}

test "a framework's sheet has a rounded heading and body text, and nothing else" {
  subject = accept(sheets.framework)
  expect lines_of(sheets.framework, :h1) == [4, 5] and lines_of(sheets.framework, :body) == [2, 3]
  expect subject.styles() == [:h1, :body] and subject.not_checked.is_empty()
  expect subject.curve(:h1).handles == [at(1, 22.02), at(1200, 40)] and check.passes(subject, :h1)
  expect subject.curve(:body).handles == [at(320, 16)]
  expect subject.marks.keys() == [:h1] and subject.marks.get(:h1) == :rounded
  expect subject.unit is :rem
}

test "under a small root the CSS is in px, and its correction passes at the end of the sheet" {
  subject = accept(sheets.small_root, heading: ".title")
  expect subject.styles().map(style => subject.curve(style).handles)
    == [[jump(768, 24, 72)], [at(320, 16)], [at(320, 14)]]
  expect subject.marks.is_empty() and zoom_fails(subject, :h1) == [Range { from: 768, to: 1535 }]

  written = report.write(subject)
  expect written.contains(`.title { font-size: 24px; }`) and not written.contains("rem")
  correction = written.split_text("```css\n")[2].cut_text("```").0
  mended = accept("{sheets.small_root}\n{correction}", heading: ".title")
  expect mended.styles().size == 3 and mended.styles().all(style => check.passes(mended, style))
}

test "a fluid root and a variable that a query changes are followed, in a sheet of any length" {
  subject = accept(if each(true, false) { sheets.fluid_root } else { sheets.of_length(500_000) })
  expect subject.styles() == [:h1, :h3, :body] and subject.marks.is_empty()
  expect subject.curve(:body).handles == [at(400, 16), at(1200, 24)]
  expect subject.curve(:h3).handles == [at(400, 20), at(1200, 30)]
  expect subject.curve(:h1).handles == [at(400, 36), at(1200, 54), jump(1600, 54, 96)]
  expect zoom_fails(subject, :h1) == [Range { from: 1600, to: 2533 }]
  expect check.passes(subject, :h3) and check.passes(subject, :body) and subject.unit is :px
}

test "a breakpoint that's just past a whole width makes a jump at the next, with a mark" {
  (query, mark) = each(
    ("(max-width:767px)", some(Mark(:rounded))),
    ("(max-width:767.98px)", some(Mark(:rounded))),
    ("(width < 767.1px)", some(Mark(:rounded))),
    ("(width < 768px)", none),
  )

  subject = accept(sheets.with_max_width.replace("(max-width:767px)", query))
  expect subject.curve(:h1).handles == [jump(768, 30, 40)] and subject.marks.get(:h1) == mark
}

test "a size that no whole width has leaves a mark and no handle" {
  subject = accept(`h1{font-size:9px}@media (width<=767px),(width>=768px){h1{font-size:30px}}`)
  expect subject.curve(:h1).handles == [at(320, 30)] and subject.marks.get(:h1) == :rounded
}

test "a breakpoint that changes nothing leaves neither" {
  size = `h1{font-size:clamp(10px,10px + (100vw - 100px) / 3,110px)}`
  subject = accept("{size}@media (width>200px)\{{size}}")
  expect subject.curve(:h1).handles == [at(100, 10), at(400, 110)] and subject.marks.is_empty()
}

test "a style follows the site's body text, and not the curve that was cut off" {
  subject = accept(`body{font-size:2px}h1{font-size:10em}`)
  expect subject.curve(:h1).handles == [at(320, 20)]
  expect subject.marks.keys() == [:body] and subject.marks.get(:body) == :cut_off
}

test "each style that can't be read says why" {
  subject = accept(sheets.partly_readable)
  expect subject.styles().map(style => subject.curve(style).handles)
    == [[at(320, 48)], [at(320, 16)]]
  expect subject.styles_not_checked().map(((_, obstacle)) => wording.reason(obstacle)) == [
    "the @container on line 5 could decide its size",
    "the font shorthand on line 6 could decide its size",
    "it has no size below 600 px, though it has a rule on line 7",
    "the variable --a on line 8 is circular",
  ]
}

fn reasons(subject: Audit) -> List<Text> {
  subject.styles_not_checked().map(((style, obstacle)) => wording.why_not_checked(style, obstacle))
}

test "an animation beats a size, unless that's !important" {
  subject = accept(
    `@keyframes grow { to { font-size: 9px } } h1 { animation: grow 1s; font-size: 2rem !important } h2 { animation: grow 1s; font-size: 2rem }`
  )
  expect subject.curve(:h1).handles == [at(320, 32)]
  expect reasons(subject)
    == ["Heading 2 is not checked, because the animation on line 1 could decide its size."]
}

test "an @property beats the fallback of just its own variable" {
  subject = accept(
    `@property --s { syntax: "<length>"; inherits: false; initial-value: 10px } h1 { font-size: var(--t, 2rem) } h2 { font-size: var(--s, 2rem) }`
  )
  expect subject.curve(:h1).handles == [at(320, 32)]
  expect reasons(subject)
    == ["Heading 2 is not checked, because the @property on line 1 could decide its size."]
}

test "a rule that's nested in a list may beat a later :root, which only matters to a rem" {
  subject = accept(
    `html, #a { & { font-size: 10px } } :root { font-size: 20px } body { font-size: 16px } h1 { font-size: 2rem } h2 { font-size: 2em }`
  )
  expect reasons(subject)
    == ["Heading 1 is not checked, because the nested CSS on line 1 could decide its size."]
  expect check.passes(subject, :h2)
  expect stylesheet.write(subject.selector(:h2), subject.curve(:h2), subject.unit)
    == `h2 { font-size: 32px; }`
}

test "a size that's nested in the root and then body is not checked" {
  css = each(
    `h1 { font-size: 2rem } html { body { h1 { font-size: clamp(24px, 6vw, 96px) } } }`,
    `html { body { h1 { font-size: clamp(24px, 6vw, 96px) } } }`,
    `h1 { font-size: 2rem } :root { @media screen { body { & h1 { font-size: 6vw } } } }`,
  )

  expect accept(css).not_checked.get(:h1) == Obstacle { cause: :nesting, line: 1 }
}

test "one that's nested in the root and then a class has another selector" {
  subject = accept(`h1 { font-size: 2rem } html { .hero { h1 { font-size: 6vw } } }`)
  expect subject.curve(:h1).handles == [at(320, 32)] and subject.marks.is_empty()
}

// The style's own rule comes later, but is less specific.
test "however a size is nested in the root and body, it's not checked unless it can't apply" (
  seed: u64,
) {
  var rng = random.new(seed), blocks = List<Text>()
  (in_root, in_body) = [(true, false), (false, true), (true, true)][rng.below(3)]
  roots: List<Text> = ["html", ":root", ".a, HTML"]
  bodies: List<Text> = ["body", "& BODY", ">body", "& > body, .a"]
  steady: List<Text> = ["&", "&, .a", "@media screen", "@media (width > 9px)"]
  var ancestors = List<Text>()
  if in_root { ancestors.push(roots[rng.below(3)]) }
  if in_body {
    ancestors.push(if in_root { bodies[rng.below(4)] } else { "body" })
  }

  for ancestor in ancestors {
    blocks.push(ancestor)
    for _ in 0..rng.below(3) { blocks.push(steady[rng.below(4)]) }
  }

  // A class makes it another selector, and there's no second html or body.
  stray = each("", ".hero", if in_body { "body" } else { "html" })
  if not stray.is_empty() { blocks.push(stray) }

  (selector, inner) =
    each(("h1", "h1"), ("h1", "& h1\{&"), (".b h1", ".b\{h1"), ("h1.b", "h1\{&.b"))
  opening = blocks.join("\{") + "\{{inner}\{"
  css = "{opening}font-size:6vw{"}".repeat(opening.count("\{"))}{selector}\{font-size:2rem}"
  subject = accept(css, heading: selector)
  if stray.is_empty() {
    expect (css, subject.not_checked.get(:h1)?.cause) == (css, some(:nesting))
  } else {
    expect (css, subject.curves.get(:h1)) == (css, some(through([at(320, 32)])))
  }
}

test "variables that are set for the root among other selectors are the root's" {
  subject = accept(sheets.themed)
  expect subject.styles() == [:h1, :body] and subject.not_checked.is_empty()
  expect subject.curve(:h1).handles == [at(320, 36)]
    and subject.curve(:body).handles == [at(320, 18)]
  expect subject.marks.is_empty()
}

fn set_outside(name: Str, line: Int) -> Outcome {
  :not_checked(Obstacle { cause: :outside_variable, line, name })
}

test "another theme's rule, or a list with body in it, still sets them outside the root" {
  dark = surveyed(sheets.themed + "\n" + `[data-theme=dark] { --title: 3rem; }`)
  expect dark.outcome(:h1) == set_outside("--title", 6) and dark.refusal() is none
  with_body = surveyed(sheets.themed + "\n" + `html, body { --text: 2rem; }`)
  expect with_body.outcome(:body) == set_outside("--text", 6)
  expect with_body.refusal() == :body_not_checked
}

test "a list with a style's own selector is outside the root for just that style" {
  css = `:root,main>.a{--a:16px}html{font-size:var(--a)}main>.a,h1,h2{font-size:var(--a)}`
  found = surveyed(css, heading: "MAIN > .a")
  expect found.outcome(:h1) == set_outside("--a", 1)
  expect found.outcome(:h2) is :traced(_, _) and found.refusal() is none and found.unit is :rem
  expect surveyed(css).outcome(:h1) is :traced(_, _)
}

test "a sheet is refused if it's too long, if Body isn't read, or if it sizes nothing" {
  expect parse(sheets.of_length(500_001)) is none
  expect surveyed(`body { font-size: 2vmin } h1 { font-size: 2rem }`).refusal() == :body_not_checked
  expect surveyed(each("", `p { color: red }`, `p { font-size: 9px } :root { --a: 1px }`)).refusal()
    == :no_sizes
}

expect surveyed(each(`html{font-size:16px}`, `h1{font-size:1vh}`)).refusal() is none

const tags: List<Text> = [
  "<style>", "</style>", "<STYLE>", "</Style >", "<style\nmedia=screen>", "<style/>",
  `<style type="text/css"><!--`, "--></style>",
]

test "a style tag is refused wherever it is, unless it's in a comment, a string or a url()" (
  seed: u64,
) {
  var rng = random.new(seed)
  tag = tags[rng.below(tags.size)]

  // These have no comment, string or url() of their own.
  for whole in [sheets.small_root, sheets.fluid_root, sheets.partly_readable, sheets.themed] {
    place = rng.below(whole.size + 1)
    expect surveyed(whole[..place] + tag + whole[place..]).refusal() is some(:style_tag(_))

    (bare, flat) =
      (tag.replace(" ", "").replace(`"`, "").replace("\n", "/"), tag.replace("\n", " "))
    hidden: List<Text> = [
      "/*{flat}*/",
      "'{flat}'",
      "url({bare})",
      "URL( '{flat}' )",
      "url('a'{bare})",
    ]
    for value in hidden { expect accept(".a\{b:{value}}{whole}") == accept(whole) }
  }
}

test "nothing else is taken for a style tag" {
  other =
    each(`.a\<style{}`, `a>style{}`, `@container (1px <style(--a)){}`, `a{--b:<styles>< style>}`)
  expect accept(other + sheets.fluid_root) == accept(sheets.fluid_root)
}

test "the later of two styles with one selector is refused, and the sheet with it" {
  found = surveyed(`h2{font-size:9px}`, heading: " H2")
  expect found.outcome(:h1) is :traced(_, _) and found.outcome(:h2) == :refused(:taken(:h1))
  expect found.refusal() == :selector
}

test "the CSS is in px unless the root is known to be 16 px at every width" {
  for (root, unit) in [
    (`html{font-size:100%}`, Unit.rem),
    (`html{font-size:9px}:root{font-size:calc(.1rem * 10)}`, :rem),
    (`@media (width:3840px){html{font-size:17px}}`, :px),
    (`html{font-size:12pt}`, :px),
  ] {
    expect accept(root + `body{font-size:16px}`).unit == unit
  }
}

test "sixteen steps are read, and seventeen are not checked" {
  subject = accept(sheets.with_steps(16))
  expect subject.curve(:h1).handles.count(handle => handle.jump_from is not none) == 16
  expect check.passes(subject, :h1) and subject.marks.is_empty()
  expect accept(sheets.with_steps(17)).not_checked.get(:h1)?.cause == :too_many_handles
}

const scraps: List<Text> = (
  `{|}|(|)|[|;|:|,| |\|'|/*|é|&|!|-| + |*|/|<|=|0|1e308|1e-308|px|vw|%|`
    + "\n|var(|--a|min(|url(|@media |@property |h1|html|font-size:"
).split('|')
  .list()
  .map(scrap => Text(scrap))

test "a sheet that's damaged anywhere gives an answer, and an audit that its own link opens" (
  seed: u64,
) {
  set_time_limit(120s)
  var rng = random.new(seed)
  for whole in [sheets.framework, sheets.small_root, sheets.fluid_root, sheets.partly_readable] {
    var parts = whole.char_list().map(character => "{character}")
    for _ in 0..=rng.below(12) {
      place = rng.below(parts.size)
      parts.remove_range(place, min(place + rng.below(4), parts.size))
      parts.insert(place, scraps[rng.below(scraps.size)])
    }

    if rng.below(3) == 0 { parts.truncate(rng.below(parts.size)) }
    found = surveyed(parts.join(""))
    if found.refusal() is not none { continue }
    subject = found.accepted(Example.magazine.audit())
    expect links.decode(links.encode(subject)) == subject
  }
}
