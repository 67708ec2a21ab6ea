import ./obstacles { Cause }

// Each size's line, its rule's selectors, and the declaration.
fn sizes(css: Str) -> List<Text> {
  found = parse(css)
  found.sizes.map(declaration => {
    listed = declaration.context.rule.map(rule => found.rules[rule].selectors.join(", ")) else ""
    flag = if declaration.is_important { "!" } else { "" }
    "{declaration.line} {listed}: {found.written(declaration)}{flag}"
  })
}

fn obstacles_in(css: Str) -> List<Obstacle?> {
  parse(css).sizes.map(declaration => declaration.obstacle())
}

expect sizes("\u{feff}H1,.a\{color:red;\nFONT-SIZE : 2rem ! IMPORTANT ;;font-size:1px")
  == ["2 h1, .a: FONT-SIZE : 2rem!", "2 h1, .a: font-size:1px"]

test "nothing counts in a comment, a string, an address, a variable's block or a print rule" {
  expect sizes(
    each(
      `/* h1 { font-size: 1px } */`,
      `a { content: "} h1 { font-size: 1px }" }`,
      `a { background: url(;font-size:1px;) }`,
      `a { --mixin: { font-size: 1px } }`,
      `a { *font-size: 1px; font-size-adjust: 1; font/**/-size: 1px; font-size 1px }`,
      `@media print { @media screen { h1 { font-size: 1px } } }`,
      `font-size: 1px;`,
    )
  ) == []
}

test "a rule is found after whatever a browser would get over" {
  before = each(
    `@charset "utf-8"; @import url(a;b); @layer a, b;`,
    `<!-- a { color: red } -->`,
    `a { color: ; : ; {} ] ) }`,
    `a { content: '/*' }`,
    "a \{ content: 'open\n }",
    `a { background: url(it's) }`,
    `@font-face { src: url("}") } {}`,
    `@media screen { a }`,
  )

  expect sizes(before + `h1{font-size:1px}`).map(size => Text(size[2..])) == ["h1: font-size:1px"]
}

expect sizes(`a{}; h1{font-size:1px}`) == ["1 : font-size:1px"]

expect sizes(`h1 { a:hover { font-size: 1px } font-size: 2px }`)
  == ["1 & a:hover: font-size: 1px", "1 h1: font-size: 2px"]

test "what isn't read about a declaration is kept with it" {
  for (css, cause, line, name) in [
    (
      "@supports (a: b) \{\n@media screen \{ h1 \{ font-size: 1px }}}",
      Cause.at_rule,
      1,
      "supports",
    ),
    ("h1 \{\n@media screen \{ font-size: 1px }}", :nesting, 2, ""),
    ("h1 \{\n font: 1px serif }", :shorthand, 2, "font"),
    (`h1 { all: unset }`, :shorthand, 1, "all"),
    (`h1, { font-size: 1px }`, :selector_list, 1, ""),
  ] {
    expect obstacles_in(css) == [Obstacle { cause, line, name }]
  }
}

test "an animation is kept only if its keyframes set a size" {
  frames = `@keyframes grow { to { font-size: 9px } } @keyframes fade { to { opacity: 0 } }`
  expect sizes(`a { animation: 1s grow } b { animation: 1s fade }` + frames)
    == ["1 a: animation: 1s grow", "1 : font-size: 9px"]
}

test "the selectors to pick from are those that set a size on a screen, without the root's" {
  css = `html, .b { font-size: 1px } i { color: red } @media print { u { font-size: 1px } }`
  expect parse(css + `A>b, .b { font: 1px serif }`).sized_selectors() == [".b", "a > b"]
}

expect parse("a\{}\n@IMPORT 'b';\n@import 'c';").import_line == 2
expect sizes("a\{".repeat(50_000) + "font-size:1px") == ["1 & a: font-size:1px"]
