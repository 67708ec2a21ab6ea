import ./obstacles { Cause }

fn heading(css: Str) -> Sizes {
  of(sheet.parse(css), "h1", inherits: false) else panic("no rule")
}

fn size_at(found: Sizes, width: F64) -> F64 {
  piece = found.pieces.first_where(piece => piece.from <= width < piece.until) else panic("a gap")
  piece.line.size_at(width).round_to(9)
}

test "em and % follow body, rem follows the root, and the root's own follow 16 px" {
  for (css, expected) in [
    (`h1{font-size:2em}`, 32.0),
    (`html{font-size:62.5%}h1{font-size:2em}`, 20.0),
    (`html{font-size:calc(1rem + .25em)}body{font-size:150%}h1{font-size:calc(50% + 1rem)}`, 35.0),
    (`html{font-size:2vw}body{font-size:300px}h1{font-size:calc(.1em + 1rem)}`, 40.0),
    (`html{font-size:calc(1vw - 9px)}h1{font-size:calc(1rem + 20px)}`, 20.0),
    (`html{font-size:1vh}body{font-size:10px}h1{font-size:2em}`, 20.0),
  ] {
    expect (css, size_at(heading(css), 500.0)) == (css, expected)
  }
}

test "a variable stands for its tokens, and its fallback for a variable with no value" {
  for (variables, value, expected) in [
    ("--a:1px + 2px", "calc(var(--a) * 10)", 21.0),
    ("--a:2em", "VAR( --a , 1vh )", 20.0),
    ("--a:1px", "var(--A, var(--b, 7px))", 7.0),
    ("--a:var(--b)", "var(--a, 7px)", 7.0),
    ("--a:initial", "var(--a, 7px)", 7.0),
    ("--a:;--b:1px,9px", "var(--a, 1vh) max(var(--b)) var(--c,)", 9.0),
  ] {
    found = heading(":root\{{variables}}body\{font-size:10px}h1\{font-size:{value}}")
    expect (value, size_at(found, 500.0)) == (value, expected)
  }
}

test "the deciders are the declarations that are used at some width" {
  lines = [
    `html { font-size: 10px; }`,
    `html { --a: 2rem; }`,
    `html { --unused: 1px; }`,
    `body { font-size: 20px; }`,
    `h1 { font-size: 9px; }`,
    `h1 { font-size: var(--a); }`,
    `@media (width > 600px) { :root { --a: 5px; } }`,
  ]

  found = heading(lines.join("\n"))
  expect found.deciders.map(declaration => declaration.line) == [1, 2, 6, 7]
  expect size_at(found, 600.0) == 20.0 and size_at(found, 600.001) == 5.0
}

test "an obstacle has its cause, its line and its name" {
  for (css, cause, line, name) in [
    ("html\{font-size:1vh}\nh1\{font-size:1rem}", Cause.unit, 1, "vh"),
    ("body\{font:1px a}\nh1\{font-size:1em}", :shorthand, 1, "font"),
    ("\nh1\{font-size:inherit}", :value, 2, "inherit"),
    ("h1\{font-size:var(a)}", :value, 1, ""),
    ("html\{--a:2}h1\{font-size:var(--a)px}", :value, 1, "px"),
    ("html\{--a:var(--b)}\nh1\{font-size:var(--a)}", :missing_variable, 1, "--b"),
    ("html\{--a:var(--a)}\nh1\{font-size:var(--a,1px)}", :circular_variable, 1, "--a"),
    (
      `html{--a:var(--c) var(--b);--b:var(--a,1px)}h1{font-size:var(--b)}`,
      :circular_variable,
      1,
      "--b",
    ),
    ("h1\{font-size:var(--a,1px)}\nbody\{--a:1px}", :outside_variable, 2, "--a"),
  ] {
    found = heading(css) catch Obstacle(obstacle) {
      expect obstacle == Obstacle { cause, line, name }
      continue
    }

    panic("{css} has {found.pieces.size} pieces")
  }
}

test "a heading that's sized at only some widths is told which it lacks" {
  (query, name) = each(
    ("(min-width:600px)", "below 600 px"),
    ("(max-width:600.5px)", "above 600.5 px"),
    ("(max-width:767px),(min-width:768px)", "between 767 and 768 px"),
    ("(width < 768px),(width > 768px)", "at 768 px"),
    ("(min-width:4000px)", "up to 3840 px"),
  )

  expect heading("@media {query}\{h1\{font-size:9px}}") fails Obstacle {
    cause: :gap,
    line: 1,
    name,
  }
}

test "a style that inherits has body's size where it has none, and others have no size at all" {
  source = sheet.parse(`body{font-size:9px}@media (min-width:600px){p{font-size:2em}}`)
  found = of(source, "p", inherits: true) else panic("it inherits")
  expect size_at(found, 599.5) == 9.0 and size_at(found, 600.0) == 18.0
  expect of(source, "h1", inherits: false) is none
}

test "variables that double, or that chain on and on, are given up on" {
  uses = each(1, 2)
  count = if uses == 1 { 5000 } else { 60 }
  chain = List.filled_by(count, i => "--v{i}:{"var(--v{i + 1},)".repeat(uses)};").join("")
  expect heading("html\{{chain}}h1\{font-size:var(--v0)}") fails Obstacle {
    cause: :too_intricate,
    ..,
  }
}

test "so is a huge selector, if it has to be looked for at each of many variables" {
  long = ".{"a".repeat(50_000)}"
  css = ":root,{long}b\{{"--a:1px;".repeat(20_000)}}{long}c\{font-size:var(--a)}"
  expect of(sheet.parse(css), "{long}c", inherits: false) fails Obstacle {
    cause: :too_intricate,
    ..,
  }
}
