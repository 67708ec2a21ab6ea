fn spelled_winner(source: Sheet, listed: [Candidate], edit across: Sweep) -> Text {
  found = winner(source, listed, edit across) catch Obstacle(obstacle) {
    return obstacle.cause.name
  }

  found.map(declaration => Text(source.written(declaration).cut(':').1 else "")) else "none"
}

fn at_width(css: Str, wanted: Str, width: F64 = 500.0) -> Text {
  source = sheet.parse(css)
  var across = Sweep(from: width)
  listed = match wanted {
    "root" => for_root(source, edit across)
    "--a" => for_variable(source, wanted, "h1", edit across)
    else => for_element(source, wanted, edit across)
  }

  spelled_winner(source, listed, edit across)
}

test "!important comes first, then :root over html, then the later declaration" {
  expect at_width(`h1{font-size:1}H1,h2{font-size:2}.a h1,h1:hover{font-size:3}`, "h1") == "2"
  expect at_width(`h1{font-size:1!important;font-size:2}h1{font-size:3}`, "h1") == "1"
  expect at_width(`:root{font-size:1}html{font-size:2}`, "root") == "1"
  expect at_width(`html{font-size:1!important}:root{font-size:2}`, "root") == "1"
  expect at_width(`html,:root{--a:1}html{--a:2;--A:3}`, "--a") == "1"
}

test "a declaration applies where all the queries around it hold" {
  css = `@media (min-width:400px){@media (max-width:500px),(min-width:900px){h1{font-size:1}}}`
  expect [399.9, 400.0, 500.0, 500.1, 900.0].map(width => at_width(css, "h1", width: width))
    == ["none", "1", "1", "none", "1"]
}

test "what isn't read does harm just where it could win" {
  for (css, expected) in [
    (`h1{font:1}h1{font-size:2}`, "2"),
    (`h1{font-size:2}h1{font:1}`, "shorthand"),
    (`h1{font-size:2}@media (hover){h1{font-size:1}}`, "query"),
    (`h1{font-size:2}@media (hover) and (min-width:501px){h1{font-size:1}}`, "2"),
    (`h1{font-size:2}@media (hover){@media (min-width:501px){h1{font-size:1}}}`, "2"),
    (`@supports (a:b){h1{font-size:1}}h1{font-size:2}`, "2"),
    (`h1{font-size:2}@supports (a:b){h1{font-size:1}}`, "at_rule"),
    (`h1{font-size:2}@layer a{h1{font-size:1}}`, "2"),
    (`@layer a{h1{font-size:1!important}}h1{font-size:2!important}`, "at_rule"),
    (`@scope (.a){h1{font-size:1}}h1{font-size:2}`, "at_rule"),
    (`@keyframes a{to{font-size:1}}h1{animation:a 1s;font-size:2}`, "animation"),
    (`h1{font-size:2;@media screen{font-size:1}}`, "nesting"),
    (`h1{font-size:2;&{font-size:1}}`, "nesting"),
    (`h1{&{font-size:1}font-size:2}`, "2"),
    (`h1,#a{&{font-size:1}}h1{font-size:2}`, "nesting"),
    (`body{>h1{font-size:1}}h1{font-size:2}`, "nesting"),
    (`h1{font-size:2;&:hover,b{font-size:1}}.a{h1{font-size:1}}`, "2"),
  ] {
    expect (css, at_width(css, "h1")) == (css, expected)
  }

  expect at_width(`.a h1{font-size:2}.b,.a{h1{font-size:1}}`, ".a h1") == "nesting"
}

test "a variable that's set outside the root is in doubt, however strong the root's is" {
  outside = each(
    `.a{--a:2}`,
    `:root,BODY{--a:2}`,
    `H1,.a,html{--a:2}`,
    `:root.a,:host{--a:2}`,
    `:root{.a &{--a:2}}`,
    `.a{:root,.b{--a:2}}`,
    `@keyframes a{to{--a:2}}`,
  )
  expect at_width(outside + `:root{--a:1!important}`, "--a") == "outside_variable"
  expect at_width("@media print\{{outside}}" + `:root{--a:1}`, "--a") == "1"
}

test "a list with the root in it ranks as if its other selectors weren't there" {
  for (css, expected) in [
    (`:root,.a{--a:1}`, "1"),
    (`h2,HTML,body.a,.a h1{--a:1}`, "1"),
    (`:root,#a{--a:1}:root{--a:2}`, "2"),
    (`:root{--a:1}:host,:root{--a:2}`, "2"),
    (`:root,.a{--a:1}html{--a:2}`, "1"),
    (`:root{--a:1}html,#a{--a:2}`, "1"),
    (`html,#a{--a:1}html{--a:2}`, "2"),
    (`html,.a{--a:1!important}:root{--a:2}`, "1"),
    (`:root{--a:1}@media (min-width:501px){:root,.a{--a:2}}`, "1"),
    (`@layer a{:root,:host{--a:1}}`, "at_rule"),
    (`@layer a{:root,:host{--a:1}}html{--a:2}`, "2"),
    (`:root,..a{--a:1}`, "selector_list"),
  ] {
    expect (css, at_width(css, "--a")) == (css, expected)
  }
}

expect at_width(`@property --a{inherits:false}:root{--a:1}`, "--a") == "at_rule"

test "of an @property and a variable that's set outside the root, it's the variable that's named" {
  css = each(`@property --a{inherits:false}.a{--a:1}`, `.a{--a:1}@property --a{inherits:false}`)
  expect at_width(css, "--a") == "outside_variable"
}
