fn spelled(css: Str) -> List<Text> { split(css).map(token => Text(css[token.start..token.end])) }

fn kinds(css: Str) -> List<Kind> { split(css).map(token => token.kind) }

expect spelled("a/* } */b:-.5e1PX+2 - -c") == ["a", "b", ":", "-.5e1PX", "+2", " ", "-", " ", "-c"]
expect spelled(`"a\"/*" '}' /* open`) == [`"a\"/*"`, " ", "'}'", " "]
expect spelled(`URL(a/*'{\)) url( "b)")`) == [`URL(a/*'{\))`, " ", "url(", " ", `"b)"`, ")"]

expect kinds("@a #b c( 1 1% ;").filter(kind => kind is not :space)
  == [:at_word, :hash, :function, :number, :dimension, :symbol]

test "a line break ends a string, unless it's escaped" {
  expect kinds("'a\nb") == [:other, :space, :word]
  expect kinds("'a\\\r\nb'") == [:string] and kinds("'\\41\nb'") == [:string]
}

test "a number has its value and its unit, even where that starts with e" {
  expect split("+1.5E1Rem 2em 3e-1").map(token => (token.number, token.text))
    == [(15.0, "rem"), (0.0, ""), (2.0, "em"), (0.0, ""), (0.3, "")]
}

expect split(`font-siz\65 \:é`).map(token => token.text) == ["font-size:é"]

expect split("a\nb\r\nc\r/*\n*/d").filter(token => token.kind is :word).map(token => token.line)
  == [1, 2, 3, 5]

test "a bracket is closed only by its own kind, or by the end" {
  expect split("(}[)])\{a").map(token => token.inner) == [4, none, 1, none, none, none, 1, none]
  expect between_commas(split(" a , f(b,c),")).map(part => part.size) == [1, 5, 0]
}

const scraps = ["\\", "'", "\"", "/*", "*/", "url(", "(", ")", "é", "\n", "-", "1", "e", ".", "#"]

test "any text splits into tokens that are in order" (picks: List<u8>, ending: Text) {
  css = picks.map(pick => scraps[Int(pick) % scraps.size]).join("") + ending
  found = split(css)
  for i, token in found {
    expect token.start < token.end <= (found.get(i + 1)?.start else css.size)
    expect inside(found, i).size < after(found, i) - i
  }
}
