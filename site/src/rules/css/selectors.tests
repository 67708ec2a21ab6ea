test "spacing and a tag's case make no difference" {
  for (typed, meant) in [
    (" H1 ", "h1"),
    ("MAIN\n  .Title>H2+p", "main .Title > h2 + p"),
    (":ROOT", ":root"),
    ("h1/* a */.b /* c */ #D::Before", "h1.b #D::before"),
    (`a[ data-Size ^= "x  y" i ]`, `a[data-Size^="x  y" i]`),
    ("[a *= b]", "[a*=b]"),
    (":IS( H1 , .A > B * ):nth-child( 2n + 1 )", ":is(h1,.A>b *):nth-child(2n+1)"),
    ("::part(Label)", "::part(Label)"),
    (`.md\3a text-lg`, `.md\:text-lg`),
    (`.\32 xl`, `.\000032xl`),
  ] {
    expect read(typed) == meant and read(meant) == meant
  }
}

expect read(
  each(
    "",
    "h1, h2",
    "> h1",
    "h1 >",
    "a > > b",
    "& a",
    ".",
    ".1",
    "h1 \{",
    "a[b",
    ":not(a",
    "a;",
    "a/**/b",
  )
) is none

test "a nested selector has its parent's place in it" {
  for (nested, meant) in [
    ("h1", "& h1"), (">h1", "& > h1"), (".a &", ".a &"), ("&:hover", "&:hover"),
  ] {
    expect spelled(nested, tokens.split(nested), is_nested: true) == meant
  }
}

const scraps = [
  "a", "B", ".", "#", ":", ":is(", ")", "[", "]", " ", ">", "\\", "3", "-", "'", "é", "*", "=",
]

test "a selector's spelling is spelled the same again" (picks: List<u8>) {
  if read(picks.map(pick => scraps[Int(pick) % scraps.size]).join("")) is some(once) {
    expect read(once) == once
  }
}
