import ./sweep { Piece }

fn pieces(css: Str) -> List<Piece> {
  bases = Bases { em: Line { pixels: 10.0, slope: 0.5 }, rem: initial_size }
  var across = Sweep(), found = List<Piece>()
  while not across.is_over() {
    line = read_sum(tokens.split(css), bases, 1, edit across)
    found.push(across.finish_piece(line))
  }

  found
}

fn lines(css: Str) -> List<(F64, F64, F64)> {
  pieces(css).map(piece => (piece.from, piece.line.pixels, piece.line.slope))
}

expect lines("1rem + 2 * 3px - 8px / 2 / 2") == [(1.0, 20.0, 0.0)]
expect lines("CALC((1 + 2)*(50VW - 2px))") == [(1.0, -6.0, 1.5)]
expect lines("2em - 50%") == [(1.0, 15.0, 0.75)]
expect lines("(100vi - 8px) / (6px - 2px) * 1px") == [(1.0, -2.0, 0.25)]
expect lines("max(1, 2, 0) * 1px") == [(1.0, 2.0, 0.0)]
expect lines("clamp(30px, 25vw, 20px)").all(((_, pixels, slope)) => (pixels, slope) == (30.0, 0.0))

test "a piece ends wherever another argument takes over" {
  expect lines("max(10px, min(25vw, 300px - 50vw))").map(((from, pixels, _)) => (from, pixels))
    == [(1.0, 10.0), (40.0, 0.0), (400.0, 300.0), (580.0, 10.0)]
}

expect pieces("calc(1px +\n 5vh)") fails Obstacle { cause: :unit, line: 2, name: "vh" }
expect pieces("round(1px, 2px)") fails Obstacle { cause: :value, line: 1, name: "round" }

expect pieces(
  each(
    "",
    "2",
    "1px + 2",
    "1px +2px",
    "1px+ 2px",
    "1px 2px",
    "1px * 2px",
    "1vw * 1vw / 1px",
    "1px * 1px / 1vw",
    "1px / 0",
    "1e308px * 10",
    "calc(1px",
    "calc(1px))",
    "calc(1px, 2px)",
    "min()",
    "min(1px, 2)",
    "clamp(1px, 2px)",
    "clamp(1px, 2px, 3px, 4px)",
    "-(1px)",
  )
) fails Obstacle { cause: :value, .. }

test "brackets nest as deep as in Chromium, and deeper ones are refused" {
  expect lines("calc(".repeat(99) + "1px" + ")".repeat(99)) == [(1.0, 1.0, 0.0)]
  expect pieces("(".repeat(100_000)) fails Obstacle { cause: :too_intricate, .. }
}

fn value(css: Str) -> Line {
  var across = Sweep()
  read_value(tokens.split(css), Bases { em: none, rem: none }, 1, edit across)
}

expect value("0") == Line {} and value("calc(1px - 2px)") == Line { pixels: -1.0 }

expect value(each("", "1", "-1px", "(1px)", "1px + 1px", "calc(1px) * 2")) fails Obstacle {
  cause: :value,
  ..,
}
