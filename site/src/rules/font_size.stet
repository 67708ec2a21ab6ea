// Reads a CSS font-size, such as clamp(1rem, 0.5rem + 2vw, 3rem), as a curve.
import json { Json }
import ./css/arithmetic { Bases }
import ./css/obstacles { Obstacle }
import ./css/sweep { Piece, Sweep }
import ./css/tokens
import ./curve { Curve }
import ./tracing

// How closely the handles follow the CSS. They have whole widths, and sizes of 4 to 240 px.
pub table Fit | label: Str {
  exact       | "exact"
  rounded     | "rounded"
  cut_off     | "cut off"
}

Fit is Json

pub data Imported { shape: Curve, fit: Fit }

pub fn has_rem(css: Str) -> Bool {
  tokens.split(css).any(token => token.kind is :dimension and token.text == "rem")
}

pub fn read(css: Str) -> Imported? {
  lowered = css.lower_ascii()
  declaration = lowered.trim().strip_suffix(";") else lowered.trim()
  value = tokens.split(declaration.strip_prefix("font-size:") else declaration)

  // A value alone has no parent, so there's no telling what 1em is.
  bases = Bases { em: none, rem: arithmetic.initial_size }
  var across = Sweep(), pieces = List<Piece>()
  while not across.is_over() {
    line = arithmetic.read_sum(value, bases, 1, edit across) catch Obstacle(_) { return none }
    pieces.push(across.finish_piece(line))
  }

  tracing.curve_of(pieces)
}
