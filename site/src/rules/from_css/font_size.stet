// Traces a curve from one font-size, such as clamp(1rem, 0.5rem + 2vw, 3rem).
import ../audit { Unit }
import ../css/arithmetic { Bases }
import ../css/obstacles { Obstacle }
import ../css/sweep { Piece, Sweep }
import ../css/tokens
import ./tracing { Traced }

pub type Refusal = unreadable | rem

// `unit` is the audit's. That doesn't keep the size of the site's root, so a rem can only be read
// where it's known to be 16 px.
pub fn read(css: Str, unit: Unit) -> Traced {
  if unit is :px and has_rem(css) { fail Refusal.rem }
  curve_of(css) else fail Refusal.unreadable
}

fn has_rem(css: Str) -> Bool {
  tokens.split(css).any(token => token.kind is :dimension and token.text == "rem")
}

fn curve_of(css: Str) -> Traced? {
  lowered = css.lower_ascii()
  declaration = lowered.trim().strip_suffix(";") else lowered.trim()
  value = tokens.split(declaration.strip_prefix("font-size:") else declaration)

  // A value alone has no parent, so there's no telling what 1em is.
  bases = Bases { em: none, rem: arithmetic.initial_size }
  var across = Sweep(), pieces = List<Piece>()
  while not across.is_over() {
    line = arithmetic.read_sum(value, bases, 1, edit across) catch Obstacle(_) { return none }
    pieces.push(across.finish_piece(line))
  }

  tracing.curve_of(pieces)
}
