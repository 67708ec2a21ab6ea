// Short ways to write the curves that tests use.
import random
import ./audit { Audit, Requirement, Style }
import ./browsers { Browser }
import ./curve { Curve, FontSize, Handle, Pixels, Zoom }
import ./ranges { Range, Width }

pub fn at(width: Width, size: FontSize) -> Handle { Handle { width, size } }

pub fn jump(width: Width, from: FontSize, to: FontSize) -> Handle {
  Handle { width, size: to, jump_from: from }
}

pub fn through(handles: List<Handle>) -> Curve { Curve(handles) }

// Makes a curve of generated handles, which come in any order and may share a width.
pub fn curve_of(first: Handle, others: [Handle]) -> Curve {
  var handles: List<Handle> = [first]
  for other in others {
    if handles.size == curve.max_handles { break }
    if handles.all(handle => handle.width != other.width) { handles.push(other) }
  }

  through(handles.sorted_by(handle => handle.width))
}

// WCAG's 200%, from a phone to a large monitor.
pub fn usual_requirement(zooms: List<Zoom> = [200, 300, 500]) -> Requirement {
  Requirement { enlargement: 200, zooms, widths: Range { from: 320, to: 2560 } }
}

pub fn heading_and_body(
  heading: Curve,
  body: Curve,
  requirement: Requirement = usual_requirement(),
) -> Audit {
  Audit { curves: Map.of([(Style.h1, heading), (Style.body, body)], pair => pair), requirement }
}

// Generated values lean toward their limits. These two spread theirs as a real site's would be.
pub fn random_curve(seed: u64, least: FontSize = 12) -> Curve {
  var rng = random.new(seed), handles = List<Handle>()
  spread = [300, 3000, 22_800][rng.below(3)]
  for _ in 0..=rng.below(5) {
    size = Pixels.units(least.units + rng.below(spread))
    jump_from: FontSize? = if rng.below(3) == 0 {
      Pixels.units(least.units + rng.below(spread))
    } else {
      none
    }

    handles.push(Handle { width: 1 + rng.below(1600), size, jump_from })
  }

  curve_of(handles[0], handles[1..])
}

// Two handles, with different sizes and no jump. Every other one has a designer's round numbers.
pub fn random_ramp(seed: u64) -> Curve {
  var rng = random.new(seed)
  (width_step, size_step) = [(1, 1), (80, 50)][rng.below(2)]
  var widths = List.filled_by(3840 / width_step, i => (i + 1) * width_step)
  var sizes = List.filled_by(23_600 / size_step + 1, i => Pixels.units(400 + i * size_step))
  handles = [0, 1].map(
    _ => at(widths.swap_remove(rng.below(widths.size)), sizes.swap_remove(rng.below(sizes.size)))
  )
  curve_of(handles[0], handles[1..])
}

pub fn random_audit(seed: u64, least: FontSize = 12) -> Audit {
  var rng = random.new(seed), curves = Map<Style, Curve>()
  for style in Style.all {
    if style == :body or rng.below(3) > 0 {
      curves[style] = random_curve(u64(rng.below(1_000_000)), least: least)
    }
  }

  from = 1 + rng.below(1200)
  requirement = Requirement {
    enlargement: 110 + rng.below(200),
    zooms: Browser.firefox.zooms().filter(_ => rng.below(3) == 0),
    widths: Range { from, to: from + rng.below(600) },
  }

  Audit { curves, requirement }
}
