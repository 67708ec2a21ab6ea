// Short ways to write the curves that tests use.
import ./audit { Audit, Requirement, Style }
import ./curve { Curve, FontSize, Handle, Zoom }
import ./ranges { Range, Width }

pub fn at(width: Width, size: FontSize) -> Handle { Handle { width, size } }

pub fn jump(width: Width, from: FontSize, to: FontSize) -> Handle {
  Handle { width, size: to, jump_from: from }
}

pub fn through(handles: List<Handle>) -> Curve { Curve(handles) }

// Makes a curve of generated handles, which come in any order and may share a width.
pub fn curve_of(first: Handle, others: [Handle]) -> Curve {
  var handles: List<Handle> = [first]
  for other in others {
    if handles.size == curve.max_handles { break }
    if handles.all(handle => handle.width != other.width) { handles.push(other) }
  }

  through(handles.sorted_by(handle => handle.width))
}

// WCAG's 200%, from a phone to a large monitor.
pub fn usual_requirement(zooms: List<Zoom> = [200, 300, 500]) -> Requirement {
  Requirement { enlargement: 200, zooms, widths: Range { from: 320, to: 2560 } }
}

pub fn heading_and_body(
  heading: Curve,
  body: Curve,
  requirement: Requirement = usual_requirement(),
) -> Audit {
  Audit { curves: Map.of([(Style.h1, heading), (Style.body, body)], pair => pair), requirement }
}
