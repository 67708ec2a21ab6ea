// Short ways to write the curves that tests use.
import ./curve { Curve, FontSize, Handle }
import ./ranges { Width }

pub fn at(width: Width, size: FontSize) -> Handle { Handle { width, size } }

pub fn jump(width: Width, from: FontSize, to: FontSize) -> Handle {
  Handle { width, size: to, jump_from: from }
}

pub fn through(handles: List<Handle>) -> Curve { Curve { handles } }

// Makes a curve of generated handles, which come in any order and may share a width.
pub fn curve_of(first: Handle, others: [Handle]) -> Curve {
  var handles: List<Handle> = [first]
  for other in others {
    if handles.all(handle => handle.width != other.width) { handles.push(other) }
  }

  through(handles.sorted_by(handle => handle.width))
}
