// Type scales to start from.
import ./audit { Audit, Requirement, Style }
import ./browsers { Browser }
import ./curve { Curve, FontSize, Handle }
import ./ranges { Range, Width }

pub table Example | label: Str {
  magazine        | "A magazine with big headlines"
  poster          | "A headline sized only in vw"
  stepped         | "Breakpoints, with zoom up to 200%"
  careful         | "A careful scale that passes"
}

pub fn Example.audit(self) -> Audit {
  highest_zoom = if self is :stepped { 200 } else { 500 }
  Audit {
    curves: Map.of(handles_of(self), ((style, handles)) => (style, Curve(handles))),
    requirement: Requirement {
      enlargement: 200,
      zooms: Browser.chrome.zooms().filter(zoom => zoom <= highest_zoom),
      widths: Range { from: 320, to: 2560 },
    },
  }
}

fn handles_of(example: Example) -> List<(Style, List<Handle>)> {
  match example {
    :magazine => [
      (:h1, [at(360, 28), jump(768, 40, 54), at(1440, 96)]),
      (:h2, [at(360, 15), at(1080, 21), at(1440, 36)]),
      (:body, [at(360, 16), jump(768, 16, 20)]),
      (:caption, [at(360, 12), at(1440, 14)]),
    ]
    :poster => [
      (:h1, [at(80, 4), at(2560, 128)]),
      (:body, [at(320, 18)]),
      (:caption, [at(320, 10), at(2560, 28)]),
    ]
    :stepped => [
      (:h1, [jump(640, 30, 40), jump(1024, 40, 56)]),
      (:h2, [jump(640, 22, 28)]),
      (:body, [at(640, 16)]),
      (:caption, [jump(1024, 12, 14)]),
    ]
    :careful => [
      (:h1, [at(320, 32), at(1280, 64)]),
      (:h2, [at(320, 24), at(1280, 40)]),
      (:body, [at(320, 16), at(1280, 20)]),
      (:caption, [at(320, 13), at(1280, 14)]),
    ]
  }
}

fn at(width: Width, size: FontSize) -> Handle { Handle { width, size } }

fn jump(width: Width, from: FontSize, to: FontSize) -> Handle {
  Handle { width, size: to, jump_from: from }
}
