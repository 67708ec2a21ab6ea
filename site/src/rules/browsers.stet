// The steps above 100% that each desktop browser's zoom has.
import json { Json }
import ./curve { Zoom }

pub table Browser | label: Str {
  chrome          | "Chrome or Edge"
  firefox         | "Firefox"
  safari          | "Safari"
}

Browser is Json

pub fn Browser.zooms(self) -> List<Zoom> {
  match self {
    :chrome => [110, 125, 150, 175, 200, 250, 300, 400, 500]
    :firefox => [110, 120, 133, 150, 170, 200, 240, 300, 400, 500]
    :safari => [115, 125, 150, 175, 200, 250, 300]
  }
}
