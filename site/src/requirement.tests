import test_tabs { css, open_tab }
import ./helpers { enter, paste, toggle_zoom, verdicts }

with test_tabs

test "Heading 1's weakest enlargement, 145.8%, meets 145% and not 146%" {
  tab = open_tab("/")
  enter(tab, "Required enlargement", "145")
  expect verdicts(tab)[0] == "Passes"

  // It's over 140 / 1.46 px from 1439, and 500% gives 140.16 px from 1806.
  enter(tab, "Required enlargement", "146")
  expect verdicts(tab)[0] == "Zoom fails at 367 widths"
}

test "both ends of the range are checked, and nothing past them" {
  tab = open_tab("/")
  enter(tab, "Widest window", "1024")
  expect verdicts(tab)[0] == "Passes"
  enter(tab, "Widest window", "1025")
  enter(tab, "Narrowest window", "959")
  expect verdicts(tab)[..2] == ["Zoom fails at 1 width", "Below body at 1 width"]
}

test "a width that's backward, out of range or not a number is refused" {
  tab = open_tab("/")
  tab.type("Widest window", each("319", "3841", "wide", ""))
  tab.focus("Browser")
  expect tab.value("Widest window") == "2560" and tab.is_disabled("Undo")
}

test "a zoom that's turned off leaves the map and the check" {
  tab = open_tab("/")
  toggle_zoom(tab, 500)
  expect tab.texts(css(".lane .zoom"))[..2] == ["Any", "400%"]

  // 400% of 28 px is twice the size at 800.
  expect verdicts(tab)[0] == "Zoom fails at 1,760 widths"
  toggle_zoom(tab, 500)
  expect verdicts(tab)[0] == "Zoom fails at 1,536 widths"
}

test "a browser brings its own zooms, and with none allowed nothing passes" {
  tab = open_tab("/")
  tab.type("Browser", "Safari")
  expect tab.texts(css(".zooms button")).join(" ") == "115% 125% 150% 175% 200% 250% 300%"
  for zoom in [115, 125, 150, 175, 200, 250, 300] { toggle_zoom(tab, zoom) }
  expect verdicts(tab)[1..3] == ["Fails zoom and is below body", "Zoom fails at 2,241 widths"]
}

test "a tie is still exact where the products are too large for JavaScript's numbers" {
  // This is 156 px plus one in each 64. At 3328 that's 208 px, and 500% gives 832 px, or just 400%.
  tab = open_tab("/")
  paste(tab, "Heading 1", "clamp(157px, 156px + 1.5625vw, 216px)")
  enter(tab, "Widest window", "3840")
  enter(tab, "Required enlargement", "400")
  expect tab.texts(css(".failure > *"))
    == ["Zoom falls short", "3329–3840 px", "At 3840 px, the text reaches 388% at best."]
}
