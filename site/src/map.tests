import test_tabs { BrowserTab, css, open_tab }
import ./helpers { chart_point, enter, point_at, toggle_zoom }

with test_tabs

fn patch(tab: BrowserTab, zoom: Int, level: Str) -> Text? {
  tab.attribute(css("[data-zoom='{zoom}'] .level-{level}"), "d")
}

test "the map gives each zoom's real enlargement in a 1440 px window" {
  // From 500% down, the page is 288, 360, 480, 576, 720, 822.9, 960, 1152 and 1309.1 px wide.
  tab = open_tab("/")
  expect tab.texts(css(".lane .zoom")).join(" ")
    == "Any 500% 400% 300% 250% 200% 175% 150% 125% 110%"
  expect tab.texts(css(".reading")).join(" ") == "fails 145% 116% 98% 89% 80% 104% 103% 101% 100%"
  expect tab.is_visible("At 500%, 1440 px acts as 288 px")
  expect tab.texts(css(".working :is(h3, b)"))
    == ["How 500% zoom gives 145%", "96 px", "28 px", "140 px"]
}

test "the map's colors change at the widths that its legend says" {
  // 500% gives 140 px up to 1800. That's 200% of the size at 1024, and 150% of that at 1397.3.
  // 150% of 96 px takes 28.8 px, which is the size at a fifth of 1936.
  tab = open_tab("/")
  expect tab.texts(css(".legend li"))[..5]
    == ["Shrinks", "100–149%", "150–199%", "200–299%", "300% or more"]
  expect patch(tab, 500, "ample") == "M320 0 H768 V1 H320 Z"
  expect patch(tab, 500, "enough") == "M768 0 H1025 V1 H768 Z"
  expect patch(tab, 500, "near") == "M1025 0 H1398 V1 H1025 Z M1936 0 H2561 V1 H1936 Z"
  expect patch(tab, 500, "far") == "M1398 0 H1936 V1 H1398 Z"
  expect patch(tab, 110, "shrinks") == "M768 0 H845 V1 H768 Z"
  expect tab.attribute(css("path.all-fail"), "d") == "M1025 0 H2561 V1 H1025 Z"
}

test "pressing the map picks a window and a zoom, and the chart goes back to the best zoom" {
  tab = open_tab("/")
  tab.resize(1440, 1000)
  tab.point_at(css("[data-zoom='200']"), 1.0, 5.0)
  tab.pointer_down()
  expect tab.is_visible("At 200%, 320 px acts as 160 px")
  tab.point_at(css("[data-zoom='200']"), chart_point(tab, 2580.0, 0.0).0, 5.0)
  tab.pointer_up()
  point_at(tab, 100.0, 100.0)
  expect tab.is_visible("At 200%, 2560 px acts as 1280 px")
  tab.pointer_down()
  expect tab.is_visible("At 500%, 320 px acts as 64 px")
}

test "the reader's view has every style's size before and after the zoom" {
  tab = open_tab("/")
  enter(tab, "Window width", "960")
  tab.type("Zoom", "400%")
  expect tab.texts(css(".growth > span"))
    == ["Heading 1 66 → 112 px", "Heading 2 20 → 60 px", "Body 20 → 64 px", "Caption 13.11 → 48 px"]
  expect tab.texts(css(".growth strong")) == ["only 169%", "300%", "320%", "366%"]

  // The sample page's sizes are shares of its window.
  tab.type("Slide the window's width", "1600")
  expect tab.attribute(css("figure:first-child .style-h1"), "style") == "font-size: 6cqw;"
  expect tab.attribute(css("figure + figure .style-body"), "style") == "font-size: 4cqw;"
}

test "the reader's view keeps to the checked widths and the allowed zooms" {
  tab = open_tab("/")
  tab.type("Zoom", "200%")
  toggle_zoom(tab, 200)
  enter(tab, "Widest window", "1000")
  expect tab.value("Window width") == "1000" and tab.is_visible("Zoomed to 500%")
}
