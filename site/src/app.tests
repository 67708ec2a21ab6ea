import test_tabs { css, open_tab }

with test_tabs

// Heading 1 is 70 px at 1024, and 500% of its smallest size is just twice that. At its largest it
// needs 500% of 38.4 px, which would take a window of 3568. Heading 2 gains a pixel in each 120, so
// it reaches the body's 16 px at 480, and its 20 px at 960.
test "the first screen has a verdict for each style" {
  tab = open_tab("/")
  expect tab.texts(css(".verdict"))
    == ["Zoom fails at 1,536 widths", "Below body at 352 widths", "Passes", "Passes"]
}

test "the chart draws the chosen style's curve, and a band over each of its failures" {
  tab = open_tab("/")
  expect tab.attribute(css("path.chosen"), "d") == "M0 28 L360 28 L768 40 V54 L1440 96 H3840"
  expect tab.attribute(css(".chart > svg"), "viewBox") == "0 0 2560 120"
  expect tab.count(css(".band.fails")) == 1 and tab.count(css(".band.too-small")) == 0

  tab.click(css(".name", text: "Heading 2"))
  expect tab.attribute(css("path.chosen"), "d") == "M0 15 L360 15 L1080 21 L1440 36 H3840"
  expect tab.attribute(css(".chart > svg"), "viewBox") == "0 0 2560 48"
  expect tab.count(css(".band.fails")) == 0 and tab.count(css(".band.too-small")) == 2
}
