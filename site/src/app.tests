import test_tabs { css, open_tab, role, wait }
import ./helpers { accept_sheet, choose, drawn_curve, enter, failing_ranges, styles, verdicts }

with test_tabs

// Heading 1 is 70 px at 1024, and 500% of its smallest size is just twice that. At its largest it
// needs 500% of 38.4 px, which would take a window of 3568. Heading 2 gains a pixel in each 120, so
// it reaches the body's 16 px at 480, and its 20 px at 960.
test "the first screen has a verdict for each style" {
  tab = open_tab("/")
  expect verdicts(tab)
    == ["Zoom fails at 1,536 widths", "Below body at 352 widths", "Passes", "Passes"]
}

test "the chart draws the chosen style's curve, and a band over each of its failures" {
  tab = open_tab("/")
  expect drawn_curve(tab) == "M0 28 L360 28 L768 40 V54 L1440 96 H3840"
  expect tab.attribute(css(".chart > svg"), "viewBox") == "0 0 2560 120"
  expect tab.count(css(".band.fails")) == 1 and tab.count(css(".band.too-small")) == 0

  choose(tab, "Heading 2")
  expect drawn_curve(tab) == "M0 15 L360 15 L1080 21 L1440 36 H3840"
  expect tab.attribute(css(".chart > svg"), "viewBox") == "0 0 2560 48"
  expect tab.count(css(".band.fails")) == 0 and tab.count(css(".band.too-small")) == 2
}

test "the README's first audit goes as it says" {
  set_time_limit(120s)
  tab = open_tab("/")
  accept_sheet(
    tab,
    `body { font-size: 1rem; }` + "\n" + `h1 { font-size: clamp(1.5rem, 6vw, 6rem); }`,
  )
  expect drawn_curve(tab) == "M0 24 L400 24 L1600 96 H3840"
  expect failing_ranges(tab) == ["1001–2560 px"] and verdicts(tab)[1] == "Passes"

  tab.click(css(".failure"))
  expect tab.is_visible("At 500%, 1600 px acts as 320 px")
  expect tab.texts(css(".working :is(h3, b)"))
    == ["How 500% zoom gives 125%", "96 px", "24 px", "120 px"]

  wait(1s)
  expect tab.count(css(".offer")) == 3
  tab.click("Apply: Meet in the middle")
  expect drawn_curve(tab) == "M0 32 L400 32 L1600 80 H3840" and tab.is_visible("Heading 1 passes")
  tab.click("Copy code")
  expect tab.copied() == `h1 { font-size: clamp(2rem, 1rem + 4vw, 5rem); }`
}

// A style's declarations can come in any order.
fn declarations(style: Str) -> List<Text> {
  style.split(';').list().map(part => Text(part.trim())).sorted()
}

test "bands, grips, the probe and the bars are placed by their numbers" {
  tab = open_tab("/")
  enter(tab, "Widest window", "2000")
  enter(tab, "Size of handle 1", "30")
  for (selector, style) in [
    (".band.fails", "left: 55.25%; width: 44.75%;"),
    (".grip:last-of-type", "left: 72%; bottom: 80%;"),
    (".narrowing", "left: 14.4%; width: 57.6%;"),
    (".spot:first-of-type", "left: 0%; bottom: 25%;"),
    (".spot:last-of-type", "left: 100%; bottom: 80%;"),
    (".overall .probe", "left: 72%;"),
    (".growth:first-child .bar div", "width: 39%;"),
  ] {
    expect declarations(tab.attribute(css(selector), "style") else "") == declarations(style)
  }

  expect tab.attribute(css("path.style-body"), "d") == "M0 16 L360 16 L768 16 V20 H3840"
}

test "each failing range is listed with its worst width, which a click goes to" {
  tab = open_tab("/")
  expect tab.is_visible("Heading 1 fails")
  expect tab.texts(css(".failure > *"))
    == ["Zoom falls short", "1025–2560 px", "At 1440 px, the text reaches 145% at best."]

  choose(tab, "Heading 2")
  expect failing_ranges(tab) == ["320–479 px", "768–959 px"]
  tab.click(css(".failure .detail", text: "At 768 px, it's 1.6 px smaller than body text."))
  expect tab.is_visible("At 500%, 768 px acts as 153.6 px")

  choose(tab, "Body")
  expect tab.is_visible("Body passes") and tab.count(css(".failure")) == 0
  expect tab.texts(css(".closest > *"))
    == ["Closest call", "768 px", "There the text reaches 400%, by 500% zoom."]
}

test "a style is added in its place, and removing the chosen one shows body text" {
  tab = open_tab("/")
  tab.click("Styles")
  tab.click(role(:menuitemcheckbox, "Heading 3"))
  tab.click(role(:menuitemcheckbox, "Heading 1"))
  expect styles(tab) == ["Heading 2", "Heading 3", "Body", "Caption"]
  expect drawn_curve(tab) == "M0 24 L320 24 H3840"
  tab.click(role(:menuitemcheckbox, "Heading 3"))
  expect tab.is_visible("Body passes")
}

test "the page fits a phone, with each handle's Remove button in view" {
  tab = open_tab("/")
  tab.resize(360, 800)
  expect not tab.overflows_horizontally(css("html"))
  button = tab.bounding_box("Remove handle 1")
  expect button.x + button.width <= 360.0
}

test "random use doesn't break the page" {
  set_time_limit(120s)
  open_tab("/").run_random_steps(60)
}
