import test_tabs { css, open_tab, wait }
import ./helpers {
  accept_sheet, choose, download_report, drawn_curve, enter, first_curve, toasts, verdicts,
}

with test_tabs

test "each suggestion is drawn as it will be, passes once applied, and can be undone" {
  tab = open_tab("/")
  wait(1s)
  apply = "Apply: {each("Raise sizes", "Lower sizes", "Meet in the middle")}"
  tab.focus(apply)
  suggested = tab.attribute(css("path.suggested"), "d")
  tab.click(apply)
  expect drawn_curve(tab) == suggested and tab.is_visible("Heading 1 passes")
  expect tab.count(css(".offer, path.suggested")) == 0
  tab.click("Undo")
  expect drawn_curve(tab) == first_curve
}

test "a suggestion lists just the handles that it moves" {
  // With 500% to reach 200%, the largest size can be 2.5 times the smallest.
  tab = open_tab("/")
  wait(1s)
  tab.hover("Apply: Lower sizes")
  expect tab.texts(css(".previewed li")) == ["At 1440: 96 → 70 px"]
  tab.hover("Apply: Raise sizes")
  expect tab.texts(css(".previewed li")) == ["At 360: 28 → 38.5 px"]
}

test "a heading that's below body size is corrected too" {
  tab = open_tab("/")
  choose(tab, "Heading 2")
  wait(1s)
  tab.click("Apply: Raise sizes")
  expect verdicts(tab)[1] == "Passes"
}

test "suggestions are withdrawn as soon as the requirement changes" {
  tab = open_tab("/")
  wait(1s)
  expect tab.count(css(".offer")) == 3
  enter(tab, "Required enlargement", "250")
  expect tab.count(css(".offer")) == 0
  wait(1s)
  expect tab.texts(css(".offer li")).has("At 1440: 96 → 56 px")
}

test "the page says why when no allowed zoom could be enough" {
  tab = open_tab("/")
  tab.type("Browser", "Safari")
  enter(tab, "Required enlargement", "301")
  wait(1s)
  expect tab.count(css(".offer")) == 0
  expect tab.screen().contains("even text of a fixed size needs a zoom of 301%")
}

test "the summary has every style's failures, and one step corrects them all" {
  tab = open_tab("/")
  expect tab.texts(css("#failures td:not(:empty)")).chunks(5).list().map(row => row.join(" | "))
    == [
      "Heading 1 | Zoom falls short | 1025–2560 px | 1,536 | At 1440 px, the text reaches 145% at best.",
      "Heading 2 | Below body size | 320–479 px | 160 | At 320 px, it's 1 px smaller than body text.",
      "Heading 2 | Below body size | 768–959 px | 192 | At 768 px, it's 1.6 px smaller than body text.",
    ]

  tab.click("Correct all")
  expect verdicts(tab) == ["Passes", "Passes", "Passes", "Passes"]
  expect tab.is_visible("There are none. Every style passes at every checked width.")
  tab.click("Undo")
  expect drawn_curve(tab) == first_curve and tab.is_disabled("Undo")
}

test "Correct all doesn't report a success that it didn't have" {
  tab = open_tab("/")
  tab.type("Browser", "Safari")
  enter(tab, "Required enlargement", "301")
  tab.click("Correct all")
  expect tab.is_visible("No allowed zoom is as high as the required enlargement.")
  expect drawn_curve(tab) == first_curve
}

test "Correct all's one message has what's approximate, what's not checked and then its cautions" {
  set_time_limit(120s)
  tab = open_tab("/")
  accept_sheet(
    tab,
    `body { font-size: 1.5vw } h1 { font-size: 4vw } h2 { font-size: 2vh } figcaption { font-size: 14.004px }`,
  )
  tab.click("Correct all")
  expect toasts(tab) == [
    "Every checked style passes now. Caption's verdict is approximate. Heading 2 is not checked. Body shrinks to under 12 px at 320–2553 px. Undo puts the handles back.",
  ]
}

test "the report has the requirement, each verdict and range, and the corrected CSS" {
  tab = open_tab("/")
  text = download_report(tab)
  lines = text.lines()
  expect lines[2] == "Text must reach 200% in every window of 320–2560 px."
  expect lines.filter(line => line.starts_with("## ") or line.starts_with("- ")) == [
    "## Heading 1 fails",
    "- Zoom falls short: 1025–2560 px. At 1440 px, the text reaches 145% at best.",
    "## Heading 2 fails",
    "- Below body size: 320–479 px. At 320 px, it's 1 px smaller than body text.",
    "- Below body size: 768–959 px. At 768 px, it's 1.6 px smaller than body text.",
    "## Body passes",
    "## Caption passes",
  ]

  // Heading 1 is corrected to run from 34 px to 85 px.
  expect lines.has(`h1 { font-size: 2.125rem; }`) and lines.has(`  h1 { font-size: 5.3125rem; }`)
}
