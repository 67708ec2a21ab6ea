import test_tabs { css, open_tab, wait }
import ./helpers { choose, drawn_curve, enter, first_curve, verdicts }

with test_tabs

test "each suggestion is drawn as it will be, passes once applied, and can be undone" {
  tab = open_tab("/")
  wait(1s)
  apply = "Apply: {each("Raise sizes", "Lower sizes", "Meet in the middle")}"
  tab.focus(apply)
  suggested = tab.attribute(css("path.suggested"), "d")
  tab.click(apply)
  expect drawn_curve(tab) == suggested and tab.is_visible("Heading 1 passes")
  expect tab.count(css(".offer, path.suggested")) == 0
  tab.click("Undo")
  expect drawn_curve(tab) == first_curve
}

test "a suggestion lists just the handles that it moves" {
  // With 500% to reach 200%, the largest size can be 2.5 times the smallest.
  tab = open_tab("/")
  wait(1s)
  tab.hover("Apply: Lower sizes")
  expect tab.texts(css(".previewed li")) == ["At 1440: 96 → 70 px"]
  tab.hover("Apply: Raise sizes")
  expect tab.texts(css(".previewed li")) == ["At 360: 28 → 38.5 px"]
}

test "a heading that's below body size is corrected too" {
  tab = open_tab("/")
  choose(tab, "Heading 2")
  wait(1s)
  tab.click("Apply: Raise sizes")
  expect verdicts(tab)[1] == "Passes"
}

test "suggestions are withdrawn as soon as the requirement changes" {
  tab = open_tab("/")
  wait(1s)
  expect tab.count(css(".offer")) == 3
  enter(tab, "Required enlargement", "250")
  expect tab.count(css(".offer")) == 0
  wait(1s)
  expect tab.texts(css(".offer li")).has("At 1440: 96 → 56 px")
}

test "the page says why when no allowed zoom could be enough" {
  tab = open_tab("/")
  tab.type("Browser", "Safari")
  enter(tab, "Required enlargement", "301")
  wait(1s)
  expect tab.count(css(".offer")) == 0
  expect tab.screen().contains("even text of a fixed size needs a zoom of 301%")
}
