// The table of handles.
import test_tabs { css, open_tab }
import ./helpers { choose, drawn_curve, enter, first_curve, panel_css }

with test_tabs

test "the table shows the chosen style's handles" {
  tab = open_tab("/")
  expect ["Width", "Jump", "Size"].map(part => tab.value("{part} of handle 2"))
    == ["768", "40.00", "54.00"]
  choose(tab, "Caption")
  expect ["Width", "Jump", "Size"].map(part => tab.value("{part} of handle 2"))
    == ["1440", "", "14.00"]
}

test "typed numbers reshape the curve, and a blank takes a jump away" {
  tab = open_tab("/")
  enter(tab, "Width of handle 1", "375")
  enter(tab, "Size of handle 1", "28.25")
  enter(tab, "Jump of handle 2", "")
  enter(tab, "Jump of handle 3", "100")
  expect drawn_curve(tab) == "M0 28.25 L375 28.25 L768 54 L1440 100 V96 H3840"
}

test "a number that a handle can't have is refused" {
  tab = open_tab("/")
  enter(tab, "Width of handle 2", "1440")
  expect tab.is_visible("A handle can't pass its neighbors. This one has 361–1439 px.")
  expect tab.value("Width of handle 2") == "768"
  enter(tab, "Size of handle 1", "0")
  enter(tab, "Jump of handle 2", "big")
  tab.focus("Browser")
  expect drawn_curve(tab) == first_curve and tab.is_disabled("Undo")
}

test "a size that's left half entered goes to its own style, and not the next one chosen" {
  tab = open_tab("/")
  tab.type("Size of handle 1", "30")
  choose(tab, "Body")
  expect tab.value("Size of handle 1") == "16.00"
  choose(tab, "Heading 1")
  expect tab.value("Size of handle 1") == "30.00"
}

test "a handle is added on the curve, only once, and the last one stays" {
  tab = open_tab("/")
  for _ in 0..2 { enter(tab, "New handle's width", "1024") }
  expect drawn_curve(tab) == "M0 28 L360 28 L768 40 V54 L1024 70 L1440 96 H3840"
  expect tab.is_visible("There's already a handle at 1024 px.")
  for _ in 0..3 { tab.click("Remove handle 1") }
  expect drawn_curve(tab) == "M0 96 L1440 96 H3840" and tab.is_disabled("Remove handle 1")
}

test "the CSS follows the chosen style's handles" {
  tab = open_tab("/")
  choose(tab, "Caption")
  enter(tab, "Size of handle 2", "15")
  expect panel_css(tab)
    == `figcaption { font-size: clamp(0.75rem, 0.6875rem + 5vw / 18, 0.9375rem); }`
}

test "a curve stops at 16 handles" {
  tab = open_tab("/")
  for width in 1..=14 { enter(tab, "New handle's width", "{width}") }
  expect tab.count(css(".grip:not(.before-jump)")) == 16
  expect tab.is_visible("A curve can have up to 16 handles.")
}
