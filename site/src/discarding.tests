import test_tabs { css, open_tab, role }
import ./helpers { drawn_curve, enter }

with test_tabs

test "the question before a link warns that a change in another tab ends Undo, as it does" {
  first = open_tab("/")
  first.click("Copy link")
  link = first.copied() else panic("nothing was copied")
  enter(first, "Size of handle 3", "70")

  second = open_tab("/#{link.cut('#').1 else ""}")
  expect second.has_text(css("dialog"), "in another tab")
  second.click("Replace")
  expect not second.is_disabled("Undo")
  enter(first, "Required enlargement", "150")
  expect second.is_disabled("Undo")
}

test "unticking a style asks before it throws away a curve that she made" {
  tab = open_tab("/")
  enter(tab, "Size of handle 3", "70")
  tab.click("Styles")
  tab.click(role(:menuitemcheckbox, "Heading 1"))
  expect tab.is_visible("Remove Heading 1 and its curve?")
  tab.click("Cancel")
  expect drawn_curve(tab) == "M0 28 L360 28 L768 40 V54 L1440 70 H3840"
}
