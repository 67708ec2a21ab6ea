import test_tabs { css, open_tab }
import ./helpers { enter }

with test_tabs

test "the question before a link warns that a change in another tab ends Undo, as it does" {
  first = open_tab("/")
  first.click("Copy link")
  link = first.copied() else panic("nothing was copied")
  enter(first, "Size of handle 3", "70")

  second = open_tab("/#{link.cut('#').1 else ""}")
  expect second.has_text(css("dialog"), "in another tab")
  second.click("Replace")
  expect not second.is_disabled("Undo")
  enter(first, "Required enlargement", "150")
  expect second.is_disabled("Undo")
}
