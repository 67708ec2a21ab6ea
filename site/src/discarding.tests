import test_tabs { BrowserTab, css, open_tab, role }
import ./helpers {
  accept_sheet, choose, choose_example, copy_link, drawn_curve, enter, first_curve, saved_audit,
  styles,
}
import ./rules/audit { Style }
import ./rules/examples { Example }

with test_tabs

test "the question before a link warns that a change in another tab ends Undo, as it does" {
  first = open_tab("/")
  link = copy_link(first)
  enter(first, "Size of handle 3", "70")

  second = open_tab(link)
  expect second.has_text(css("dialog"), "in another tab")
  second.click("Replace")
  expect not second.is_disabled("Undo")
  enter(first, "Required enlargement", "150")
  expect second.is_disabled("Undo")
}

test "unticking a style asks before it throws away a curve that she made" {
  tab = open_tab("/")
  enter(tab, "Size of handle 3", "70")
  tab.click("Styles")
  tab.click(role(:menuitemcheckbox, "Heading 1"))
  expect tab.is_visible("Remove Heading 1 and its curve?")
  tab.click("Cancel")
  expect drawn_curve(tab) == "M0 28 L360 28 L768 40 V54 L1440 70 H3840"
}

test "a style that two tabs remove at once stays removed" {
  (first, second) = (open_tab("/"), open_tab("/"))
  enter(first, "Size of handle 3", "70")
  for target in ["Styles", role(:menuitemcheckbox, "Heading 1"), "Remove"] {
    first.click(target)
    second.click(target)
  }

  expect styles(first) == ["Heading 2", "Body", "Caption"]
}

fn expect_to_be_asked(tab: BrowserTab, menu: Str, item: Str, accept: Str) {
  work = saved_audit(tab)
  tab.click(menu)
  tab.click(item)
  expect saved_audit(tab) == work
  tab.click(accept)
  expect saved_audit(tab) != work
  tab.press("escape")  // The Styles menu stays open for the next tick.
  tab.click("Undo")
  expect saved_audit(tab) == work
}

test "no item of either menu takes her work until she agrees, and Undo brings it back" {
  set_time_limit(120s)
  tab = open_tab("/")
  tab.click("Styles")
  for label in ["Heading 3", "Heading 4"] { tab.click(role(:menuitemcheckbox, label)) }
  tab.press("escape")

  for style in Style.all.filter(style => style != :body) {
    choose(tab, style.label)
    enter(tab, "Size of handle 1", "33")
    expect_to_be_asked(tab, "Styles", role(:menuitemcheckbox, style.label), "Remove")
  }

  for example in Example.all {
    expect_to_be_asked(tab, "Examples", example.label, "Replace")
  }
}

test "a sheet only asks if it would change her curves, and the same one twice is one step of Undo" {
  set_time_limit(120s)
  tab = open_tab("/")
  for _ in 0..2 {
    accept_sheet(tab, `h1 { font-size: 2rem }`)
    expect tab.count(css("dialog")) == 0 and drawn_curve(tab) == "M0 32 L320 32 H3840"
  }

  tab.click("Undo")
  expect styles(tab) == ["Heading 1", "Heading 2", "Body", "Caption"]
  expect drawn_curve(tab) == first_curve and tab.is_disabled("Undo")
  tab.click("Redo")
  accept_sheet(tab, `h1 { font-size: 3rem }`)
  expect tab.is_visible("Replace the curves that you have?")
}

test "a requirement of her own is work that an example would take, but unticking a style wouldn't" {
  tab = open_tab("/")
  enter(tab, "Required enlargement", "150")
  tab.click("Styles")
  tab.click(role(:menuitemcheckbox, "Caption"))
  expect tab.count(css("dialog")) == 0
  expect styles(tab) == ["Heading 1", "Heading 2", "Body"]
  tab.press("escape")
  tab.click("Undo")
  choose_example(tab, "A careful scale that passes")
  expect tab.is_visible("Replace your audit?")
}
