// The question before an example, a stylesheet or the Styles menu takes her work.
import test_tabs { BrowserTab, css, open_tab, role }
import ./helpers {
  accept_sheet, choose, choose_example, drawn_curve, edited_curve, enter, failing_ranges,
  first_curve, saved_audit, styles, verdicts,
}
import ./rules/audit { Style }
import ./rules/examples { Example }
import ./rules/sheets

with test_tabs

test "an example replaces another at once, but asks before it replaces someone's work" {
  tab = open_tab("/")
  enter(tab, "Size of handle 3", "70")
  for answer in ["Cancel", "Replace"] {
    expect drawn_curve(tab) == edited_curve
    choose_example(tab, "A careful scale that passes")
    tab.click(answer)
  }

  expect verdicts(tab) == ["Passes", "Passes", "Passes", "Passes"]
  choose_example(tab, "A headline sized only in vw")

  // 5vw never grows with zoom, and is under 18 px until 360.
  expect failing_ranges(tab) == ["320–2560 px", "320–359 px"]
}

test "unticking a style asks before it throws away a curve that she made" {
  tab = open_tab("/")
  enter(tab, "Size of handle 3", "70")
  tab.click("Styles")
  tab.click(role(:menuitemcheckbox, "Heading 1"))
  expect tab.is_visible("Remove Heading 1 and its curve?")
  tab.click("Cancel")
  expect drawn_curve(tab) == edited_curve
}

test "a style that two tabs remove at once stays removed" {
  (first, second) = (open_tab("/"), open_tab("/"))
  enter(first, "Size of handle 3", "70")
  for target in ["Styles", role(:menuitemcheckbox, "Heading 1"), "Remove"] {
    first.click(target)
    second.click(target)
  }

  expect styles(first) == ["Heading 2", "Body", "Caption"]
}

fn expect_to_be_asked(tab: BrowserTab, menu: Str, item: Str, accept: Str) {
  work = saved_audit(tab)
  tab.click(menu)
  tab.click(item)
  expect saved_audit(tab) == work
  tab.click(accept)
  expect saved_audit(tab) != work
  tab.press("escape")  // The Styles menu stays open for the next tick.
  tab.click("Undo")
  expect saved_audit(tab) == work
}

test "no item of either menu takes her work until she agrees, and Undo brings it back" {
  set_time_limit(120s)
  tab = open_tab("/")
  tab.click("Styles")
  for label in ["Heading 3", "Heading 4"] { tab.click(role(:menuitemcheckbox, label)) }
  tab.press("escape")

  for style in Style.all.filter(style => style != :body) {
    choose(tab, style.label)
    enter(tab, "Size of handle 1", "33")
    expect_to_be_asked(tab, "Styles", role(:menuitemcheckbox, style.label), "Remove")
  }

  for example in Example.all {
    expect_to_be_asked(tab, "Examples", example.label, "Replace")
  }
}

test "she's asked before her own curve is replaced, and keeps another tab's requirement" {
  (tab, other) = (open_tab("/"), open_tab("/"))
  choose(tab, "Caption")
  enter(tab, "Size of handle 1", "13")
  work = saved_audit(tab)
  accept_sheet(tab, sheets.fluid_root)
  tab.click("Cancel")
  expect saved_audit(tab) == work
  tab.click("Accept")
  enter(other, "Required enlargement", "150")
  tab.click("Replace")
  expect styles(other) == ["Heading 1", "Heading 3", "Body"]
  expect tab.value("Required enlargement") == "150" and tab.count(css("dialog")) == 0
}

test "a sheet only asks if it would change her curves, and the same one twice is one step of Undo" {
  set_time_limit(120s)
  tab = open_tab("/")
  for _ in 0..2 {
    accept_sheet(tab, `h1 { font-size: 2rem }`)
    expect tab.count(css("dialog")) == 0 and drawn_curve(tab) == "M0 32 L320 32 H3840"
  }

  tab.click("Undo")
  expect styles(tab) == ["Heading 1", "Heading 2", "Body", "Caption"]
  expect drawn_curve(tab) == first_curve and tab.is_disabled("Undo")
  tab.click("Redo")
  accept_sheet(tab, `h1 { font-size: 3rem }`)
  expect tab.is_visible("Replace the curves that you have?")
}

test "a requirement of her own is work that an example would take, but unticking a style wouldn't" {
  tab = open_tab("/")
  enter(tab, "Required enlargement", "150")
  tab.click("Styles")
  tab.click(role(:menuitemcheckbox, "Caption"))
  expect tab.count(css("dialog")) == 0
  expect styles(tab) == ["Heading 1", "Heading 2", "Body"]
  tab.press("escape")
  tab.click("Undo")
  choose_example(tab, "A careful scale that passes")
  expect tab.is_visible("Replace your audit?")
}
