import test_tabs { open_tab }
import ./helpers { choose, download_report, enter, panel_css, saved_audit, send_link, toasts }

with test_tabs

const rule = `main > .Title { font-size: 1.75rem; }`

test "her selector is in the panel and the report, after a reload and from a link" {
  tab = open_tab("/")
  enter(tab, "Selector", " MAIN>.Title")
  tab.reload()
  for each in [tab, send_link(tab)] {
    expect each.value("Selector") == "main > .Title" and panel_css(each).contains(rule)
    report = download_report(each)
    expect report.contains(rule) and not report.contains("h1 \{")
  }
}

test "a selector follows Undo and Redo, and typing the first one again leaves no trace" {
  tab = open_tab("/")
  enter(tab, "Selector", ".a")
  tab.click("Undo")
  expect tab.value("Selector") == "h1"
  first = saved_audit(tab)
  tab.click("Redo")
  expect tab.value("Selector") == ".a"
  enter(tab, "Selector", "H1")
  expect saved_audit(tab) == first
}

test "a selector is refused if another style has it, even one that isn't in the audit" {
  tab = open_tab("/")
  enter(tab, "Selector", ".title")
  choose(tab, "Heading 2")
  for (typed, said) in [
    (" .title", "That's Heading 1's selector, and no two styles can share one."),
    ("H4", "That's Heading 4's selector, and no two styles can share one."),
    (":root", "That's the root's selector, which no style can have."),
    ("h5, h6", "Enter one selector, such as h1 or .title."),
  ] {
    enter(tab, "Selector", typed)
    expect toasts(tab) == [said] and tab.value("Selector") == "h2"
    tab.click("Dismiss")
  }
}
