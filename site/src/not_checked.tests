import test_tabs { BrowserTab, open_tab, role }
import ./helpers { download_report, enter, link_to, toasts, toggle_zoom }
import ./rules/css/obstacles { Obstacle }
import ./rules/examples { Example }

with test_tabs

fn open_with_heading_not_checked() -> BrowserTab {
  var shared = Example.magazine.audit()
  shared.not_checked[:h3] = Obstacle { cause: :unit, line: 7, name: "vh" }
  open_tab(link_to(shared))
}

const why = "Heading 3 is not checked, because the unit vh on line 7 isn't read."

test "the table, the report and Correct all name a style that's not checked" {
  tab = open_with_heading_not_checked()
  expect tab.is_visible(why) and download_report(tab).lines().has(why)
  tab.click("Correct all")
  expect toasts(tab)
    == ["Every checked style passes now. Heading 3 is not checked. Undo puts the handles back."]
  expect tab.is_visible("There are none. Every checked style passes at every checked width. {why}")
}

test "Correct all names it even when no zoom is high enough" {
  tab = open_with_heading_not_checked()
  toggle_zoom(tab, 500)
  enter(tab, "Required enlargement", "450")
  tab.click("Correct all")
  expect toasts(tab)
    == ["No allowed zoom is as high as the required enlargement. Heading 3 is not checked."]
}

test "it's named until she adds that style or replaces the audit, and Undo brings it back" {
  tab = open_with_heading_not_checked()
  ways: List<List<Text>> = [
    ["Styles", role(:menuitemcheckbox, "Heading 3")],
    ["Examples", "A careful scale that passes", "Replace"],
  ]

  for targets in ways {
    for target in targets { tab.click(target) }
    expect not tab.screen().contains("not checked")
    tab.press("escape")
    tab.click("Undo")
    expect tab.is_visible(why)
  }
}
