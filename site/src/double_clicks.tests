import test_tabs { BrowserTab, css, open_tab, wait }
import ./helpers { choose, drawn_curve, enter, link_to, saved_audit }
import ./rules/examples { Example }

with test_tabs

test "a double click on Remove takes only that handle" {
  tab = open_tab("/")
  tab.double_click("Remove handle 1")
  expect drawn_curve(tab) == "M0 40 L768 40 V54 L1440 96 H3840"
}

test "each press of Enter on Remove still takes a handle" {
  tab = open_tab("/")
  tab.focus("Remove handle 1")
  for _ in 0..2 { tab.press("enter") }
  expect drawn_curve(tab) == "M0 96 L1440 96 H3840"
}

fn expect_same_as_one_click(tab: BrowserTab, button: Str) {
  wait(1s)
  tab.click(button)
  once = saved_audit(tab)
  tab.click("Undo")
  wait(1s)
  tab.double_click(button)
  expect saved_audit(tab) == once
  tab.click("Undo")
}

test "on any button that a click uses up, a double click does no more than one click" {
  set_time_limit(120s)

  // A zoom that the browser lacks loses its button when it's switched off.
  var shared = Example.magazine.audit()
  shared.requirement.zooms = [201, 250, 500]
  tab = open_tab(link_to(shared))
  for button in [css(".zooms button", text: "201%"), "Apply: Lower sizes", "Correct all"] {
    expect_same_as_one_click(tab, button)
  }

  // Caption passes with any of its handles, so the table holds still under the pointer.
  choose(tab, "Caption")
  for width in ["600", "900"] { enter(tab, "New handle's width", width) }
  for handle in 1..=4 { expect_same_as_one_click(tab, "Remove handle {handle}") }
}
