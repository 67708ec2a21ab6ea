import test_tabs { BrowserTab, css, open_blank_tab, open_tab }
import ./helpers { chart_point, drawn_curve, enter, first_curve, point_at, verdicts }

with test_tabs

const lowered = "M0 28 L360 28 L768 40 V54 L1600 60 H3840"

fn begin_lowering(tab: BrowserTab) {
  point_at(tab, 1440.0, 96.0)
  tab.pointer_down()
  point_at(tab, 1500.0, 80.0)
  point_at(tab, 1600.0, 60.0)
}

test "the verdict follows a drag, and the whole drag is one step to undo" {
  tab = open_tab("/")
  begin_lowering(tab)
  expect drawn_curve(tab) == lowered and verdicts(tab)[0] == "Passes"
  expect tab.attribute(css(".chart > svg"), "viewBox") == "0 0 2560 120"
  tab.pointer_up()
  expect tab.attribute(css(".chart > svg"), "viewBox") == "0 0 2560 80"
  tab.click("Undo")
  expect drawn_curve(tab) == first_curve and tab.is_disabled("Undo")
  tab.click("Redo")
  expect drawn_curve(tab) == lowered
}

test "a drag that's canceled stays canceled, though the pointer goes on" {
  tab = open_tab("/")
  begin_lowering(tab)
  tab.press(each("escape", "ctrl+z"))
  point_at(tab, 1700.0, 50.0)
  tab.pointer_up()
  expect drawn_curve(tab) == first_curve and tab.is_disabled("Undo")
}

test "a touch that the browser takes over changes nothing, and a second finger is ignored" {
  tab = open_blank_tab()
  tab.add_touch_screen()
  tab.visit("/")
  (from, to) = (chart_point(tab, 1440.0, 96.0), chart_point(tab, 1600.0, 60.0))
  other = chart_point(tab, 360.0, 28.0)
  tab.finger_down(css("#chart"), from.0, from.1)
  tab.finger_down(css("#chart"), other.0, other.1, finger: 2)
  tab.finger_move(css("#chart"), to.0, to.1)
  tab.finger_move(css("#chart"), other.0, other.1 - 40.0, finger: 2)
  expect drawn_curve(tab) == lowered
  tab.cancel_touch()
  expect drawn_curve(tab) == first_curve
}

test "a click on a grip doesn't move it, and a drag stops at its neighbor and the least size" {
  tab = open_tab("/")
  tab.click("96 px at 1440")
  expect tab.is_disabled("Undo")
  point_at(tab, 1440.0, 96.0)
  tab.pointer_down()
  point_at(tab, 100.0, -5.0)
  tab.pointer_up()
  expect tab.is_visible("4 px at 769")
}

test "the keys move a grip, give it a jump and remove it" {
  tab = open_tab("/")
  tab.focus("96 px at 1440")
  for key in ["up", "shift+down", "left", "shift+right"] { tab.press(key) }
  expect tab.is_focused("91.5 px at 1449")
  tab.press("j")
  expect drawn_curve(tab) == "M0 28 L360 28 L768 40 V54 L1449 73 V91.5 H3840"
  tab.press("delete")
  expect drawn_curve(tab) == "M0 28 L360 28 L768 40 V54 H3840"
}

test "a double click adds a handle to the chart, or takes a handle's jump away" {
  tab = open_tab("/")
  tab.resize(1280, 900)
  tab.double_click("54 px at 768")
  expect drawn_curve(tab) == "M0 28 L360 28 L768 54 L1440 96 H3840"
  tab.double_click(css("#chart"))
  expect tab.count(css(".grip")) == 4

  // The click is at the chart's middle, give or take a pixel of the screen.
  expect 1276 <= (tab.value("Width of handle 3").to_int() else 0) <= 1284
}

test "a drag works straight after typing, with no Enter between them" {
  tab = open_tab("/")
  tab.type("Required enlargement", "150")
  begin_lowering(tab)
  tab.pointer_up()
  expect drawn_curve(tab) == lowered and tab.value("Required enlargement") == "150"
}

fn drag_down(tab: BrowserTab, grip: Str) {
  tab.hover(grip)
  (box, chart) = (tab.bounding_box(grip), tab.bounding_box(css("#chart")))
  tab.pointer_down()
  tab.point_at(css("#chart"), box.x + box.width / 2.0 - chart.x, box.y + 40.0 - chart.y)
  tab.pointer_up()
}

test "a press on a grip enters what's typed in any field, and its drag is the next step" {
  set_time_limit(120s)
  tab = open_tab("/")
  tab.resize(1280, 2000)
  for (field, text) in [
    ("Required enlargement", "150"),
    ("Narrowest window", "400"),
    ("Widest window", "2000"),
    ("Width of handle 3", "1200"),
    ("Jump of handle 2", ""),
    ("Size of handle 3", "70"),
  ] {
    enter(tab, field, text)
    entered = (drawn_curve(tab), verdicts(tab))
    tab.click("Undo")

    tab.type(field, text)
    drag_down(tab, "96 px at 1440")
    expect drawn_curve(tab) != entered.0
    tab.click("Undo")
    expect (drawn_curve(tab), verdicts(tab)) == entered
    tab.click("Undo")
  }
}

test "a grip that the typing takes away doesn't stay held" {
  tab = open_tab("/")
  tab.resize(1280, 2000)
  tab.type("Jump of handle 2", "")
  drag_down(tab, "40 px below 768")
  expect drawn_curve(tab) == "M0 28 L360 28 L768 54 L1440 96 H3840"
  begin_lowering(tab)
  expect drawn_curve(tab) == "M0 28 L360 28 L768 54 L1600 60 H3840"
}
