import test_tabs { open_tab }
import ./helpers { drawn_curve }

with test_tabs

test "a double click on Remove takes only that handle" {
  tab = open_tab("/")
  tab.double_click("Remove handle 1")
  expect drawn_curve(tab) == "M0 40 L768 40 V54 L1440 96 H3840"
}
