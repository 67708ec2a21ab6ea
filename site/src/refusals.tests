import test_tabs { open_tab }
import ./helpers { enter, toasts }

with test_tabs

const enlargements = "a whole number from 110 to 500"
const widths = "a whole number from 1 to 3840"
const sizes = "a number from 4 to 240 with two decimals at most"

test "a refused enlargement, width and size each say what's allowed" {
  tab = open_tab("/")
  enter(tab, "Required enlargement", "600")
  enter(tab, "Widest window", "5120")
  enter(tab, "Size of handle 1", "28.125")
  expect toasts(tab) == [
    "Required enlargement takes {enlargements}.",
    "Widest window takes {widths}.",
    "Size of handle 1 takes {sizes}.",
  ]

  expect tab.is_disabled("Undo")
}
