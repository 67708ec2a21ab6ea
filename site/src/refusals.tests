import test_tabs { css, open_blank_tab, open_tab }
import ./helpers { drawn_curve, enter, paste, toasts }

with test_tabs

const enlargements = "a whole number from 110 to 500"
const widths = "a whole number from 1 to 3840"
const sizes = "a number from 4 to 240 with two decimals at most"

test "a refused enlargement, width and size each say what's allowed" {
  tab = open_tab("/")
  enter(tab, "Required enlargement", "600")
  enter(tab, "Widest window", "5120")
  enter(tab, "Size of handle 1", "28.125")
  expect toasts(tab).reversed() == [
    "Required enlargement takes {enlargements}.",
    "Widest window takes {widths}.",
    "Size of handle 1 takes {sizes}.",
  ]

  expect tab.is_disabled("Undo")
}

test "every field for a number says what it takes, whatever is wrong with an entry" {
  set_time_limit(120s)
  tab = open_tab("/")
  paste(tab, "Heading 1", "40px")  // This leaves one row of handles.
  fields = [
    ("Required enlargement", enlargements, ["109", "501", "200.5", "200%"]),
    ("Narrowest window", widths, ["0", "3841", "400.5", "400px"]),
    ("Widest window", widths, ["0", "3841", "400.5", "400px"]),
    ("Window width", widths, ["0", "3841", "400.5", "400px"]),
    ("Width of handle 1", widths, ["0", "3841", "400.5", "400px"]),
    ("Jump of handle 1", sizes, ["3.99", "240.01", "20.001", "20px"]),
    ("Size of handle 1", sizes, ["3.99", "240.01", "20.001", "20px"]),
    ("New handle's width", widths, ["0", "3841", "400.5", "400px"]),
  ]

  expect tab.count(css("input[inputmode], input[type=number]")) == fields.size
  mistake = each(0..4)
  for (field, allowed, entries) in fields {
    enter(tab, field, entries[mistake])
    expect toasts(tab) == ["{field} takes {allowed}."]
    tab.click("Dismiss")
  }
}

test "an entry that she leaves without Enter is explained too, and put back" {
  tab = open_tab("/")
  tab.type("Required enlargement", "600")
  tab.click("Remove handle 1")
  expect toasts(tab) == ["Required enlargement takes {enlargements}."]
  expect tab.value("Required enlargement") == "200"

  // So is the next one, and Stet's own notice is gone.
  tab.click("Dismiss")
  enter(tab, "Required enlargement", "600")
  expect toasts(tab).size == 1 and tab.count("Dismiss") == 1
}

test "a size can have her own language's decimal mark" {
  tab = open_blank_tab()
  tab.set_language("de")
  tab.visit("/")
  enter(tab, "Size of handle 3", "70,5")
  expect drawn_curve(tab) == "M0 28 L360 28 L768 40 V54 L1440 70.5 H3840"
}
