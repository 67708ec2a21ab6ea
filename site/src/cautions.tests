import test_tabs { BrowserTab, css, open_tab, wait }
import ./helpers { choose, download_report, enter, paste, toasts, verdicts }

with test_tabs

// Both headings have their handles at 320 and 1280 px.
fn open_steep_headings() -> BrowserTab {
  tab = open_tab("/")
  paste(tab, "Body", "16px")
  paste(tab, "Heading 1", "clamp(24px, 7.5vw, 96px)")
  paste(tab, "Heading 2", "clamp(24px, 8px + 5vw, 72px)")
  tab
}

test "a suggestion that would put headings out of order says where, before she applies it" {
  tab = open_steep_headings()
  for (style, offer, change, widths) in [
    ("Heading 1", "Lower sizes", "At 1280: 96 → 60 px", "321–2560 px"),
    ("Heading 2", "Raise sizes", "At 320: 24 → 29 px", "320–485 px"),
  ] {
    choose(tab, style)
    wait(1s)
    tab.hover("Apply: {offer}")
    expect tab.texts(css(".previewed :is(li, .caveat)"))
      == [change, "Heading 1 would be smaller than Heading 2 at {widths}."]
    expect tab.count(css(".offer")) == 3
    if style == "Heading 1" { expect tab.count(css(".offer .caveat")) == 1 }
  }
}

test "corrections that keep the order when they're taken together get no caution" {
  tab = open_steep_headings()
  expect not download_report(tab).contains("smaller than Heading")
  tab.click("Correct all")
  expect toasts(tab) == ["Every style passes now. Undo puts the handles back."]
}

test "the report and Correct all leave out the widths that were already out of order" {
  // Heading 1 is already the smaller at 320–895 px.
  tab = open_steep_headings()
  enter(tab, "Size of handle 1", "36")
  enter(tab, "Size of handle 2", "88")
  caution = "Heading 1 becomes smaller than Heading 2 at 896–2560 px."
  expect download_report(tab).contains(caution)

  tab.click("Correct all")
  wait(20s)
  expect toasts(tab) == ["Every style passes now. {caution} Undo puts the handles back."]
  expect verdicts(tab) == ["Passes", "Passes", "Passes", "Passes"]
  choose(tab, "Heading 1")
  expect [1, 2].map(handle => tab.value("Size of handle {handle}")) == ["32.00", "80.00"]
}
