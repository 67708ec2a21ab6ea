import test_tabs { BrowserTab, css, open_tab, wait }
import ./helpers { choose, paste }

with test_tabs

// Both headings have their handles at 320 and 1280 px.
fn open_steep_headings() -> BrowserTab {
  tab = open_tab("/")
  paste(tab, "Body", "16px")
  paste(tab, "Heading 1", "clamp(24px, 7.5vw, 96px)")
  paste(tab, "Heading 2", "clamp(24px, 8px + 5vw, 72px)")
  tab
}

test "a suggestion that would put headings out of order says where, before she applies it" {
  tab = open_steep_headings()
  for (style, offer, change, widths) in [
    ("Heading 1", "Lower sizes", "At 1280: 96 → 60 px", "321–2560 px"),
    ("Heading 2", "Raise sizes", "At 320: 24 → 29 px", "320–485 px"),
  ] {
    choose(tab, style)
    wait(1s)
    tab.hover("Apply: {offer}")
    expect tab.texts(css(".previewed :is(li, .caveat)"))
      == [change, "Heading 1 would be smaller than Heading 2 at {widths}."]
    expect tab.count(css(".offer")) == 3
    if style == "Heading 1" { expect tab.count(css(".offer .caveat")) == 1 }
  }
}
