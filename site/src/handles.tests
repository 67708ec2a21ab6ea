import test_tabs { css, open_tab }
import ./helpers {
  choose, drawn_curve, enter, failing_ranges, first_curve, panel_css, paste, paste_note,
}

with test_tabs

test "the table shows the chosen style's handles" {
  tab = open_tab("/")
  expect ["Width", "Jump", "Size"].map(part => tab.value("{part} of handle 2"))
    == ["768", "40.00", "54.00"]
  choose(tab, "Caption")
  expect ["Width", "Jump", "Size"].map(part => tab.value("{part} of handle 2"))
    == ["1440", "", "14.00"]
}

test "typed numbers reshape the curve, and a blank takes a jump away" {
  tab = open_tab("/")
  enter(tab, "Width of handle 1", "375")
  enter(tab, "Size of handle 1", "28.25")
  enter(tab, "Jump of handle 2", "")
  enter(tab, "Jump of handle 3", "100")
  expect drawn_curve(tab) == "M0 28.25 L375 28.25 L768 54 L1440 100 V96 H3840"
}

test "a number that a handle can't have is refused" {
  tab = open_tab("/")
  enter(tab, "Width of handle 2", "1440")
  expect tab.is_visible("A handle can't pass its neighbors. This one has 361–1439 px.")
  expect tab.value("Width of handle 2") == "768"
  enter(tab, "Size of handle 1", "0")
  enter(tab, "Jump of handle 2", "big")
  tab.focus("Browser")
  expect drawn_curve(tab) == first_curve and tab.is_disabled("Undo")
}

test "a size that's left half entered goes to its own style, and not the next one chosen" {
  tab = open_tab("/")
  tab.type("Size of handle 1", "30")
  choose(tab, "Body")
  expect tab.value("Size of handle 1") == "16.00"
  choose(tab, "Heading 1")
  expect tab.value("Size of handle 1") == "30.00"
}

test "a handle is added on the curve, only once, and the last one stays" {
  tab = open_tab("/")
  for _ in 0..2 { enter(tab, "New handle's width", "1024") }
  expect drawn_curve(tab) == "M0 28 L360 28 L768 40 V54 L1024 70 L1440 96 H3840"
  expect tab.is_visible("There's already a handle at 1024 px.")
  for _ in 0..3 { tab.click("Remove handle 1") }
  expect drawn_curve(tab) == "M0 96 L1440 96 H3840" and tab.is_disabled("Remove handle 1")
}

test "the CSS follows the chosen style's handles" {
  tab = open_tab("/")
  choose(tab, "Caption")
  enter(tab, "Size of handle 2", "15")
  expect panel_css(tab)
    == `figcaption { font-size: clamp(0.75rem, 0.6875rem + 5vw / 18, 0.9375rem); }`
}

test "a pasted font-size replaces the curve, unless it can't be read" {
  tab = open_tab("/")
  paste(tab, "Heading 1", "clamp(1em, 2vw)")
  expect drawn_curve(tab) == first_curve and tab.screen().contains("That couldn't be read.")

  paste(tab, "Heading 1", "clamp(20px, 5vw, 60px)")
  expect failing_ranges(tab) == ["1001–2399 px"]
  expect tab.is_visible("The curve now follows that CSS.")
  tab.click("Undo")
  expect not tab.is_visible("The curve now follows that CSS.")

  paste(tab, "Heading 1", "clamp(1rem, 3vw, 2rem)")
  expect tab.screen().contains("with its corners rounded to whole widths")

  paste(tab, "Heading 1", "4vw")
  expect tab.screen().contains("That CSS goes below 4 px")
}

test "a curve stops at 16 handles" {
  tab = open_tab("/")
  for width in 1..=14 { enter(tab, "New handle's width", "{width}") }
  expect tab.count(css(".grip:not(.before-jump)")) == 16
  expect tab.is_visible("A curve can have up to 16 handles.")
}

test "a paste that passes only once it's rounded warns about its verdict" {
  // 500% of 1.1111rem is short of twice 2.7778rem, but 500% of 17.78 px is over twice 44.44 px.
  tab = open_tab("/")
  paste(tab, "Heading 1", "clamp(1.1111rem, 0.5rem + 3vw, 2.7778rem)")
  expect tab.is_visible("Heading 1 passes (approximate)")
  expect paste_note(tab).contains("verdict may differ")
}

test "a paste's warning is still there after a look at another style" {
  // Zoom never enlarges 1vw, but the curve stops at 4 px.
  tab = open_tab("/")
  enter(tab, "Widest window", "1000")
  paste(tab, "Caption", "1vw")
  choose(tab, "Body")
  choose(tab, "Caption")
  expect tab.is_visible("Caption passes (approximate)")
    and tab.screen().contains("That CSS goes below 4 px")
}

test "each style has its own paste's note, for just as long as it has that curve" {
  tab = open_tab("/")
  var notes = Map<Text, Text>()
  for (style, pasted) in [("Heading 1", "4vw"), ("Heading 2", "20.004px"), ("Body", "20px")] {
    paste(tab, style, pasted)
    notes[style] = paste_note(tab)
  }

  for style, said in notes {
    choose(tab, style)
    expect paste_note(tab) == said
    enter(tab, "Size of handle 1", "30")
    expect paste_note(tab) != said
    tab.click("Undo")
    expect paste_note(tab) == said
  }
}
