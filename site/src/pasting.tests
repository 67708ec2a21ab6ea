// The field for one font-size.
import test_tabs { open_tab }
import ./helpers {
  accept_sheet, choose, choose_example, drawn_curve, enter, failing_ranges, first_curve, panel_css,
  paste, paste_note, saved_audit, send_link,
}
import ./rules/sheets

with test_tabs

test "a pasted font-size replaces the curve, unless it can't be read" {
  tab = open_tab("/")
  paste(tab, "Heading 1", "clamp(1em, 2vw)")
  expect drawn_curve(tab) == first_curve and tab.screen().contains("That couldn't be read.")

  paste(tab, "Heading 1", "clamp(20px, 5vw, 60px)")
  expect failing_ranges(tab) == ["1001–2399 px"]
  expect tab.is_visible("The curve now follows that CSS.")
  tab.click("Undo")
  expect not tab.is_visible("The curve now follows that CSS.")

  paste(tab, "Heading 1", "clamp(1rem, 3vw, 2rem)")
  expect tab.screen().contains("with its corners rounded to whole widths")

  paste(tab, "Heading 1", "4vw")
  expect tab.screen().contains("That CSS goes below 4 px")
}

test "the field for one value takes arithmetic" {
  tab = open_tab("/")
  paste(tab, "Heading 1", "clamp(24px, 24px + (96 - 24) * (100vw - 320px) / 960, 96px)")
  expect drawn_curve(tab) == "M0 24 L320 24 L1280 96 H3840"
    and failing_ranges(tab) == ["801–2559 px"]
}

test "a paste that passes only once it's rounded warns about its verdict" {
  // 500% of 1.1111rem is short of twice 2.7778rem, but 500% of 17.78 px is over twice 44.44 px.
  tab = open_tab("/")
  paste(tab, "Heading 1", "clamp(1.1111rem, 0.5rem + 3vw, 2.7778rem)")
  expect tab.is_visible("Heading 1 passes (approximate)")
  expect paste_note(tab).contains("verdict may differ")
}

test "a paste's warning is still there after a look at another style" {
  // Zoom never enlarges 1vw, but the curve stops at 4 px.
  tab = open_tab("/")
  enter(tab, "Widest window", "1000")
  paste(tab, "Caption", "1vw")
  choose(tab, "Body")
  choose(tab, "Caption")
  expect tab.is_visible("Caption passes (approximate)")
    and tab.screen().contains("That CSS goes below 4 px")
}

test "each style has its own paste's note, for just as long as it has that curve" {
  tab = open_tab("/")
  var notes = Map<Text, Text>()
  for (style, pasted) in [("Heading 1", "4vw"), ("Heading 2", "20.004px"), ("Body", "20px")] {
    paste(tab, style, pasted)
    notes[style] = paste_note(tab)
  }

  for style, said in notes {
    choose(tab, style)
    expect paste_note(tab) == said
    enter(tab, "Size of handle 1", "30")
    expect paste_note(tab) != said
    tab.click("Undo")
    expect paste_note(tab) == said
  }
}

const rem_refusal =
  "That has a rem in it, and 1rem may not be 16 px on this site. Use px, or read a stylesheet."

test "under a site's own root a rem is refused, after a reload and from a link too" {
  set_time_limit(120s)
  tab = open_tab("/")
  accept_sheet(tab, sheets.small_heading)
  work = saved_audit(tab)
  for visit in 0..3 {
    if visit == 1 { tab.reload() }
    open = if visit == 2 { send_link(tab) } else { tab }
    for value in ["1.4rem", "clamp(20px, 1REM + 2vw, 40px)"] {
      paste(open, "Heading 1", value)
      expect drawn_curve(open) == "M0 14 L320 14 H3840" and saved_audit(open) == work
      expect failing_ranges(open) == ["320–2560 px"] and paste_note(open) == rem_refusal
    }
  }

  paste(tab, "Heading 1", "clamp(24px, 6vw, 96px)")
  expect failing_ranges(tab) == ["1001–2560 px"]
}

test "1rem is 16 px once that sheet is undone, and under a sheet with the usual root" {
  set_time_limit(120s)
  tab = open_tab("/")
  if each(true, false) {
    accept_sheet(tab, sheets.small_heading)
    tab.click("Undo")
  } else {
    accept_sheet(tab, `body { font-size: 1rem } h1 { font-size: 2rem }`)
  }

  paste(tab, "Heading 1", "1.4rem")
  expect drawn_curve(tab) == "M0 22.4 L320 22.4 H3840" and not tab.screen().contains("approximate")
}

test "the refusal goes with the sheet, and no hint offers rem while it's refused" {
  set_time_limit(120s)
  tab = open_tab("/")
  accept_sheet(tab, sheets.small_heading)
  paste(tab, "Heading 1", "2em")
  expect paste_note(tab).starts_with("That couldn't be read. Use px and vw,")
  expect tab.attribute("Paste a site's font-size", "placeholder") == "clamp(24px, 8px + 4vw, 80px)"
  paste(tab, "Heading 1", "calc(2em + 0rem)")
  expect paste_note(tab) == rem_refusal

  paste(tab, "Heading 1", "1.4rem")
  tab.click("Undo")
  expect paste_note(tab) == ""
  tab.click("Replace the curve")
  expect paste_note(tab) == "The curve now follows that CSS."
}

test "1rem is 16 px again once an example has replaced the audit" {
  set_time_limit(120s)
  tab = open_tab("/")
  accept_sheet(tab, `html { font-size: 62.5% } body { font-size: 1.6rem } h1 { font-size: 2.4rem }`)
  paste(tab, "Heading 1", "1.5rem")
  expect paste_note(tab) == rem_refusal
  choose_example(tab, "A careful scale that passes")
  tab.click("Replace")
  paste(tab, "Heading 1", "1.5rem")
  expect drawn_curve(tab) == "M0 24 L320 24 H3840"
  expect panel_css(tab) == `h1 { font-size: 1.5rem; }`
}
