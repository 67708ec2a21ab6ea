// The dialog that reads a whole stylesheet.
import test_tabs { BrowserTab, css, open_tab, role }
import ./helpers {
  accept_sheet, choose, download_report, drawn_curve, enter, failing_ranges, first_curve, panel_css,
  paste_sheet, reported_css, saved_audit, send_link, styles, toggle_zoom, verdicts,
}
import ./rules/sheets

with test_tabs

fn findings(tab: BrowserTab) -> List<Text> { tab.texts(css(".finding p")) }

const no_rule = "It has no rule, so it's left out."

test "she sees what decides each style, and then accepts it in one step of Undo" {
  set_time_limit(120s)
  tab = open_tab("/")
  paste_sheet(tab, sheets.framework)
  expect findings(tab) == [
    "Decided by lines 4 and 5. Its curve is rounded.",
    no_rule,
    no_rule,
    no_rule,
    "Decided by lines 2 and 3.",
    no_rule,
  ]

  expect tab.texts(css(".deciders > *"))[..4]
    == ["4", "font-size: calc(1.375rem + 1.5vw)", "5", "font-size: 2.5rem"]
  expect drawn_curve(tab) == first_curve

  tab.click("Accept")
  expect styles(tab) == ["Heading 1", "Body"]
    and drawn_curve(tab) == "M0 22.02 L1 22.02 L1200 40 H3840"
  expect tab.is_visible("Heading 1 passes (approximate)")
    and not tab.screen().contains("not checked")
  tab.click("Undo")
  expect styles(tab).size == 4 and drawn_curve(tab) == first_curve and tab.is_disabled("Undo")
}

test "a selector that she picks is written in px, and its correction mends the sheet" {
  set_time_limit(120s)
  tab = open_tab("/")
  paste_sheet(tab, sheets.small_root)
  tab.press_in("Selector of Heading 1", "down")
  expect tab.texts(role(:option)).filter(text => text is "body" | ".title" | "figcaption" | "html")
    == ["body", ".title", "figcaption"]
  tab.click(role(:option, ".title"))
  tab.type("Selector of Heading 2", ".title")
  expect findings(tab)[..2] == [
    "Decided by lines 1, 3 and 4.",
    "That's Heading 1's selector, and no two styles can share one.",
  ]
  expect tab.is_disabled("Accept")
  tab.type("Selector of Heading 2", "h2")
  tab.press("tab")
  tab.click("Accept")
  expect drawn_curve(tab) == "M0 24 L768 24 V72 H3840" and failing_ranges(tab) == ["768–1535 px"]

  tab.reload()
  for each in [tab, send_link(tab)] {
    panel = panel_css(each)
    expect panel.contains(`.title { font-size: 24px; }`) and not panel.contains("rem")
    expect not download_report(each).contains("rem")
  }

  correction = reported_css(tab)[1]
  accept_sheet(tab, "{sheets.small_root}\n{correction}")
  tab.click("Replace")
  expect verdicts(tab) == ["Passes", "Passes", "Passes"]
}

test "a clamp() under a small root is written in px, for her selector" {
  set_time_limit(120s)
  rule = `.title { font-size: clamp(20px, 10px + 2.5vw, 40px); }`
  tab = open_tab("/")
  paste_sheet(tab, sheets.small_root_with_clamp)
  tab.type("Selector of Heading 1", ".title")
  tab.press("tab")
  tab.click("Accept")
  expect panel_css(tab) == rule and download_report(tab).lines().has(rule)
}

test "the requirement is left alone, and isn't work that she could lose" {
  tab = open_tab("/")
  for zoom in [250, 300, 400, 500] { toggle_zoom(tab, zoom) }

  (query, outcome) = each(
    ("(max-width:767px)", "Heading 1 fails (approximate)"),
    ("(width < 768px)", "Heading 1 fails"),
  )

  accept_sheet(tab, sheets.with_max_width.replace("(max-width:767px)", query))
  expect tab.count(css(".zooms [aria-pressed=true]")) == 5 and tab.is_visible(outcome)
  expect drawn_curve(tab) == "M0 30 L768 30 V40 H3840" and failing_ranges(tab) == ["768–1535 px"]
}

test "a framework's list for the root is read, unless it has body in it" {
  set_time_limit(120s)
  tab = open_tab("/")
  paste_sheet(tab, sheets.themed + "\n" + `html, body { --text: 2rem; }`)
  expect findings(tab)[4]
    == "Not checked, because the variable --text is set outside the root on line 6."
  expect tab.is_disabled("Accept")
  tab.click("Close")

  accept_sheet(tab, sheets.themed)
  expect verdicts(tab) == ["Passes", "Passes"] and not tab.screen().contains("approximate")
  expect drawn_curve(tab) == "M0 36 L320 36 H3840"
  choose(tab, "Body")
  expect drawn_curve(tab) == "M0 18 L320 18 H3840"
}

fn named(text: Str) -> Int { text.count(" is not checked, because ") }

test "the styles that aren't checked are named after a reload and from a link" {
  set_time_limit(120s)
  tab = open_tab("/")
  paste_sheet(tab, sheets.partly_readable)
  expect findings(tab) == [
    "Decided by line 2.",
    "Not checked, because the @container on line 5 could decide its size.",
    "Not checked, because the font shorthand on line 6 could decide its size.",
    "Not checked, because it has no size below 600 px, though it has a rule on line 7.",
    "It has no rule, so it inherits 16 px.",
    "Not checked, because the variable --a on line 8 is circular.",
  ]

  tab.click("Accept")
  tab.reload()
  for each in [tab, send_link(tab)] {
    expect verdicts(each) == ["Passes", "Passes"]
    expect named(each.screen()) == 4 and named(download_report(each)) == 4
  }

  expect not saved_audit(tab).contains("font-size")
  tab.click("Styles")
  tab.click(role(:menuitemcheckbox, "Heading 2"))
  expect named(tab.screen()) == 3 and not tab.screen().contains("Heading 2 is not checked")
}

test "a sheet that can't be accepted says why, and changes nothing" {
  set_time_limit(120s)
  tab = open_tab("/")
  refused: List<(Text, Text)> = [
    (`body { font-size: 2vmin } h1 { font-size: 2rem }`, "since Body is not checked"),
    (`p { color: red }`, "since no rule sizes the root or any style."),
    (sheets.of_length(500_001), "since the sheet has over 500,000 characters."),
  ]

  for (sheet, why) in refused {
    paste_sheet(tab, sheet)
    expect tab.has_text(css("dialog footer"), why) and tab.is_disabled("Accept")
    tab.click("Close")
    expect tab.is_disabled("Undo")
  }

  accept_sheet(tab, sheets.of_length(500_000))
  expect styles(tab) == ["Heading 1", "Heading 3", "Body"]
    and failing_ranges(tab) == ["1600–2533 px"]
}

const fluid_rem = `html { font-size: clamp(8px, 2vw, 32px) } h1 { font-size: 3rem }`

test "a sheet can't be accepted until its style tags are taken out" {
  set_time_limit(120s)
  tab = open_tab("/")
  tagged: List<(Text, Int)> = [
    ("<style> {fluid_rem} </style>", 1),
    (`body { font-size: 1rem } <STYLE media="screen"> h1 { font-size: 3rem }`, 1),
    (`h1 { font-size: 3rem } </style>`, 1),
    ("\n\n<style>\nh1 \{ font-size: 3rem }\n</style>", 3),
  ]

  for (sheet, line) in tagged {
    paste_sheet(tab, sheet)
    expect tab.is_disabled("Accept")
    expect tab.texts(css("dialog footer p"))
      == ["This can't be accepted, since it has a style tag on line {line}. Take the tags out."]
    tab.click("Close")
  }

  accept_sheet(tab, fluid_rem)
  for style in ["Heading 1", "Body"] {
    choose(tab, style)
    expect failing_ranges(tab) == ["1001–2560 px"]
  }
}

test "a style tag does no harm in a comment, a string or a url()" {
  tab = open_tab("/")
  accept_sheet(tab, sheets.with_hidden_tags)
  expect drawn_curve(tab) == "M0 48 L320 48 H3840"
}

test "closing keeps the sheet, but drops the selectors that she didn't accept" {
  tab = open_tab("/")
  paste_sheet(tab, "@import 'a.css';")
  expect tab.has_text(css("dialog"), "The @import on line 1 isn't followed.")
  tab.type("Selector of Body", "p")
  tab.click("Close")
  tab.click("Read a stylesheet")
  expect tab.value("Stylesheet") == "@import 'a.css';" and tab.value("Selector of Body") == "body"
}

test "a paste with too many lines to show is still read, with what was there" {
  tab = open_tab("/")
  paste_sheet(tab, `/* é */ h1{font-size:2rem}`)
  tab.paste("Stylesheet", "\n".repeat(60_000) + `h2{font-size:1rem}`)
  expect findings(tab)[..2] == ["Decided by line 1.", "Decided by line 60001."]
  expect tab.count(css("textarea")) == 0
  tab.click("Clear it")
  expect tab.value("Stylesheet") == "" and tab.is_disabled("Accept")
}

test "Tab leads from the sheet to the selectors" {
  tab = open_tab("/")
  paste_sheet(tab, "a")
  tab.press("tab")
  expect tab.is_focused("Selector of Heading 1") and tab.value("Stylesheet") == "a"
}

test "Undo's keys in the dialog don't reach the audit behind it" {
  tab = open_tab("/")
  enter(tab, "Size of handle 3", "70")
  work = saved_audit(tab)
  paste_sheet(tab, "a")
  for target in ["Stylesheet", "Close"] { tab.press_in(target, "ctrl+z") }

  expect saved_audit(tab) == work
}
