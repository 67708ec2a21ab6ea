import test_tabs { BrowserTab, css, open_tab, wait }
import ./helpers {
  accept_sheet, choose, download_report, enter, failing_ranges, paste, toasts, verdicts,
}

with test_tabs

// Both headings have their handles at 320 and 1280 px.
fn open_steep_headings() -> BrowserTab {
  tab = open_tab("/")
  paste(tab, "Body", "16px")
  paste(tab, "Heading 1", "clamp(24px, 7.5vw, 96px)")
  paste(tab, "Heading 2", "clamp(24px, 8px + 5vw, 72px)")
  tab
}

test "a suggestion that would put headings out of order says where, before she applies it" {
  tab = open_steep_headings()
  for (style, offer, change, widths) in [
    ("Heading 1", "Lower sizes", "At 1280: 96 → 60 px", "321–2560 px"),
    ("Heading 2", "Raise sizes", "At 320: 24 → 29 px", "320–485 px"),
  ] {
    choose(tab, style)
    wait(1s)
    tab.hover("Apply: {offer}")
    expect tab.texts(css(".previewed :is(li, .caveat)"))
      == [change, "Heading 1 would be smaller than Heading 2 at {widths}."]
    expect tab.count(css(".offer")) == 3
    if style == "Heading 1" { expect tab.count(css(".offer .caveat")) == 1 }
  }
}

test "corrections that keep the order when they're taken together get no caution" {
  tab = open_steep_headings()
  expect not download_report(tab).contains("smaller than Heading")
  tab.click("Correct all")
  expect toasts(tab) == ["Every style passes now. Undo puts the handles back."]
}

test "the report and Correct all leave out the widths that were already out of order" {
  // Heading 1 is already the smaller at 320–895 px.
  tab = open_steep_headings()
  enter(tab, "Size of handle 1", "36")
  enter(tab, "Size of handle 2", "88")
  caution = "Heading 1 becomes smaller than Heading 2 at 896–2560 px."
  expect download_report(tab).contains(caution)

  tab.click("Correct all")
  wait(20s)
  expect toasts(tab) == ["Every style passes now. {caution} Undo puts the handles back."]
  expect verdicts(tab) == ["Passes", "Passes", "Passes", "Passes"]
  choose(tab, "Heading 1")
  expect [1, 2].map(handle => tab.value("Size of handle {handle}")) == ["32.00", "80.00"]
}

fn report_cautions(tab: BrowserTab) -> List<Text> {
  download_report(tab).lines().filter_map(line => {
    Text(try line.strip_prefix("Caution: with this report's corrections taken together, "))
  })
}

test "a correction that shrinks text to under 12 px says where, wherever it's offered" {
  set_time_limit(120s)
  tab = open_tab("/")
  accept_sheet(tab, `body { font-size: 1.5vw } h1 { font-size: 4vw } h2 { font-size: 2vw }`)
  choose(tab, "Body")
  wait(1s)
  expect tab.texts(css(".offer :is(li, .caveat)"))
    == ["At 3840: 57.6 → 16.5 px", "Body would be under 12 px at 320–2553 px."]

  // Heading 2 ends up under 12 px at 320–351 px, but larger there than it was.
  caution = "Body shrinks to under 12 px at 320–2553 px."
  expect report_cautions(tab).filter(said => said.contains("12 px")) == [caution]
  tab.click("Correct all")
  wait(20s)
  [said] = toasts(tab) else panic("there should be one message")
  expect said.starts_with("Every style passes now.") and said.contains(caution)
  expect said.count("12 px") == 1 and verdicts(tab).all(verdict => verdict.starts_with("Passes"))
}

test "there's no caution where the size is unchanged, exactly 12 px or larger than it was" {
  tab = open_tab("/")
  paste(tab, "Caption", "clamp(6px, 1.5vw, 24px)")
  wait(1s)
  for (offer, said) in [
    ("Lower sizes", "At 1600: 24 → 15 px|Caption would be under 12 px at 401–1199 px."),
    ("Meet in the middle", "At 400: 6 → 8 px|At 1600: 24 → 20 px"),
    ("Raise sizes", "At 400: 6 → 10 px"),
  ] {
    tab.hover("Apply: {offer}")
    expect tab.texts(css(".previewed :is(li, .caveat)")).join("|") == said
  }

  expect not report_cautions(tab).any(said => said.contains("12 px"))
}

test "a suggestion with both kinds of caution gives the one about order first" {
  set_time_limit(120s)
  tab = open_tab("/")
  accept_sheet(
    tab,
    `body { font-size: 6px } h1 { font-size: clamp(6px, 1.5vw, 24px) } h2 { font-size: clamp(6px, 1vw, 15px) }`,
  )
  expect failing_ranges(tab) == ["1001–2560 px"]
  wait(1s)
  tab.hover("Apply: Lower sizes")
  expect tab.texts(css(".previewed :is(li, .caveat)")) == [
    "At 1600: 24 → 15 px",
    "Heading 1 would be smaller than Heading 2 at 1201–1599 px.",
    "Heading 1 would be under 12 px at 401–1199 px.",
  ]

  expect tab.count(css(".offer")) == 3 and tab.count(css(".offer .caveat")) == 2
}
