import test_tabs { open_tab, wait }
import ./helpers { enter, failing_ranges, panel_css, paste, reported_css, send_link }

with test_tabs

test "a pasted clamp() is one line in the panel, in what's copied and in the report" {
  rule = `h1 { font-size: clamp(1.5rem, 0.5rem + 4vw, 5rem); }`
  tab = open_tab("/")
  paste(tab, "Heading 1", "clamp(24px, 8px + 4vw, 80px)")
  tab.click("Copy code")
  expect panel_css(tab) == rule and tab.copied() == rule and reported_css(tab)[0] == rule
  expect panel_css(send_link(tab)) == rule
}

test "so is its correction, in the report and once it's applied" {
  pasted = `h1 { font-size: clamp(1.5rem, 6vw, 6rem); }`
  corrected = `h1 { font-size: clamp(2rem, 1rem + 4vw, 5rem); }`
  tab = open_tab("/")
  paste(tab, "Heading 1", "clamp(24px, 6vw, 96px)")
  expect panel_css(tab) == pasted and failing_ranges(tab) == ["1001–2560 px"]
  expect reported_css(tab) == [pasted, corrected]
  wait(1s)
  tab.click("Apply: Meet in the middle")
  expect panel_css(tab) == corrected
}

test "a jump or a third handle brings back the media queries, and equal sizes need neither" {
  tab = open_tab("/")
  paste(tab, "Heading 1", "clamp(24px, 8px + 4vw, 80px)")
  enter(tab, "Jump of handle 2", "60")
  expect reported_css(tab)[0].lines() == [
    `h1 { font-size: 1.5rem; }`,
    `@media (min-width: 25rem) {`,
    `  h1 { font-size: calc(1.5rem + (100vw - 25rem) * 36 / 1400); }`,
    `}`,
    `@media (min-width: 112.5rem) {`,
    `  h1 { font-size: 5rem; }`,
    `}`,
  ]

  tab.click("Undo")
  enter(tab, "New handle's width", "2000")
  enter(tab, "Size of handle 3", "90")
  expect panel_css(tab).count("@media") == 3 and not panel_css(tab).contains("clamp")
  tab.click("Remove handle 3")
  enter(tab, "Size of handle 2", "24")
  expect panel_css(tab) == `h1 { font-size: 1.5rem; }`
}
