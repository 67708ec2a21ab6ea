import test_tabs { BrowserTab, css, open_tab, wait }
import ./helpers { download_report, enter, paste, send_link }

with test_tabs

fn panel(tab: BrowserTab) -> Text { tab.texts(css(".pair pre")).join("") }

// Heading 1's CSS in the report, and then any correction.
fn reported(tab: BrowserTab) -> List<Text> {
  section = Text(download_report(tab).split_text("\n## ").list()[1])
  section.split_text("```css\n").list()[1..].map(block => Text(block.cut_text("\n```").0))
}

test "a pasted clamp() is one line in the panel, in what's copied and in the report" {
  rule = `h1 { font-size: clamp(1.5rem, 0.5rem + 4vw, 5rem); }`
  tab = open_tab("/")
  paste(tab, "Heading 1", "clamp(24px, 8px + 4vw, 80px)")
  tab.click("Copy code")
  expect panel(tab) == rule and tab.copied() == rule and reported(tab)[0] == rule
  expect panel(send_link(tab)) == rule
}

test "so is its correction, in the report and once it's applied" {
  pasted = `h1 { font-size: clamp(1.5rem, 6vw, 6rem); }`
  corrected = `h1 { font-size: clamp(2rem, 1rem + 4vw, 5rem); }`
  tab = open_tab("/")
  paste(tab, "Heading 1", "clamp(24px, 6vw, 96px)")
  expect panel(tab) == pasted and tab.texts(css(".failure strong")) == ["1001–2560 px"]
  expect reported(tab) == [pasted, corrected]
  wait(1s)
  tab.click("Apply: Meet in the middle")
  expect panel(tab) == corrected
}

test "a jump or a third handle brings back the media queries, and equal sizes need neither" {
  tab = open_tab("/")
  paste(tab, "Heading 1", "clamp(24px, 8px + 4vw, 80px)")
  enter(tab, "Jump of handle 2", "60")
  expect reported(tab)[0].lines() == [
    `h1 { font-size: 1.5rem; }`,
    `@media (min-width: 25rem) {`,
    `  h1 { font-size: calc(1.5rem + (100vw - 25rem) * 36 / 1400); }`,
    `}`,
    `@media (min-width: 112.5rem) {`,
    `  h1 { font-size: 5rem; }`,
    `}`,
  ]

  tab.click("Undo")
  enter(tab, "New handle's width", "2000")
  enter(tab, "Size of handle 3", "90")
  expect panel(tab).count("@media") == 3 and not panel(tab).contains("clamp")
  tab.click("Remove handle 3")
  enter(tab, "Size of handle 2", "24")
  expect panel(tab) == `h1 { font-size: 1.5rem; }`
}
