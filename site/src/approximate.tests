import random
import test_tabs { BrowserTab, css, open_tab, role, wait }
import ./helpers {
  choose, download_report, drawn_curve, enter, failing_ranges, first_curve, paste, paste_note,
  point_at, send_link, toasts,
}

with test_tabs

// For each style's tab, whether it has the word.
fn approximate_tabs(tab: BrowserTab) -> List<Bool> {
  tab.texts(css("[role=tab]")).map(text => text.contains("approximate"))
}

test "a caption of 1vw is approximate after a reload, from a link and in the report" {
  set_time_limit(120s)
  tab = open_tab("/")
  enter(tab, "Widest window", "1000")
  paste(tab, "Caption", "1vw")
  tab.reload()

  why = "This verdict is approximate, because Caption's pasted CSS was cut off. The site's verdict may differ."
  for each_tab in [tab, send_link(tab)] {
    expect download_report(each_tab).contains("## Caption passes (approximate)\n\n{why}\n")
    expect approximate_tabs(each_tab) == [false, false, false, true]
    choose(each_tab, "Caption")
    expect each_tab.is_visible("Caption passes (approximate)") and each_tab.is_visible(why)
  }
}

test "a mark outlasts a change of requirement, goes with an exact paste, and follows Undo" {
  tab = open_tab("/")
  enter(tab, "Widest window", "1000")
  paste(tab, "Caption", "1vw")
  enter(tab, "Widest window", "2560")
  expect tab.is_visible("Caption fails (approximate)")
  expect failing_ranges(tab) == ["1001–2560 px"]

  cut_off = drawn_curve(tab)
  paste(tab, "Caption", "max(4px, 1vw)")
  expect drawn_curve(tab) == cut_off and not tab.screen().contains("approximate")
  tab.click("Undo")
  expect tab.is_visible("Caption fails (approximate)")
  expect paste_note(tab).contains("That CSS goes below 4 px")
  tab.click("Redo")
  expect not tab.screen().contains("approximate")
}

test "Correct all and the empty table name a verdict that's approximate, until she edits its curve" {
  tab = open_tab("/")
  paste(tab, "Heading 1", "clamp(1.1111rem, 0.5rem + 3vw, 2.7778rem)")
  expect tab.has_text(css(".side-panel"), "because Heading 1's pasted CSS was rounded.")
  tab.click("Correct all")
  caveat = "Heading 1's verdict is approximate."
  expect toasts(tab) == ["Every style passes now. {caveat} Undo puts the handles back."]
  expect tab.is_visible("There are none. Every style passes at every checked width. {caveat}")

  tab.click("Dismiss")
  enter(tab, "Size of handle 1", "18")
  expect not tab.screen().contains("approximate")
}

const rounded_body = "clamp(1rem, 3vw, 1.75rem)"

test "while Body is marked, a heading is approximate even once she has dragged it" {
  tab = open_tab("/")
  paste(tab, "Body", rounded_body)
  choose(tab, "Heading 1")
  point_at(tab, 1440.0, 96.0)
  tab.pointer_down()
  point_at(tab, 1600.0, 60.0)
  tab.pointer_up()
  expect drawn_curve(tab) != first_curve
  expect tab.texts(css("[role=tab] .caveat"))
    == ["approximate, because of Body", "approximate, because of Body", "approximate"]
  expect_warnings(tab, Map.of(["Body"], label => (Text(label), Text("rounded"))))
}

test "a heading's correction is approximate while Body is marked, but not for its own old mark" {
  tab = open_tab("/")
  paste(tab, "Heading 1", "4vw")
  wait(1s)
  expect tab.count(css(".offer")) > 0 and not tab.screen().contains("Even then")
  expect download_report(tab).contains("passes the same check:\n\n```css\nh1")

  paste(tab, "Body", rounded_body)
  choose(tab, "Heading 1")
  wait(1s)
  expect tab.screen()
    .contains("Heading 1's pasted CSS was cut off and Body's pasted CSS was rounded")
  expect tab.is_visible("Even then, Heading 1's verdict is approximate, because of Body.")
  expect download_report(tab).contains("passes the same check (approximate):\n\n```css\nh1")
}

test "a mark outlasts whatever leaves its curve as it was, and goes with its style" {
  tab = open_tab("/")
  paste(tab, "Caption", "20.004px")
  tab.click("20 px at 320")
  enter(tab, "New handle's width", "320")
  tab.type("Browser", "Safari")
  expect tab.is_visible("Caption passes (approximate)")

  for target in ["Styles", role(:menuitemcheckbox, "Caption"), "Remove"] { tab.click(target) }
  tab.reload()
  for target in ["Styles", role(:menuitemcheckbox, "Caption")] { tab.click(target) }
  expect tab.is_visible("Caption passes")
}

const labels: List<Text> = ["Heading 1", "Heading 2", "Body", "Caption"]

// Each paste that isn't exact has an exact one with the same curve.
const pastes: List<(Text, Text?)> = [
  ("1vw", "cut off"), ("max(4px, 1vw)", none), ("20.004px", "rounded"), ("20px", none),
]

// `marks` has what was done to each style's CSS.
fn expect_warnings(tab: BrowserTab, marks: Map<Text, Text>) {
  sections = download_report(tab).split_text("\n## ").list().map(section => Text(section))
  summary = tab.texts(css("main > .panel")).join(" ")
  rows = tab.texts(css("#failures tbody tr"))
  for i, label in labels {
    causes = marks.keys().filter(marked => {
      marked == label or (marked == "Body" and label.starts_with("Heading"))
    })

    choose(tab, label)
    verdicts = [tab.texts(css("[role=tab]"))[i], sections[i + 1].lines()[0]]
      + tab.texts(css("#outcome"))
      + rows.filter(row => row.starts_with(label))
    for verdict in verdicts { expect verdict.contains("approximate") != causes.is_empty() }
    expect summary.contains("{label}'s verdict is approximate") != causes.is_empty()

    for text in [tab.texts(css(".side-panel"))[0], sections[i + 1]] {
      expect text.contains("The site's verdict may differ.") != causes.is_empty()
      for marked, mark in marks {
        expect text.contains("{marked}'s pasted CSS was {mark}") == causes.has(marked)
      }
    }
  }
}

test "after any pastes and edits, just the verdicts that rest on an inexact paste say so" {
  set_time_limit(120s)
  tab = open_tab("/")
  var rng = random.new(each(1, 2, 3)), marks = Map<Text, Text>()
  for step in 1..=8 {
    label = labels[rng.below(labels.size)]
    _ = marks.swap_remove(label)
    if pastes.get(rng.below(pastes.size + 1)) is some((font_size, mark)) {
      paste(tab, label, font_size)
      if mark is some(word) { marks[label] = word }
    } else {
      choose(tab, label)
      enter(tab, "Size of handle 1", "{30 + step}")
    }

    if step == 6 { tab.reload() }
    if step % 4 == 0 { expect_warnings(tab, marks) }
  }
}
