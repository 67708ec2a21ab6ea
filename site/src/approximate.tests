import random
import test_tabs { BrowserTab, css, open_tab }
import ./helpers { choose, download_report, enter, paste, send_link }

with test_tabs

// For each style's tab, whether it has the word.
fn approximate_tabs(tab: BrowserTab) -> List<Bool> {
  tab.texts(css("[role=tab]")).map(text => text.contains("approximate"))
}

test "a caption of 1vw is approximate after a reload, from a link and in the report" {
  set_time_limit(120s)
  tab = open_tab("/")
  enter(tab, "Widest window", "1000")
  paste(tab, "Caption", "1vw")
  tab.reload()

  why = "This verdict is approximate, because Caption's pasted CSS was cut off. The site's verdict may differ."
  for each_tab in [tab, send_link(tab)] {
    expect download_report(each_tab).contains("## Caption passes (approximate)\n\n{why}\n")
    expect approximate_tabs(each_tab) == [false, false, false, true]
    choose(each_tab, "Caption")
    expect each_tab.is_visible("Caption passes (approximate)") and each_tab.is_visible(why)
  }
}

const labels: List<Text> = ["Heading 1", "Heading 2", "Body", "Caption"]

// Each paste that isn't exact has an exact one with the same curve.
const pastes: List<(Text, Text?)> = [
  ("1vw", "cut off"), ("max(4px, 1vw)", none), ("20.004px", "rounded"), ("20px", none),
]

// `marks` has what was done to each style's CSS.
fn expect_warnings(tab: BrowserTab, marks: Map<Text, Text>) {
  sections = download_report(tab).split_text("\n## ").list().map(section => Text(section))
  summary = tab.texts(css("main > .panel")).join(" ")
  rows = tab.texts(css("#failures tbody tr"))
  for i, label in labels {
    causes = marks.keys().filter(marked => {
      marked == label or (marked == "Body" and label.starts_with("Heading"))
    })

    choose(tab, label)
    verdicts = [tab.texts(css("[role=tab]"))[i], sections[i + 1].lines()[0]]
      + tab.texts(css("#outcome"))
      + rows.filter(row => row.starts_with(label))
    for verdict in verdicts { expect verdict.contains("approximate") != causes.is_empty() }
    expect summary.contains("{label}'s verdict is approximate") != causes.is_empty()

    for text in [tab.texts(css(".side-panel"))[0], sections[i + 1]] {
      expect text.contains("The site's verdict may differ.") != causes.is_empty()
      for marked, mark in marks {
        expect text.contains("{marked}'s pasted CSS was {mark}") == causes.has(marked)
      }
    }
  }
}

test "after any pastes and edits, just the verdicts that rest on an inexact paste say so" {
  set_time_limit(120s)
  tab = open_tab("/")
  var rng = random.new(each(1, 2, 3)), marks = Map<Text, Text>()
  for step in 1..=8 {
    label = labels[rng.below(labels.size)]
    _ = marks.swap_remove(label)
    if pastes.get(rng.below(pastes.size + 1)) is some((font_size, mark)) {
      paste(tab, label, font_size)
      if mark is some(word) { marks[label] = word }
    } else {
      choose(tab, label)
      enter(tab, "Size of handle 1", "{30 + step}")
    }

    if step == 6 { tab.reload() }
    if step % 4 == 0 { expect_warnings(tab, marks) }
  }
}
