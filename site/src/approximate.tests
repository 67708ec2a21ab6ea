import test_tabs { BrowserTab, css, open_tab }
import ./helpers { choose, download_report, enter, paste, send_link }

with test_tabs

// For each style's tab, whether it has the word.
fn approximate_tabs(tab: BrowserTab) -> List<Bool> {
  tab.texts(css("[role=tab]")).map(text => text.contains("approximate"))
}

test "a caption of 1vw is approximate after a reload, from a link and in the report" {
  set_time_limit(120s)
  tab = open_tab("/")
  enter(tab, "Widest window", "1000")
  paste(tab, "Caption", "1vw")
  tab.reload()

  why = "This verdict is approximate, because Caption's pasted CSS was cut off. The site's verdict may differ."
  for each_tab in [tab, send_link(tab)] {
    expect download_report(each_tab).contains("## Caption passes (approximate)\n\n{why}\n")
    expect approximate_tabs(each_tab) == [false, false, false, true]
    choose(each_tab, "Caption")
    expect each_tab.is_visible("Caption passes (approximate)") and each_tab.is_visible(why)
  }
}
