import codec
import test_tabs { BrowserTab, css, open_tab }
import ./helpers { choose_example, send_link, toggle_zoom }

with test_tabs

fn zooms_on(tab: BrowserTab) -> Text {
  tab.texts(css(".zooms [aria-pressed=true]")).join(" ").replace("%", "")
}

test "choosing Firefox keeps an example's limit of 200%, and its failures" {
  tab = open_tab("/")
  choose_example(tab, "Breakpoints, with zoom up to 200%")
  tab.type("Browser", "Firefox")
  expect zooms_on(tab) == "110 120 133 150 170 200"
  expect tab.texts(css("#failures td b")) == ["640–2047 px", "640–1279 px", "1024–2047 px"]
}

fn zooms_after_choosing(tab: BrowserTab, browser: Str) -> Text {
  tab.type("Browser", browser)
  zooms_on(tab)
}

const chrome = "Chrome or Edge"

test "her limit outlasts a reload, and a browser that has no such step" {
  tab = open_tab("/")
  tab.type("Browser", "Safari")
  expect zooms_after_choosing(tab, chrome) == "110 125 150 175 200 250 300 400 500"
  for zoom in [500, 400] { toggle_zoom(tab, zoom) }
  expect zooms_after_choosing(tab, "Safari") == "115 125 150 175 200 250 300"
  tab.reload()
  expect zooms_after_choosing(tab, chrome) == "110 125 150 175 200 250 300"
  toggle_zoom(tab, 300)
  expect zooms_after_choosing(tab, "Firefox") == "110 120 133 150 170 200 240"
  expect zooms_after_choosing(tab, chrome) == "110 125 150 175 200 250"
}

test "her limit travels in a link, and follows Undo and Redo" {
  tab = open_tab("/")
  for zoom in [500, 400, 300] { toggle_zoom(tab, zoom) }
  tab.type("Browser", "Firefox")
  toggle_zoom(tab, 110)  // This lowers the limit from 250% to 240%.
  tab.click("Undo")
  expect zooms_after_choosing(send_link(tab), chrome) == "110 125 150 175 200 250"
  tab.click("Redo")
  expect zooms_after_choosing(tab, chrome) == "110 125 150 175 200"
}

test "with every step off none comes on, and with the top step on they all do" {
  tab = open_tab("/")
  tab.type("Browser", "Safari")
  for zoom in [115, 125, 150, 175, 200, 250, 300] { toggle_zoom(tab, zoom) }
  for browser in ["Firefox", "Safari"] { expect zooms_after_choosing(tab, browser) == "" }
  toggle_zoom(tab, 300)
  expect zooms_after_choosing(tab, chrome) == "110 125 150 175 200 250 300 400 500"
}

test "an earlier version's audit or link has no marks, and the limit that its zooms show" {
  (zooms, in_chrome) =
    each(("115,150", "110 125 150"), ("300", "110 125 150 175 200 250 300 400 500"), ("", ""))
  earlier = `{"curves":[["body",{"handles":[{"width":400,"size":4.00}]}]],"browser":"safari",`
    + `"requirement":{"enlargement":200,"widths":{"from":320,"to":640},"zooms":[`
    + zooms
    + "]}}"

  saved = open_tab("/")
  saved.store(:unsent, "audit", earlier)
  saved.reload()
  for tab in [saved, open_tab("/#audit={codec.base64(earlier)}", browser: "colleague")] {
    expect tab.value("Widest window") == "640" and not tab.screen().contains("approximate")
    expect zooms_after_choosing(tab, chrome) == in_chrome
  }
}
