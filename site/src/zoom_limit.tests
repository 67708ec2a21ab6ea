import test_tabs { BrowserTab, css, open_tab }

with test_tabs

fn zooms_on(tab: BrowserTab) -> Text {
  tab.texts(css(".zooms [aria-pressed=true]")).join(" ").replace("%", "")
}

test "choosing Firefox keeps an example's limit of 200%, and its failures" {
  tab = open_tab("/")
  tab.click("Examples")
  tab.click("Breakpoints, with zoom up to 200%")
  tab.type("Browser", "Firefox")
  expect zooms_on(tab) == "110 120 133 150 170 200"
  expect tab.texts(css("#failures td b")) == ["640–2047 px", "640–1279 px", "1024–2047 px"]
}
