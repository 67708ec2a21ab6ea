// What the page tests share.
import test_tabs { BrowserTab, css, open_tab }

pub const first_curve = "M0 28 L360 28 L768 40 V54 L1440 96 H3840"

pub fn drawn_curve(tab: BrowserTab) -> Text? { tab.attribute(css("path.chosen"), "d") }

pub fn verdicts(tab: BrowserTab) -> List<Text> { tab.texts(css(".verdict")) }

// Where a width and a size are on the first screen's chart, which goes to 2560 and 120.
pub fn chart_point(tab: BrowserTab, width: F64, size: F64) -> (F64, F64) {
  chart = tab.bounding_box(css("#chart"))
  (chart.width * width / 2560.0, chart.height * (1.0 - size / 120.0))
}

pub fn point_at(tab: BrowserTab, width: F64, size: F64) {
  (x, y) = chart_point(tab, width, size)
  tab.point_at(css("#chart"), x, y)
}

pub fn enter(tab: BrowserTab, field: Str, text: Str) {
  tab.type(field, text)
  tab.press("enter")
}

pub fn toggle_zoom(tab: BrowserTab, zoom: Int) { tab.click(css(".zooms button", text: "{zoom}%")) }

pub fn choose(tab: BrowserTab, style: Str) { tab.click(css(".name", text: style)) }

pub fn paste(tab: BrowserTab, style: Str, font_size: Str) {
  choose(tab, style)
  enter(tab, "Paste a site's font-size", font_size)
}

pub fn offer(tab: BrowserTab, sheet: Str) {
  tab.click("Read a stylesheet")
  tab.press_in("Stylesheet", "ctrl+a")
  tab.paste("Stylesheet", sheet)
}

pub fn read(tab: BrowserTab, sheet: Str) {
  offer(tab, sheet)
  tab.click("Accept")
}

pub fn download_report(tab: BrowserTab) -> Text {
  tab.click("Download report")
  (tab.downloads().last() else panic("nothing was downloaded")).text()
}

// Opens the audit's link in another browser.
pub fn send_link(tab: BrowserTab) -> BrowserTab {
  tab.click("Copy link")
  link = tab.copied() else panic("nothing was copied")
  open_tab("/#{link.cut('#').1 else ""}", browser: "colleague")
}

pub fn toasts(tab: BrowserTab) -> List<Text> {
  tab.texts(css("[data-kind]")).map(text => Text(text.replace("×", "").trim()))
}

pub fn saved_audit(tab: BrowserTab) -> Text {
  tab.stored(:unsent, "audit") else panic("nothing is saved")
}
