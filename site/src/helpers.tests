// What the page tests share.
import test_tabs { BrowserTab, css, open_tab }
import ./rules/audit { Audit }
import ./rules/links

pub const first_curve = "M0 28 L360 28 L768 40 V54 L1440 96 H3840"

// That curve, once handle 3 has a size of 70.
pub const edited_curve = "M0 28 L360 28 L768 40 V54 L1440 70 H3840"

pub fn drawn_curve(tab: BrowserTab) -> Text? { tab.attribute(css("path.chosen"), "d") }

pub fn verdicts(tab: BrowserTab) -> List<Text> { tab.texts(css(".verdict")) }

pub fn styles(tab: BrowserTab) -> List<Text> { tab.texts(css(".name")) }

// These three are the chosen style's.
pub fn failing_ranges(tab: BrowserTab) -> List<Text> { tab.texts(css(".failure strong")) }

pub fn panel_css(tab: BrowserTab) -> Text { only_text(tab, ".pair pre") }

pub fn paste_note(tab: BrowserTab) -> Text { only_text(tab, ".inline-form [role=status]") }

fn only_text(tab: BrowserTab, selector: Str) -> Text {
  [only] = tab.texts(css(selector)) else panic("there should be one {selector}")
  only
}

// Where a width and a size are on the first screen's chart, which goes to 2560 and 120.
pub fn chart_point(tab: BrowserTab, width: F64, size: F64) -> (F64, F64) {
  chart = tab.bounding_box(css("#chart"))
  (chart.width * width / 2560.0, chart.height * (1.0 - size / 120.0))
}

pub fn point_at(tab: BrowserTab, width: F64, size: F64) {
  (x, y) = chart_point(tab, width, size)
  tab.point_at(css("#chart"), x, y)
}

pub fn enter(tab: BrowserTab, field: Str, text: Str) {
  tab.type(field, text)
  tab.press("enter")
}

pub fn toggle_zoom(tab: BrowserTab, zoom: Int) { tab.click(css(".zooms button", text: "{zoom}%")) }

pub fn choose(tab: BrowserTab, style: Str) { tab.click(css(".name", text: style)) }

pub fn paste(tab: BrowserTab, style: Str, font_size: Str) {
  choose(tab, style)
  enter(tab, "Paste a site's font-size", font_size)
}

// This leaves the dialog open.
pub fn paste_sheet(tab: BrowserTab, sheet: Str) {
  tab.click("Read a stylesheet")
  tab.press_in("Stylesheet", "ctrl+a")
  tab.paste("Stylesheet", sheet)
}

pub fn accept_sheet(tab: BrowserTab, sheet: Str) {
  paste_sheet(tab, sheet)
  tab.click("Accept")
}

pub fn choose_example(tab: BrowserTab, label: Str) {
  tab.click("Examples")
  tab.click(label)
}

pub fn download_report(tab: BrowserTab) -> Text {
  tab.click("Download report")
  (tab.downloads().last() else panic("nothing was downloaded")).text()
}

// The first style's CSS in the report, and then any correction.
pub fn reported_css(tab: BrowserTab) -> List<Text> {
  section = Text(download_report(tab).split_text("\n## ").list()[1])
  section.split_text("```css\n").list()[1..].map(block => Text(block.cut_text("\n```").0))
}

// These two give an address that a tab can open.
pub fn link_to(shared: Audit) -> Text { "/#audit={links.encode(shared)}" }

pub fn copy_link(tab: BrowserTab) -> Text {
  tab.click("Copy link")
  link = tab.copied() else panic("nothing was copied")
  "/#{link.cut('#').1 else ""}"
}

// Opens the audit's link in another browser.
pub fn send_link(tab: BrowserTab) -> BrowserTab { open_tab(copy_link(tab), browser: "colleague") }

pub fn toasts(tab: BrowserTab) -> List<Text> {
  tab.texts(css("[data-kind]")).map(text => Text(text.replace("×", "").trim()))
}

pub fn saved_audit(tab: BrowserTab) -> Text {
  tab.stored(:unsent, "audit") else panic("nothing is saved")
}

// This is written by hand, with only the fields that the first version had.
pub fn audit_with_handles(count: Int) -> Text {
  handles = List.filled_by(count, i => `{"size":16,"width":` + "{i + 1}}").join(",")
  requirement = `{"enlargement":200,"zooms":[200],"widths":{"from":320,"to":640}}`
  `{"curves":[["body",{"handles":[` + handles + `]}]],"requirement":` + requirement + "}"
}
