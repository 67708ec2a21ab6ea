import codec
import test_tabs { css, open_tab }
import ./helpers {
  choose_example, drawn_curve, enter, failing_ranges, first_curve, send_link, toggle_zoom, verdicts,
}

with test_tabs

const edited = "M0 28 L360 28 L768 40 V54 L1440 70 H3840"

test "the audit outlasts a reload" {
  tab = open_tab("/")
  enter(tab, "Size of handle 3", "70")
  tab.type("Browser", "Firefox")
  tab.reload()
  expect drawn_curve(tab) == edited and tab.is_visible("133%")
}

test "two tabs share one audit, and neither can undo the other's work" {
  (first, second) = (open_tab("/"), open_tab("/"))
  enter(first, "Size of handle 3", "70")
  enter(second, "Required enlargement", "150")
  expect drawn_curve(second) == edited and first.value("Required enlargement") == "150"
  expect first.is_disabled("Undo")
}

test "the page goes on working when nothing can be saved" {
  tab = open_tab("/")
  tab.set_storage_full(true)
  enter(tab, "Size of handle 3", "70")
  expect drawn_curve(tab) == edited
}

test "a link opens the same audit in another browser, and only once" {
  tab = open_tab("/")
  enter(tab, "Size of handle 3", "70")
  other = send_link(tab)
  expect drawn_curve(other) == edited
  enter(other, "Size of handle 3", "96")
  other.reload()
  expect drawn_curve(other) == first_curve
}

test "a damaged link changes nothing" {
  tab = open_tab("/#audit=e30=")
  expect tab.is_visible("That link is damaged, so it wasn't opened.")
  expect drawn_curve(tab) == first_curve
}

test "an example replaces another at once, but asks before it replaces someone's work" {
  tab = open_tab("/")
  enter(tab, "Size of handle 3", "70")
  for answer in ["Cancel", "Replace"] {
    expect drawn_curve(tab) == edited
    choose_example(tab, "A careful scale that passes")
    tab.click(answer)
  }

  expect verdicts(tab) == ["Passes", "Passes", "Passes", "Passes"]
  choose_example(tab, "A headline sized only in vw")

  // 5vw never grows with zoom, and is under 18 px until 360.
  expect failing_ranges(tab) == ["320–2560 px", "320–359 px"]
}

fn audit_with_handles(count: Int) -> Text {
  handles = List.filled_by(count, i => `{"size":16,"width":` + "{i + 1}}").join(",")
  requirement = `{"enlargement":200,"zooms":[200],"widths":{"from":320,"to":640}}`
  `{"curves":[["body",{"handles":[` + handles + `]}]],"requirement":` + requirement + "}"
}

test "a link can't bring in more handles than a curve may have" {
  count = each(16, 17)
  tab = open_tab("/#audit={codec.base64(audit_with_handles(count))}")
  expect tab.count(css(".grip")) == if count == 16 { 16 } else { 4 }
}

test "nor can the browser's storage" {
  count = each(16, 17)
  tab = open_tab("/")
  tab.store(each(:unsent, :local), "audit", audit_with_handles(count))
  tab.reload()
  expect tab.count(css(".grip")) == if count == 16 { 16 } else { 4 }
}

test "an audit that an earlier version saved is opened, and then gives way to its changes" {
  tab = open_tab("/")
  tab.store(:local, "audit", audit_with_handles(1))
  tab.reload()
  enter(tab, "Size of handle 1", "18")
  tab.click("Undo")
  expect drawn_curve(tab) == "M0 16 L1 16 H3840"
  tab.click("Redo")
  tab.reload()
  expect drawn_curve(tab) == "M0 18 L1 18 H3840"
}

test "it also gives way to the first example, which is what the page has with nothing saved" {
  tab = open_tab("/")
  tab.store(:local, "audit", audit_with_handles(1))
  tab.reload()
  choose_example(tab, "A magazine with big headlines")
  tab.click("Replace")
  tab.reload()
  expect drawn_curve(tab) == first_curve
}

test "a link can't bring in more than 16 zooms that its browser lacks" {
  count = each(16, 17)
  zooms = List.filled_by(count, i => "{201 + i}").join(",")
  tab = open_tab("/#audit={codec.base64(audit_with_handles(1).replace("[200]", "[{zooms}]"))}")
  expect tab.count(css(".zooms [aria-pressed=true]")) == if count == 16 { 16 } else { 9 }
}

const unreadable = "Your saved audit couldn't be read, so this is a different one."

test "the page says so if the saved audit can't be read" {
  tab = open_tab("/")
  tab.store(:unsent, "audit", audit_with_handles(17))
  tab.reload()
  expect tab.is_visible(unreadable)
}

test "whatever is saved in either area, it's opened or else reported, until the next change" {
  set_time_limit(120s)
  (tab, whole) = (open_tab("/"), audit_with_handles(1))
  area: test_tabs.TabStorageArea = each(:unsent, :local)
  for text in [
    whole,
    whole.replace("640", "64"),
    whole.replace("body", "h5"),
    whole.replace("]", ""),
  ] {
    tab.store(area, "audit", text)
    tab.reload()
    expect tab.is_visible(unreadable) == (drawn_curve(tab) != "M0 16 L1 16 H3840")
  }

  enter(tab, "Size of handle 1", "18")
  expect not tab.is_visible(unreadable)
}

test "an audit from a link with 16 zooms can be sent on, once she has allowed another" {
  zooms = List.filled_by(16, i => "{201 + i}").join(",")
  tab = open_tab("/#audit={codec.base64(audit_with_handles(1).replace("[200]", "[{zooms}]"))}")
  toggle_zoom(tab, 500)
  other = send_link(tab)
  expect other.count(css(".zooms [aria-pressed=true]")) == 17
}
