// Keeping the audit in the browser, and opening what an earlier version kept.
import test_tabs { css, open_tab }
import ./helpers {
  audit_with_handles, choose_example, drawn_curve, edited_curve, enter, first_curve,
}

with test_tabs

test "the audit outlasts a reload" {
  tab = open_tab("/")
  enter(tab, "Size of handle 3", "70")
  tab.type("Browser", "Firefox")
  tab.reload()
  expect drawn_curve(tab) == edited_curve and tab.is_visible("133%")
}

test "two tabs share one audit, and neither can undo the other's work" {
  (first, second) = (open_tab("/"), open_tab("/"))
  enter(first, "Size of handle 3", "70")
  enter(second, "Required enlargement", "150")
  expect drawn_curve(second) == edited_curve and first.value("Required enlargement") == "150"
  expect first.is_disabled("Undo")
}

test "the page goes on working when nothing can be saved" {
  tab = open_tab("/")
  tab.set_storage_full(true)
  enter(tab, "Size of handle 3", "70")
  expect drawn_curve(tab) == edited_curve
}

test "the browser's storage can't bring in more handles than a curve may have" {
  count = each(16, 17)
  tab = open_tab("/")
  tab.store(each(:unsent, :local), "audit", audit_with_handles(count))
  tab.reload()
  expect tab.count(css(".grip")) == if count == 16 { 16 } else { 4 }
}

test "an audit that an earlier version saved is opened, and then gives way to its changes" {
  tab = open_tab("/")
  tab.store(:local, "audit", audit_with_handles(1))
  tab.reload()
  enter(tab, "Size of handle 1", "18")
  tab.click("Undo")
  expect drawn_curve(tab) == "M0 16 L1 16 H3840"
  tab.click("Redo")
  tab.reload()
  expect drawn_curve(tab) == "M0 18 L1 18 H3840"
}

test "it also gives way to the first example, which is what the page has with nothing saved" {
  tab = open_tab("/")
  tab.store(:local, "audit", audit_with_handles(1))
  tab.reload()
  choose_example(tab, "A magazine with big headlines")
  tab.click("Replace")
  tab.reload()
  expect drawn_curve(tab) == first_curve
}

const unreadable = "Your saved audit couldn't be read, so this is a different one."

test "the page says so if the saved audit can't be read" {
  tab = open_tab("/")
  tab.store(:unsent, "audit", audit_with_handles(17))
  tab.reload()
  expect tab.is_visible(unreadable)
}

test "whatever is saved in either area, it's opened or else reported, until the next change" {
  set_time_limit(120s)
  (tab, whole) = (open_tab("/"), audit_with_handles(1))
  area: test_tabs.TabStorageArea = each(:unsent, :local)
  for text in [
    whole,
    whole.replace("640", "64"),
    whole.replace("body", "h5"),
    whole.replace("]", ""),
  ] {
    tab.store(area, "audit", text)
    tab.reload()
    expect tab.is_visible(unreadable) == (drawn_curve(tab) != "M0 16 L1 16 H3840")
  }

  enter(tab, "Size of handle 1", "18")
  expect not tab.is_visible(unreadable)
}
