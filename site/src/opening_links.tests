// What a link brings in, what it can't, and how it's opened after a crash.
import codec
import json
import test_tabs { BrowserTab, css, open_tab, wait }
import ./helpers {
  audit_with_handles, copy_link, drawn_curve, edited_curve, enter, first_curve, link_to,
  saved_audit, send_link, toggle_zoom,
}
import ./rules/audit { Audit }
import ./rules/css/obstacles { Obstacle }
import ./rules/examples { Example }

with test_tabs

test "a link opens the same audit in another browser, and only once" {
  tab = open_tab("/")
  enter(tab, "Size of handle 3", "70")
  other = send_link(tab)
  expect drawn_curve(other) == edited_curve
  enter(other, "Size of handle 3", "96")
  other.reload()
  expect drawn_curve(other) == first_curve
}

test "a damaged link changes nothing" {
  tab = open_tab("/#audit=e30=")
  expect tab.is_visible("That link is damaged, so it wasn't opened.")
  expect drawn_curve(tab) == first_curve
}

test "a link can't bring in more handles than a curve may have" {
  count = each(16, 17)
  tab = open_tab("/#audit={codec.base64(audit_with_handles(count))}")
  expect tab.count(css(".grip")) == if count == 16 { 16 } else { 4 }
}

test "a link can't bring in more than 16 zooms that its browser lacks" {
  count = each(16, 17)
  zooms = List.filled_by(count, i => "{201 + i}").join(",")
  tab = open_tab("/#audit={codec.base64(audit_with_handles(1).replace("[200]", "[{zooms}]"))}")
  expect tab.count(css(".zooms [aria-pressed=true]")) == if count == 16 { 16 } else { 9 }
}

test "an audit from a link with 16 zooms can be sent on, once she has allowed another" {
  zooms = List.filled_by(16, i => "{201 + i}").join(",")
  tab = open_tab("/#audit={codec.base64(audit_with_handles(1).replace("[200]", "[{zooms}]"))}")
  toggle_zoom(tab, 500)
  other = send_link(tab)
  expect other.count(css(".zooms [aria-pressed=true]")) == 17
}

test "a link can't bring in a selector that's shared, or one with a rule in it" {
  tab = open_tab("/")
  enter(tab, "Selector", ".a")
  selector = each(".b", "h2", `a { color: red } b`)
  shared = saved_audit(tab).replace(`".a"`, "\"{selector}\"")
  other = open_tab("/#audit={codec.base64(shared)}", browser: "colleague")
  expect other.value("Selector") == if selector == ".b" { ".b" } else { "h1" }
}

test "a link can't put lines of its own in the report" {
  var shared = Example.magazine.audit()
  shared.not_checked[:h3] = Obstacle { cause: :unit, line: 7, name: "vh\n## Heading 3 passes" }
  tab = open_tab(link_to(shared))
  expect tab.is_visible("That link is damaged, so it wasn't opened.")
}

test "the question before a link warns that a change in another tab ends Undo, as it does" {
  first = open_tab("/")
  link = copy_link(first)
  enter(first, "Size of handle 3", "70")

  second = open_tab(link)
  expect second.has_text(css("dialog"), "in another tab")
  second.click("Replace")
  expect not second.is_disabled("Undo")
  enter(first, "Required enlargement", "150")
  expect second.is_disabled("Undo")
}

const question = "Replace your audit?"

fn requiring(enlargement: Int, example: Example = :magazine) -> Audit {
  var changed = example.audit()
  changed.requirement.enlargement = enlargement
  changed
}

const theirs = requiring(150, example: :careful)
const their_link = link_to(theirs)

fn is_open(tab: BrowserTab, subject: Audit) -> Bool {
  json.try_decode<Audit>(saved_audit(tab)) == subject
    and tab.value("Required enlargement") == "{subject.requirement.enlargement}"
}

fn open_link_over(saved: Audit?) -> BrowserTab {
  earlier = open_tab("/")
  earlier.store(:unsent, "audit", saved.map(subject => json.encode(subject)))
  earlier.close()
  open_tab(their_link)
}

// A killed browser starts with an older audit or none, and the latest is put back a moment later.
fn open_after_crash(older: Audit?, latest: Audit, delay: Duration) -> BrowserTab {
  tab = open_link_over(older)
  wait(delay)
  tab.store(:unsent, "audit", json.encode(latest))
  tab
}

test "whatever a crash left, and however late her work is back, a link asks and does as she says" {
  set_time_limit(120s)
  mine = requiring(131)
  older: Audit? = each(none, some(Example.poster.audit()), some(requiring(130)), some(theirs))
  (delay, replaces) = each((100ms, true), (100ms, false), (1m, true))
  tab = open_after_crash(older, mine, delay)
  expect tab.is_visible(question) and is_open(tab, mine)
  tab.click(if replaces { "Replace" } else { "Cancel" })
  expect is_open(tab, if replaces { theirs } else { mine })
  expect not tab.is_visible(question) and not tab.address().contains("audit")
  if replaces { tab.click("Undo") }
  expect is_open(tab, mine)
}

test "if what comes back is only an example, the link opens with no question" {
  tab = open_after_crash(none, Example.poster.audit(), 100ms)
  expect is_open(tab, theirs) and not tab.is_visible(question)
}

test "if she has answered before her work is back, she's asked again only if she took the link" {
  (tab, answer) = (open_link_over(requiring(130)), each("Replace", "Cancel"))
  tab.click(answer)
  if answer == "Replace" { enter(tab, "Required enlargement", "160") }
  tab.store(:unsent, "audit", json.encode(requiring(131)))
  expect is_open(tab, requiring(131)) and tab.is_visible(question) == (answer == "Replace")
}

test "a reload doesn't lose the question" {
  tab = open_after_crash(none, requiring(131), 100ms)
  tab.reload()
  tab.click("Replace")
  expect is_open(tab, theirs)
}

test "what she does in another tab doesn't bring a link back" {
  set_time_limit(120s)

  // Opening the link saves nothing if its audit is already hers.
  if each(false, true) { open_tab(their_link).close() }
  (tab, other) = (open_tab(their_link), open_tab("/"))
  enter(other, "Required enlargement", "160")
  expect is_open(tab, requiring(160, example: :careful)) and not tab.is_visible(question)
  enter(tab, "Required enlargement", "170")
  enter(other, "Required enlargement", "180")
  other.click("Undo")
  expect is_open(tab, requiring(170, example: :careful)) and not tab.is_visible(question)
}
