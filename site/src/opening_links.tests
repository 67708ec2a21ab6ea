import json
import test_tabs { BrowserTab, open_tab, wait }
import ./helpers { enter, link_to, saved_audit }
import ./rules/audit { Audit }
import ./rules/examples { Example }

with test_tabs

const question = "Replace your audit?"

fn requiring(enlargement: Int, example: Example = :magazine) -> Audit {
  var changed = example.audit()
  changed.requirement.enlargement = enlargement
  changed
}

const theirs = requiring(150, example: :careful)
const link = link_to(theirs)

fn is_open(tab: BrowserTab, subject: Audit) -> Bool {
  json.try_decode<Audit>(saved_audit(tab)) == subject
    and tab.value("Required enlargement") == "{subject.requirement.enlargement}"
}

fn open_link_over(saved: Audit?) -> BrowserTab {
  earlier = open_tab("/")
  earlier.store(:unsent, "audit", saved.map(subject => json.encode(subject)))
  earlier.close()
  open_tab(link)
}

// A killed browser starts with an older audit or none, and the latest is put back a moment later.
fn open_after_crash(older: Audit?, latest: Audit, delay: Duration) -> BrowserTab {
  tab = open_link_over(older)
  wait(delay)
  tab.store(:unsent, "audit", json.encode(latest))
  tab
}

test "whatever a crash left, and however late her work is back, a link asks and does as she says" {
  set_time_limit(120s)
  mine = requiring(131)
  older: Audit? = each(none, some(Example.poster.audit()), some(requiring(130)), some(theirs))
  (delay, replaces) = each((100ms, true), (100ms, false), (1m, true))
  tab = open_after_crash(older, mine, delay)
  expect tab.is_visible(question) and is_open(tab, mine)
  tab.click(if replaces { "Replace" } else { "Cancel" })
  expect is_open(tab, if replaces { theirs } else { mine })
  expect not tab.is_visible(question) and not tab.address().contains("audit")
  if replaces { tab.click("Undo") }
  expect is_open(tab, mine)
}

test "if what comes back is only an example, the link opens with no question" {
  tab = open_after_crash(none, Example.poster.audit(), 100ms)
  expect is_open(tab, theirs) and not tab.is_visible(question)
}

test "if she has answered before her work is back, she's asked again only if she took the link" {
  (tab, answer) = (open_link_over(requiring(130)), each("Replace", "Cancel"))
  tab.click(answer)
  if answer == "Replace" { enter(tab, "Required enlargement", "160") }
  tab.store(:unsent, "audit", json.encode(requiring(131)))
  expect is_open(tab, requiring(131)) and tab.is_visible(question) == (answer == "Replace")
}

test "a reload doesn't lose the question" {
  tab = open_after_crash(none, requiring(131), 100ms)
  tab.reload()
  tab.click("Replace")
  expect is_open(tab, theirs)
}

test "what she does in another tab doesn't bring a link back" {
  set_time_limit(120s)

  // Opening the link saves nothing if its audit is already hers.
  if each(false, true) { open_tab(link).close() }
  (tab, other) = (open_tab(link), open_tab("/"))
  enter(other, "Required enlargement", "160")
  expect is_open(tab, requiring(160, example: :careful)) and not tab.is_visible(question)
  enter(tab, "Required enlargement", "170")
  enter(other, "Required enlargement", "180")
  other.click("Undo")
  expect is_open(tab, requiring(170, example: :careful)) and not tab.is_visible(question)
}
