// Opens another audit, from the examples or from a link, and makes such links.
import browser
import router
import widgets/toasts
import ../rules/audit { Audit }
import ../rules/examples { Example }
import ../rules/links
import ./discarding
import ./recovery
import ./workspace

// The audit goes after the #, which a browser never sends to the site's host.
const link_prefix = "audit="

pub fn copy_link() {
  page_address = (window.origin + router.url).cut('#').0
  link = "{page_address}#{link_prefix}{links.encode(workspace.kept)}"
  if await Clipboard.write(link) {
    toasts.show("Copied a link that holds this whole audit.", kind: :success)
  } else {
    toasts.show("This browser wouldn't copy the link.", kind: :error)
  }
}

task open_link {
  restart on router.fragment()

  fragment = router.fragment()
  encoded = fragment.strip_prefix(link_prefix) else return
  recovery.forget_link()
  match links.decode(encoded) {
    some(shared) => if await open(shared) { recovery.remember_link(fragment) }
    none => toasts.show("That link is damaged, so it wasn't opened.", kind: :error)
  }

  // Otherwise a reload would offer the link again, in place of the work done since.
  router.replace("#")
}

pub action open_example(example: Example) {
  skip if running

  _ = await open(example.audit())
}

// Returns false if she keeps her own.
fn open(other: Audit) -> Bool {
  if not await discarding.may_open(other) { return false }
  workspace.set_audit(other)
  workspace.choose(other.styles()[0])
  true
}
