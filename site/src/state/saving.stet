// Keeps the audit in the browser, where all tabs share it.
import storage
import ../rules/audit { Audit }
import ../rules/examples { Example }
import ./recovery

// An outside change is another tab's, or is work that has come back after a crash.
pub helper saved_audit(on.outside_change) {
  // Of the browser's areas, only this one outlasts a crash.
  live latest = storage.slot(
    "audit",
    Example.magazine.audit(),
    area: :unsent,
    on.outside_change: note_outside_change(),
  )

  // Earlier versions of the page saved here. It stands in until the first change.
  live earlier = storage.slot("audit", Example.magazine.audit())

  pub live value: Audit = @latest.found else @earlier.value

  pub live is_unreadable =
    @latest.is_unreadable or (@latest.found is none and @earlier.is_unreadable)

  pub fn set(next: Audit) {
    recovery.stamp_save()
    @latest.set(next)
  }

  fn note_outside_change() {
    on.outside_change()
    recovery.reopen_link_if_recovered()
  }
}
