// Keeps a crash from dropping a link.
//
// What a crash took comes back a moment after the page opens, over whatever was saved meanwhile.
// Nothing says whether that's still to come, so a link can't wait for it. Instead, if her work
// takes a link's place, the link goes back in the address, and is opened again with the usual
// question.
import page
import router

// Every tab leaves a new stamp when it saves, which is how a recovery is told from another tab's
// change. This is the stamp as of this tab's last save, or of its opening.
const stamp_key = "last-save"
var own_stamp = Storage.get(:local, stamp_key)

// What follows the # in the latest link, if that link was opened.
var opened_link: Text? = none

pub fn stamp_save() {
  _ = Storage.set(:local, stamp_key, page.uuid())
  @own_stamp = Storage.get(:local, stamp_key)
}

pub fn remember_link(fragment: Str) { @opened_link = fragment }

pub fn forget_link() { @opened_link = none }

// This follows each change to the audit from outside this tab.
pub fn reopen_link_if_recovered() {
  is_recovery = Storage.get(:local, stamp_key) == @own_stamp
  if is_recovery and @opened_link is some(fragment) { router.replace("#{fragment}") }
}
