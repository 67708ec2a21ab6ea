// Asks before her own work is thrown away. Each of these is true if the change can go ahead.
import widgets/dialog
import ../rules/audit { Audit, Style }
import ../rules/own_work
import ./workspace

pub fn may_open(other: Audit) -> Bool {
  not own_work.is_lost_by_opening(workspace.kept, other)
    or await ask("Replace your audit?", "Replace")
}

pub fn may_accept(accepted: Audit) -> Bool {
  not own_work.is_lost_by_accepting(workspace.kept, accepted)
    or await ask("Replace the curves that you have?", "Replace")
}

pub fn may_remove(style: Style) -> Bool {
  not own_work.is_her_curve(workspace.kept, style)
    or await ask("Remove {style.label} and its curve?", "Remove")
}

fn ask(question: Str, accept: Str) -> Bool {
  detail = "Undo can bring it back for now, but not once you close or reload this page, or change the audit in another tab."
  await dialog.confirm(question, detail: detail, accept: accept)
}
