// The audit that's open, the style that's being worked on, and what the check finds.
import extra/undo { History }
import widgets/toasts
import ../rules/audit { Audit, Style }
import ../rules/check
import ../rules/curve { Curve }
import ../rules/grips
import ../rules/ranges { Width }
import ./saving

var history = History<Audit>.new()
var chosen_style = Style.h1

// The chosen style's curve during a drag. It becomes one step of the history when it's let go, and
// any other change drops it.
var draft: Curve? = none

live saved = saving.saved_audit(on.outside_change: end_history())
pub live is_unreadable = @saved.is_unreadable

// `kept` is the audit without the draft, and `subject` is with it. The tables and the CSS follow
// `kept`, since laying them out at each move would slow a drag.
pub live kept: Audit = @saved.value
pub live style = if @kept.curves.has(@chosen_style) { @chosen_style } else { Style.body }
pub live subject = if @draft is some(draft) { @kept.with_curve(@style, draft) } else { @kept }
pub live shape: Curve = @subject.curve(@style)
pub live kept_shape: Curve = @kept.curve(@style)
pub live requirement = @kept.requirement
pub live all_findings = Map.of(@subject.styles(), each => (each, check.findings(@subject, each)))
pub live findings = @all_findings.get(@style) else panic("every style is checked")
pub live has_draft = @draft is not none
pub live can_undo = @history.can_undo()
pub live can_redo = @history.can_redo()

pub fn choose(next: Style) {
  drop_draft()
  @chosen_style = next
}

pub fn set_audit(next: Audit) {
  drop_draft()
  if next == @kept { return }
  @history.record(@kept)
  @saved.set(next)
}

pub fn set_shape(next: Curve) { set_audit(@kept.with_curve(@style, next)) }

pub fn change_shape(change: fn(edit Curve)) {
  var next: Curve = copy @kept_shape
  change(edit next)
  set_shape(next)
}

pub fn add_handle(width: Width) {
  var next: Curve = copy @kept_shape
  grips.add_handle(edit next, width) catch refusal {
    match refusal {
      :taken => toasts.show("There's already a handle at {width} px.")
      :full => toasts.show("A curve can have up to {curve.max_handles} handles.")
    }
  }

  set_shape(next)
}

pub fn set_draft(next: Curve) { @draft = next }

pub fn keep_draft() {
  if @draft.take() is some(dragged) { set_shape(dragged) }
}

pub fn drop_draft() { @draft = none }

// During a drag, it's only the drag that's undone.
pub fn step_back() {
  if @draft.take() is not none { return }
  var restored = copy @kept
  if @history.undo(edit restored) { @saved.set(restored) }
}

pub fn step_forward() {
  drop_draft()
  var restored = copy @kept
  if @history.redo(edit restored) { @saved.set(restored) }
}

// Once the audit has changed from outside this tab, Undo here would erase that work.
fn end_history() {
  drop_draft()
  @history.clear()
}
