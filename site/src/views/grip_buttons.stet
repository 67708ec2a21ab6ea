// The chosen curve's grips, which are moved by the pointer or by the keys.
import page
import ../rules/curve { Curve }
import ../rules/grips { Grip }
import ../rules/plot { Axes }
import ../rules/wording { plain }
import ../state/workspace

// A grip keeps its width or its size until the pointer has gone this far in that direction. So a
// click changes nothing, and dragging straight up doesn't shift a breakpoint.
const slack = 4.0

// The usual breakpoints are all multiples of this.
const width_step = 8.0

pub view GripButtons(axes: Axes) {
  for grip in grips.all(workspace.shape) key (grip.index, grip.is_before_jump) {
    <GripButton axes={axes} grip={grip}/>
  }
}

view GripButton(axes: Axes, grip: Grip) {
  var press: PointerEvent? = none

  fn is_held_by(event: PointerEvent) -> Bool { workspace.has_draft and @press?.id == event.id }

  fn hold(event: PointerEvent) {
    event.stop_propagation()
    if event.button != 0 or workspace.has_draft { return }
    @press = event
    workspace.set_draft(workspace.shape)
  }

  // A press takes the focus from a field, which enters what was typed there and so drops the draft.
  fn keep_holding() {
    if @press is not none and grips.all(workspace.shape).has(grip) {
      workspace.set_draft(workspace.shape)
    }
  }

  fn let_go(event: PointerEvent) {
    if is_held_by(event) { workspace.drop_draft() }
    if @press?.id == event.id { @press = none }
  }

  fn drag(event: PointerEvent) {
    if not is_held_by(event) { return }
    start = @press else return
    chart = page.rect("#chart") else return
    (right, up) = (event.client_x - start.client_x, start.client_y - event.client_y)

    var shape: Curve = copy workspace.kept_shape
    if right.abs() > slack {
      slid = F64(shape.handles[grip.index].width) + right * F64(axes.right) / chart.width
      snapped = (slid / width_step).round() * width_step
      grips.slide(edit shape, grip.index, snapped.to_int_clamped(0, axes.right))
    }

    if up.abs() > slack {
      raised = F64(grips.size_of(shape, grip)) + up * F64(axes.top) / chart.height
      grips.resize(edit shape, grip, grips.nearest_size(min(raised, F64(axes.top)), 0.5))
    }

    workspace.set_draft(shape)
  }

  width = workspace.shape.handles[grip.index].width
  size = grips.size_of(workspace.shape, grip)
  place = if grip.is_before_jump { "below" } else { "at" }

  <button
    class="plain grip"
    class.before-jump={grip.is_before_jump}
    style.left="{axes.across(width)}%"
    style.bottom="{axes.up(F64(size))}%"
    aria-label="{plain(size)} px {place} {width}"
    aria-describedby="chart-help"
    on.pointerdown={hold(event)}
    on.focus={keep_holding()}
    on.pointermove={drag(event)}
    on.pointerup={if is_held_by(event) { workspace.keep_draft() }}
    on.lostpointercapture={let_go(event)}
    on.dblclick={
      event.stop_propagation()
      toggle_jump(grip)
    }
    on.keydown={press_key(grip, event)}
  >
    <span>"{plain(size)}" <span class="detail">" px {place} {width}"</span></span>
  </button>
}

fn press_key(grip: Grip, event: KeyEvent) {
  if event.ctrl or event.meta or event.alt { return }
  steps = if event.shift { 10 } else { 1 }
  match event.key {
    "ArrowLeft" => nudge_width(grip, -steps)
    "ArrowRight" => nudge_width(grip, steps)
    "ArrowDown" => nudge_size(grip, -0.5 * F64(steps))
    "ArrowUp" => nudge_size(grip, 0.5 * F64(steps))
    "j" | "J" => toggle_jump(grip)
    "Delete" | "Backspace" =>
      workspace.change_shape(shape => grips.remove_handle(edit shape, grip.index))
    else => return
  }

  event.prevent_default()
}

fn nudge_width(grip: Grip, pixels: Int) {
  workspace.change_shape(shape => {
    width = shape.handles[grip.index].width + pixels
    grips.slide(edit shape, grip.index, width)
  })
}

fn nudge_size(grip: Grip, pixels: F64) {
  workspace.change_shape(shape => {
    size = grips.nearest_size(F64(grips.size_of(shape, grip)) + pixels, 0.01)
    grips.resize(edit shape, grip, size)
  })
}

fn toggle_jump(grip: Grip) {
  has_jump = workspace.shape.handles[grip.index].jump_from is not none
  workspace.change_shape(shape => grips.set_jump(edit shape, grip.index, not has_jump))
}
