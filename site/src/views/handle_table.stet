// The chosen curve's handles as exact numbers. Whatever a drag can do can be typed here.
import fields
import icons { Icon }
import extra/data_table
import widgets/toasts
import ../rules/curve { Handle }
import ../rules/grips
import ../rules/ranges { Width }
import ../rules/wording
import ../state/workspace
import ./number_field { NumberField }

data HandleRow { index: Size }
HandleRow is fields.Fields

pub view HandleTable() {
  live columns = [
    data_table.column("width", "Width, px", has_data: false),
    data_table.column("jump", "Jumps from", has_data: false),
    data_table.column("size", "Size, px", has_data: false),
    data_table.actions_column("Remove"),
  ]
  live count = workspace.kept_shape.handles.size
  live rows = List.filled_by(@count, index => HandleRow { index })
  live table = data_table.table(@rows, row => "{row.index}", @columns, is_paged: false)

  <h2>"Handles of {workspace.style.label}"</h2>
  <data_table.Table
    table={@table}
    class="handles"
    label="Handles"
    cards={false}
    style.max-height="24rem"
    key={workspace.style}
  >
    view cell(row, field) {
      if workspace.kept_shape.handles.get(row.index) is some(handle) {
        <Cell index={row.index} handle={handle} field={field}/>
      }
    }
  </data_table.Table>
  <AddHandle/>
}

view Cell(index: Size, handle: Handle, field: Str) {
  name = "handle {index + 1}"

  match field {
    "width" => <NumberField
      label="Width of {name}"
      takes={:width}
      value={handle.width}
      on.change={set_width(index, value)}
    />
    "jump" => <NumberField
      label="Jump of {name}"
      takes={:size}
      placeholder="No jump"
      value={handle.jump_from}
      on.change={change_handle(index, it => it.jump_from = value)}
    />
    "size" => <NumberField
      label="Size of {name}"
      takes={:size}
      value={handle.size}
      on.change={change_handle(index, it => it.size = value)}
    />
    else => <button
      class="ghost icon"
      aria-label="Remove {name}"
      disabled={workspace.kept_shape.handles.size == 1}
      on.click={remove(index, event)}
    >
      <Icon name={icons.x}/>
    </button>
  }
}

// The button passes to the next handle, which the rest of a double click would take too.
fn remove(index: Size, event: PointerEvent) {
  if event.click_count > 1 { return }
  workspace.change_shape(shape => grips.remove_handle(edit shape, index))
}

fn change_handle(index: Size, change: fn(edit Handle)) {
  var handle = workspace.kept_shape.handles[index]
  change(edit handle)
  workspace.change_shape(shape => shape.set(index, handle))
}

fn set_width(index: Size, width: Width) {
  room = grips.room(workspace.kept_shape, index)
  if room.has(width) {
    workspace.change_shape(shape => grips.slide(edit shape, index, width))
  } else {
    toasts.show(
      "A handle can't pass its neighbors. This one has {wording.widths(room)}.",
      kind: :warning,
    )
  }
}

view AddHandle() {
  var typed: Width? = none

  fn add() {
    if @typed.take() is some(width) { workspace.add_handle(width) }
  }

  <form class="inline-form" on.submit={add()}>
    <label>
      "New handle's width"
      <NumberField
        id="new-width"
        label="New handle's width"
        takes={:width}
        required
        value={edit @typed}
        on.invalid={Window.focus("new-width")}
      />
    </label>
    <button>"Add handle"</button>
  </form>
}
