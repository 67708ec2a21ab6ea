// The page's title, and the buttons that act on the whole audit.
import icons { Icon }
import widgets/menus
import ../rules/examples { Example }
import ../state/sharing
import ../state/workspace
import ./sheet_dialog { SheetButton }

pub view TopBar() {
  <header>
    <hgroup>
      <h1>"Fluid Text Zoom Check"</h1>
      <p class="muted">
        "Zooming in narrows the page, and fluid text shrinks with it. Find the widths where the reader loses."
      </p>
    </hgroup>
    <div class="row">
      <button
        class="ghost icon"
        aria-label="Undo"
        data-tip="Undo"
        disabled={not workspace.can_undo}
        on.click={workspace.step_back()}
      >
        <Icon name={icons.undo_2}/>
      </button>
      <button
        class="ghost icon"
        aria-label="Redo"
        data-tip="Redo"
        disabled={not workspace.can_redo}
        on.click={workspace.step_forward()}
      >
        <Icon name={icons.redo_2}/>
      </button>
      <SheetButton/>
      <menus.Menu class="ghost">
        view label() { "Examples" <Icon name={icons.chevron_down}/> }
        for example in Example.all {
          <menus.MenuItem on.click={sharing.open_example(example)}>{example.label}</menus.MenuItem>
        }
      </menus.Menu>
      <button class="ghost" on.click={await sharing.copy_link()}>
        <Icon name={icons.link}/>"Copy link"
      </button>
    </div>
  </header>
}
