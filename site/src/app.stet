import widgets/dialog
import widgets/shortcuts { Command }
import widgets/tabs
import widgets/toasts
import widgets/tooltips
import ./rules/plot { Axes }
import ./state/workspace
import ./views/chart { Chart }
import ./views/css_panel { CssPanel }
import ./views/handle_table { HandleTable }
import ./views/offers { Offers }
import ./views/reader { Reader }
import ./views/requirement_bar { RequirementBar }
import ./views/style_tabs { StyleTabs }
import ./views/style_verdict { StyleVerdict }
import ./views/summary { Summary }
import ./views/top_bar { TopBar }
import ./views/working { Working }
import ./views/zoom_map { ZoomMap }

type Shortcut = undo | redo | cancel_drag

const commands = [
  Command { id: Shortcut.undo, label: "Undo", keys: "mod+z" },
  Command { id: Shortcut.redo, label: "Redo", keys: "mod+shift+z" },
  Command { id: Shortcut.cancel_drag, label: "Cancel a drag", keys: "escape" },
]

view Page() {
  var listener = shortcuts.Listener()

  // The axes don't follow a draft, so they hold still during a drag.
  live axes = Axes.fitting(workspace.kept, workspace.style)

  fn press_key(event: KeyEvent) {
    shortcut = @listener.press(event, commands) else return
    match shortcut {
      :undo => workspace.step_back()
      :redo => workspace.step_forward()
      :cancel_drag => workspace.drop_draft()
    }
  }

  <main class="app" on.keydown={press_key(event)}>
    <TopBar/>
    if workspace.is_unreadable {
      <p class="alert warning" role="alert">
        "Your saved audit couldn't be read, so this is a different one."
      </p>
    }
    <RequirementBar/>
    <StyleTabs/>
    <tabs.Panel id="styles" class="bench">
      <section class="panel"><Chart axes={@axes}/><ZoomMap axes={@axes}/></section>
      <section class="panel side-panel"><StyleVerdict/><Offers/><Working/></section>
      <section class="panel across"><Reader/></section>
      <div class="pair across">
        <section class="panel"><HandleTable/></section>
        <section class="panel"><CssPanel/></section>
      </div>
    </tabs.Panel>
    <section class="panel"><Summary/></section>
    <tooltips.Tooltips/>
    <dialog.ConfirmDialog/>
    <toasts.ToastList/>
  </main>
}
