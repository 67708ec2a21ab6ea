// A tab for each style, with its verdict.
import icons { Icon }
import widgets/menus
import widgets/tabs
import ../rules/audit { Style }
import ../rules/wording
import ../state/discarding
import ../state/workspace

pub view StyleTabs() {
  <div class="styles">
    <tabs.Tabs
      id="styles"
      aria-label="Text styles"
      items={workspace.subject.styles()}
      selected={workspace.style}
      on.select={workspace.choose(value)}
    >
      view label(style) {
        found = workspace.all_findings.get(style) else return
        <span class="name style-{style.name}">{style.label}</span>
        <span
          class="verdict"
          class.passes={found.is_clear()}
          class.fails={not found.zoom_fails.is_empty()}
          class.too-small={found.zoom_fails.is_empty() and not found.is_clear()}
        >
          <Icon name={if found.is_clear() { icons.circle_check } else { icons.circle_x }}/>
          {wording.verdict(found)}
        </span>
        // A mark lasts until a drag is let go, so the tabs keep their height during one.
        if wording.approximation(workspace.kept, style) is some(words) {
          <span class="caveat">{words}</span>
        }
      }
    </tabs.Tabs>
    <menus.Menu class="ghost">
      view label() { "Styles" <Icon name={icons.chevron_down}/> }
      for style in Style.all if style != :body {
        <menus.CheckboxItem checked={workspace.kept.curves.has(style)} on.click={toggle(style)}>
          {style.label}
        </menus.CheckboxItem>
      }
    </menus.Menu>
  </div>
}

action toggle(style: Style) {
  skip if running

  if workspace.kept.curves.has(style) {
    if not await discarding.may_remove(style) { return }

    // Another tab may have removed it meanwhile.
    if not workspace.kept.curves.has(style) { return }
  }

  workspace.set_audit(workspace.kept.with_style_toggled(style))
  if workspace.kept.curves.has(style) { workspace.choose(style) }
}
