// The requirement, written as a sentence whose numbers can be changed.
import widgets/toasts
import ../rules/audit { Audit, Requirement }
import ../rules/browsers { Browser }
import ../rules/curve { Zoom }
import ../rules/ranges { Range, Width }
import ../rules/zoom_steps
import ../state/workspace
import ./number_field { NumberField }

pub view RequirementBar() {
  requirement = workspace.requirement
  widths = requirement.widths

  <section aria-label="Requirement">
    <p>
      "Text must reach"
      <NumberField
        label="Required enlargement"
        takes={:enlargement}
        value={requirement.enlargement}
        on.change={set_requirement(Requirement { ..workspace.requirement, enlargement: value })}
      />
      "%"
    </p>
    <p>
      "in windows of"
      <NumberField
        label="Narrowest window"
        takes={:width}
        value={widths.from}
        on.change={set_widths(value, widths.to)}
      />
      "to"
      <NumberField
        label="Widest window"
        takes={:width}
        value={widths.to}
        on.change={set_widths(widths.from, value)}
      />
      "px,"
    </p>
    <p>
      "by a zoom in"
      <select aria-label="Browser" value={workspace.kept.browser} on.change={set_browser(value)}>
        for choice in Browser.all { <option value={choice.name}>{choice.label}</option> }
      </select>
    </p>
    <div class="zooms" role="group" aria-label="Allowed zooms">
      for zoom in zoom_steps.choices(workspace.kept) {
        <button class="small" aria-pressed={requirement.zooms.has(zoom)} on.click={toggle(zoom)}>
          "{zoom}%"
        </button>
      }
    </div>
  </section>
}

fn set_requirement(requirement: Requirement) {
  workspace.set_audit(Audit { ..workspace.kept, requirement })
}

fn set_widths(from: Width, to: Width) {
  if from > to {
    toasts.show("The narrowest window can't be wider than the widest.", kind: :warning)
    return
  }

  set_requirement(Requirement { ..workspace.requirement, widths: Range { from, to } })
}

fn set_browser(browser: Browser) {
  workspace.set_audit(zoom_steps.with_browser(workspace.kept, browser))
}

fn toggle(zoom: Zoom) {
  workspace.set_audit(zoom_steps.with_toggled(workspace.kept, zoom))
}
