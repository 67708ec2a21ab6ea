// The chosen curve as CSS, and a field that reads a curve from CSS.
import extra/code_view
import widgets/toasts
import ../rules/audit { Style, Unit }
import ../rules/curve
import ../rules/from_css/font_size
import ../rules/from_css/tracing { Fit, Traced }
import ../rules/stylesheet
import ../rules/typed_selectors
import ../rules/wording
import ../state/workspace

pub view CssPanel() {
  <header>
    <h2>"{workspace.style.label} in CSS"</h2>
    <p class="hint">
      "These are exactly the sizes that were checked, "
      match workspace.kept.unit {
        :rem => "where 1rem is 16 px."
        :px => "in px to suit the site's root."
      }
    </p>
  </header>
  <code_view.Code
    text={stylesheet.write(
      workspace.kept.selector(workspace.style),
      workspace.kept_shape,
      workspace.kept.unit,
    )}
    title="{workspace.style.name}.css"
    line_numbers={false}
    wrap={true}
  />
  <label>
    "Selector"
    <input
      key={workspace.style}
      spellcheck="false"
      value={workspace.kept.selector(workspace.style)}
      on.change={set_selector(value)}
    />
  </label>
  <PasteForm key={workspace.style}/>
}

fn set_selector(typed: Str) {
  changed = typed_selectors.with_selector(workspace.kept, workspace.style, typed) catch refusal {
    toasts.show(wording.selector_refusal(refusal), kind: :warning)
    return
  }

  workspace.set_audit(changed)
}

table describe(fit: Fit) -> Str {
  :exact   => "The curve now follows that CSS."
  :rounded => "The curve follows that CSS, with its corners rounded to whole widths and its sizes to 0.01 px. In a close call, a whole failing range or the verdict may differ from the site's."
  :cut_off => "That CSS goes below 4 px or above 240 px, where the curve levels off instead. That can hide failures, so the verdict may differ from the site's."
}

// The check is exact, so the smallest difference from the CSS can turn its verdict.
claim every fit: Fit {
  describe(fit).contains("verdict may differ") == (fit is not :exact)
}

fn explain(refusal: font_size.Refusal, unit: Unit) -> Text {
  units = if unit is :rem { "px, rem and vw" } else { "px and vw" }
  match refusal {
    :rem =>
      "That has a rem in it, and 1rem may not be 16 px on this site. Use px, or read a stylesheet."
    :unreadable => "That couldn't be read. Use {units}, with calc(), clamp(), min(), max() and + - * /, for a curve of up to {curve.max_handles} handles."
  }
}

table example_in(unit: Unit) -> Str {
  :rem => "clamp(1.5rem, 0.5rem + 4vw, 5rem)"
  :px  => "clamp(24px, 8px + 4vw, 80px)"
}

// An exact paste leaves no mark in the audit, so its note goes by these.
var latest_pastes = Map<Style, Traced>()

view PasteForm() {
  var typed = ""

  // What was refused under one root may be read under another.
  var refused: (Text, Unit, font_size.Refusal)? = none

  live unit = workspace.kept.unit

  fn read_typed() {
    traced = font_size.read(@typed, @unit) catch refusal {
      @refused = (@typed, @unit, refusal)
      return
    }

    @refused = none
    @latest_pastes[workspace.style] = traced
    workspace.set_audit(workspace.kept.with_traced(workspace.style, traced))
  }

  <form class="inline-form" on.submit={read_typed()}>
    <label>
      "Paste a site's font-size"
      <input placeholder={example_in(@unit)} spellcheck="false" value={edit @typed}/>
    </label>
    <button>"Replace the curve"</button>
    <p class="hint" role="status">
      if @refused is some((text, unit, refusal)) and text == @typed and unit == @unit {
        <span class="fails">{explain(refusal, unit)}</span>
      } else if workspace.kept.marks.get(workspace.style) is some(mark) {
        {describe(mark)}
      } else if @latest_pastes.get(workspace.style) is some(traced)
          and traced.fit is :exact
          and traced.shape == workspace.kept_shape {
        {describe(traced.fit)}
      }
    </p>
  </form>
}
