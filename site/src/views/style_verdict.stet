// Whether the chosen style passes, and each range where it doesn't.
import ../rules/failures
import ../rules/readings
import ../rules/wording
import ../state/probe
import ../state/workspace

pub view StyleVerdict() {
  live listed = failures.list(workspace.subject, workspace.style)

  requirement = workspace.requirement
  is_clear = workspace.findings.is_clear()

  <h2
    id="outcome"
    tabindex="-1"
    class={if is_clear { "passes" } else { "fails" }}
    aria-live="polite"
  >
    {wording.outcome(workspace.kept, workspace.style, is_clear)}
  </h2>
  if wording.why_approximate(workspace.kept, workspace.style) is some(why) {
    <p class="caveat">{why}</p>
  }
  if is_clear {
    <p>
      "In every window of {wording.widths(requirement.widths)}, an allowed zoom takes it to {requirement.enlargement}% or more."
      if workspace.style.is_heading {
        " With no zoom, it's at least as large as body text in all of them."
      }
    </p>
    if readings.weakest(workspace.shape, requirement.widths, requirement.zooms) is some(closest) {
      <button
        class="plain closest passes"
        data-tip="Look at this width"
        on.click={probe.look_at(closest.window)}
      >
        <span class="problem">"Closest call"</span>
        <strong>"{closest.window} px"</strong>
        <span class="detail">
          "There the text reaches {closest.enlargement}%, by {closest.zoom}% zoom."
        </span>
      </button>
    }
  }
  for failure in @listed key failure.id() {
    <button
      class="plain failure"
      class.fails={failure.problem is :zoom_fails}
      class.too-small={failure.problem is :below_body}
      data-tip="Look at the worst width"
      on.click={probe.look_at(failure.worst)}
    >
      <span class="problem">{failure.problem.label}</span>
      <strong>{wording.widths(failure.widths)}</strong>
      <span class="detail">{failure.detail}</span>
    </button>
  }
}
