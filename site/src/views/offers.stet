// The corrections for a failing style, each with the handles that it would move.
import ../rules/corrections { Correction }
import ../rules/wording
import ../state/suggestions
import ../state/workspace

pub view Offers() {
  if workspace.findings.is_clear() { return }

  <h3>"Suggested corrections"</h3>
  match suggestions.offers {
    none => <p class="hint">"Looking for sizes that pass…"</p>
    some([]) => <p>
      "There's nothing to suggest, since even text of a fixed size needs a zoom of {workspace.requirement.enlargement}%. Allow a higher zoom, or require less."
    </p>
    some(offers) => {
      for offer in offers { <Offer offer={offer}/> }
      <p class="hint">
        "Each passes this same check, and makes no other style fail. The dashed one is drawn on the chart."
      </p>
      <StillApproximate offer={offers[0]}/>
    }
  }
}

// The verdicts that a correction vouches for, and that would still rest on a mark.
view StillApproximate(offer: Correction) {
  chosen = workspace.style
  after = workspace.kept.with_curve(chosen, offer.shape)
  judged = after.styles().filter(style => style == chosen or (chosen == :body and style.is_heading))
  caveats = wording.approximations(after, judged)

  if not caveats.is_empty() { <p class="caveat">"Even then, {caveats.join(" ")}"</p> }
}

view Offer(offer: Correction) {
  live after = workspace.kept.with_curve(workspace.style, offer.shape)
  live cautions = wording.all_cautions(workspace.kept, @after, :suggested)

  fn apply() {
    workspace.set_shape(offer.shape)
    Window.focus("outcome")
  }

  is_previewed = suggestions.previewed?.direction == offer.direction

  <div
    class="offer"
    class.previewed={is_previewed}
    on.pointerenter={suggestions.preview(offer.direction)}
    on.focusin={suggestions.preview(offer.direction)}
  >
    <div>
      <h4>{offer.direction.label}</h4>
      <ul>
        for change in wording.changes(workspace.shape, offer.shape) { <li>{change}</li> }
      </ul>
      for caution in @cautions { <p class="caveat">{caution}</p> }
    </div>
    <button
      class="small"
      class.primary={is_previewed}
      aria-label="Apply: {offer.direction.label}"
      on.click={apply()}
    >
      "Apply"
    </button>
  </div>
}
