// Takes a whole stylesheet, and shows what it gives each style before anything changes.
import icons { Icon }
import extra/code_view
import widgets/combobox
import widgets/dialog
import ../rules/audit { Style }
import ../rules/from_css/survey { Outcome, Refusal, Survey }
import ../rules/wording
import ../state/discarding
import ../state/workspace

// The sheet is kept while the page is open, so that she can change it and read it again.
var css = ""

pub view SheetButton() {
  var is_open = false

  <button on.click={@is_open = true}><Icon name={icons.file_code}/>"Read a stylesheet"</button>
  if @is_open { <SheetDialog on.close={@is_open = false}/> }
}

table explain(refusal: Refusal) -> Text {
  :style_tag(line)  => "This can't be accepted, since it has a style tag on line {line}. Take the tags out."
  :selector         => "This can't be accepted until each style has a selector of its own."
  :body_not_checked => "This can't be accepted, since Body is not checked and headings are compared with it."
  :no_sizes         => "This can't be accepted, since no rule sizes the root or any style."
}

view SheetDialog(on.close) {
  var typed = workspace.kept.all_selectors()

  live source = survey.parse(@css)
  live found: Survey? = if @source is some(source) { survey.of(source, @typed) } else { none }
  live sized: List<Text> = @source?.sized_selectors() else []
  live refusal: Text? = match @found {
    none => "This can't be accepted, since the sheet has over {survey.max_characters.with_commas()} characters."
    some(found) => found.refusal().map(explain)
  }

  // The latest comes last, so it's the one that's refused if two are the same.
  fn set_selector(style: Style, text: Str) {
    @typed.retain((other, _) => other != style)
    @typed[style] = text
  }

  fn accept() {
    read = copy (@found else return)
    if not await discarding.may_accept(read.accepted(workspace.kept)) { return }

    // Another tab may have changed the requirement meanwhile.
    workspace.set_audit(read.accepted(workspace.kept))
    workspace.choose(workspace.kept.styles()[0])
    await on.close()
  }

  <dialog.Dialog class="reading" aria-label="Read a stylesheet" on.close={on.close()}>
    <h2>"Read a stylesheet"</h2>
    <div class="halves">
      <div class="source">
        <p class="hint">
          "Paste a site's CSS, minified or not. For each style, pick a selector or type to find one."
        </p>
        <SheetField/>
        if @source?.import_line is some(line) {
          <p class="caveat">
            "The @import on line {line} isn't followed. If that sheet sets sizes, paste it here too."
          </p>
        }
      </div>
      <ul>
        for style in Style.all {
          <li>
            <SelectorField
              style={style}
              text={@typed.get(style) else ""}
              sized={@sized}
              on.change={set_selector(style, value)}
            />
            if @found is some(found)
                and (not @css.is_empty() or found.outcome(style) is :refused(_)) {
              <Finding outcome={found.outcome(style)}/>
            }
          </li>
        }
      </ul>
    </div>
    <footer>
      <p role="status">
        if @refusal is some(refusal) and not @css.is_empty() {
          <span class="fails">{refusal}</span>
        } else {
          <span class="hint">
            "Accepting replaces all the styles, and leaves the requirement alone."
          </span>
        }
      </p>
      <button type="button" on.click={on.close()}>"Close"</button>
      <button class="primary" disabled={@refusal is not none} on.click={await accept()}>
        "Accept"
      </button>
    </footer>
  </dialog.Dialog>
}

// A browser takes many seconds to lay out a field that has this much in it.
fn is_bulky(text: Str) -> Bool {
  text.size > 4 * survey.max_characters or max(text.count("\n"), text.count("\r")) > 50_000
}

view SheetField() {
  fn paste(event: TextEvent) {
    if not is_bulky(event.text) { return }
    event.prevent_default()
    (from, to) = event.selection else (@css.size, @css.size)
    @css = @css[..from] + event.text + @css[to..]
  }

  if is_bulky(@css) {
    <p class="alert">"The sheet that you pasted is too big to show here."</p>
    <button type="button" autofocus on.click={@css = ""}>"Clear it"</button>
  } else {
    // The field keeps Tab for indenting until Escape is pressed, but that would close the dialog.
    <code_view.CodeField
      aria-label="Stylesheet"
      language="css"
      on.keydown.tab.prevent={Window.focus("selector-h1")}
      autofocus
      value={edit @css}
      on.paste={paste(event)}
      on.drop={paste(event)}
    />
  }
}

// A sheet can have many thousands of selectors, or of declarations for one style.
const max_options = 200
const max_deciders = 50

view SelectorField(style: Style, text: Str, sized: [Text], on.change: Text) {
  // Until she types, the list has them all.
  var search = ""

  live matches = sized.filter(selector => selector.lower_ascii().contains(@search))

  <label>
    {style.label}
    <combobox.Combobox
      id="selector-{style.name}"
      aria-label="Selector of {style.label}"
      spellcheck="false"
      text={text}
      options={@matches[..min(@matches.size, max_options)]}
      on.input={
        @search = value.trim().lower_ascii()
        on.change(value)
      }
      on.pick={
        @search = ""
        on.change(value)
      }
    >
      view row(selector) { {selector} }
    </combobox.Combobox>
  </label>
}

view Finding(outcome: Outcome) {
  <div class="finding">
    match outcome {
      :refused(refusal) => <p class="fails" role="alert">{wording.selector_refusal(refusal)}</p>
      :no_rule => <p class="muted">"It has no rule, so it's left out."</p>
      :not_checked(obstacle) => <p class="too-small">
        "Not checked, because {wording.reason(obstacle)}."
      </p>
      :traced(_, []) => <p>"It has no rule, so it inherits 16 px."</p>
      :traced(traced, deciders) => {
        <p>
          "Decided by {wording.lines(deciders.map(decider => decider.line))}."
          if traced.fit is not :exact { " Its curve is {traced.fit.label}." }
        </p>
        <div class="deciders">
          for i, decider in deciders[..min(deciders.size, max_deciders)] key i {
            <span>"{decider.line}"</span>
            <code>{decider.text}</code>
          }
        </div>
        if deciders.size > max_deciders {
          <p class="hint">"There are {(deciders.size - max_deciders).with_commas()} more."</p>
        }
      }
    }
  </div>
}
