// The chosen curve as CSS.
import extra/code_view
import ../rules/stylesheet
import ../state/workspace

pub view CssPanel() {
  <header>
    <h2>"{workspace.style.label} in CSS"</h2>
    <p class="hint">"These are exactly the sizes that were checked, where 1rem is 16 px."</p>
  </header>
  <code_view.Code
    text={stylesheet.write(workspace.style.selector, workspace.shape)}
    title="{workspace.style.name}.css"
    line_numbers={false}
    wrap={true}
  />
}
