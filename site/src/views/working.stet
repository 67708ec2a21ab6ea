// The sum behind the probe's reading, step by step.
import ../rules/check
import ../rules/wording { rounded }
import ../state/probe
import ../state/workspace

pub view Working() {
  if probe.zoom == 100 { return }

  plain = workspace.shape.seen_size(probe.window).pixels()
  zoomed = workspace.shape.seen_size(probe.window, probe.zoom).pixels()
  percent = check.enlargement(workspace.shape, probe.window, probe.zoom)

  <aside class="working">
    <h3>"How {probe.zoom}% zoom gives {percent}%"</h3>
    <ol>
      <li>"In a {probe.window} px window, the text is " <b>"{rounded(plain)} px"</b> "."</li>
      <li>
        "Zoom narrows the page to {rounded(probe.page_width)} px, where the curve says "
        <b>"{rounded(probe.page_size)} px"</b> "."
      </li>
      <li>"Magnified, that's " <b>"{rounded(zoomed)} px"</b> " on the screen."</li>
    </ol>
    <p class="hint">"Press the chart or the map to try another."</p>
  </aside>
}
