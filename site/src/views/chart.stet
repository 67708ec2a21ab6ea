// The curves of font size against page width, over the widths where the chosen style fails.
import ../rules/plot { Axes }
import ../rules/ranges { Range }
import ../rules/wording
import ../state/probe
import ../state/suggestions
import ../state/workspace
import ./grip_buttons { GripButtons }
import ./probe_area { ProbeArea }

pub view Chart(axes: Axes) {
  <header>
    <h2>"Font size at each width"</h2>
    <p id="chart-help" class="hint">
      "Drag a handle, or use the arrow keys. J toggles its jump, and Delete removes it. Double-click to add one."
    </p>
  </header>
  <ProbeArea
    axes={axes}
    id="chart"
    class="chart track style-{workspace.style.name}"
    tabindex="-1"
    on.dblclick={workspace.add_handle(axes.width_at(event.x / event.width))}
  >
    <Grid axes={axes}/>
    for range in workspace.findings.zoom_fails key range.from {
      <Band axes={axes} range={range} class="hatched fails"/>
    }
    for range in workspace.findings.below_body key range.from {
      <Band axes={axes} range={range} class="hatched too-small"/>
    }
    <Curves axes={axes}/>
    <ProbeMarks axes={axes}/>
    <GripButtons axes={axes}/>
  </ProbeArea>
}

view Band(axes: Axes, range: Range, ...div) {
  <div
    class="band"
    style.left="{axes.across(range.from)}%"
    style.width="{axes.span(range)}%"
    ...
  ></div>
}

view Grid(axes: Axes) {
  <div class="grid" aria-hidden="true">
    <Band axes={axes} range={workspace.requirement.widths} class="checked"/>
    for size in axes.size_ticks() {
      <div class="size-tick" style.bottom="{axes.up(F64(size))}%"><span>"{size} px"</span></div>
    }
    for width in axes.width_ticks() {
      <div class="width-tick" style.left="{axes.across(width)}%"><span>"{width}"</span></div>
    }
  </div>
}

view Curves(axes: Axes) {
  <svg
    viewBox="0 0 {axes.right} {axes.top}"
    preserveAspectRatio="none"
    role="img"
    aria-label="Each style's font size against the page's width"
  >
    for style, shape in workspace.subject.curves if style != workspace.style {
      <path class="other style-{style.name}" d={plot.path_of(shape)}/>
    }
    if suggestions.previewed is some(offer) {
      <path class="suggested" d={plot.path_of(offer.shape)}/>
    }
    <path class="chosen" d={plot.path_of(workspace.shape)}/>
  </svg>

  body_size = workspace.subject.curve(:body).seen_size(axes.right).pixels()

  <span class="body-label" style.bottom="{axes.up(body_size)}%" aria-hidden="true">"Body"</span>
}

// Marks the probe's window, and the narrower page that zoom turns it into.
view ProbeMarks(axes: Axes) {
  right = axes.across(probe.window)
  left = right * 100.0 / F64(probe.zoom)

  <div
    class="narrowing"
    class.flipped={left > 50.0}
    style.left="{left}%"
    style.width="{right - left}%"
  >
    <span>
      "At {probe.zoom}%, {probe.window} px acts as {wording.rounded(probe.page_width)} px"
    </span>
    <div class="spot" style.left="0%" style.bottom="{axes.up(probe.page_size)}%"></div>
    <div
      class="spot"
      style.left="100%"
      style.bottom="{axes.up(workspace.shape.seen_size(probe.window).pixels())}%"
    ></div>
  </div>
}
