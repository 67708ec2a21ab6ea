// A sample page in the probe's window, before and after zooming, with each style's figures.
import ../rules/audit { Style }
import ../rules/check
import ../rules/curve { Zoom }
import ../rules/wording { rounded }
import ../state/probe
import ../state/workspace
import ./number_field { NumberField }

// A narrower window than this is drawn narrower, and a wider one is scaled down to fit.
const full_frame = 960

table sample(style: Style) -> Str {
  :h1      => "The tide is turning"
  :h2      => "A harbor town rebuilds"
  :h3      => "After the storm"
  :h4      => "The first winter"
  :body    => "The ferry leaves at six, and the bakery has been open for an hour."
  :caption => "The north pier at dawn."
}

pub view Reader() {
  <header>
    <h2>"What a reader sees"</h2>
    <Controls/>
  </header>
  <div class="comparison">
    <Frame zoom={100}/>
    <Frame zoom={probe.zoom}/>
    <ul>
      for style in workspace.subject.styles() { <Growth style={style}/> }
    </ul>
  </div>
}

view Controls() {
  widths = workspace.requirement.widths

  <div class="controls">
    "In a window of"
    <input
      type="range"
      aria-label="Slide the window's width"
      min={widths.from}
      max={widths.to}
      value={probe.window}
      on.input={probe.look_at(value, probe.picked_zoom)}
    />
    <NumberField
      class="width"
      label="Window width"
      takes={:width}
      value={probe.window}
      on.change={probe.look_at(value, probe.picked_zoom)}
    />
    "px, at"
    <select
      aria-label="Zoom"
      value={probe.picked_zoom}
      on.change={probe.look_at(probe.window, value)}
    >
      <option value="">"the best zoom"</option>
      for zoom in workspace.requirement.zooms { <option value={zoom}>"{zoom}%"</option> }
    </select>
  </div>
}

view Frame(zoom: Zoom) {
  scale = 100.0 / F64(max(probe.window, full_frame))

  <figure>
    <figcaption>
      if zoom == 100 { "No zoom" } else { "Zoomed to {zoom}%" }
    </figcaption>
    <div class="sheet" style.width="{F64(probe.window) * scale}%" aria-hidden="true">
      for style in workspace.subject.styles() {
        size = workspace.subject.curve(style).seen_size(probe.window, zoom).pixels()
        <p
          class="style-{style.name}"
          class.heading={style.is_heading}
          style.font-size="{size * scale}cqw"
        >
          {sample(style)}
        </p>
      }
      body_size = workspace.subject.curve(:body).seen_size(probe.window, zoom).pixels()
      <div class="more-text" style.font-size="{body_size * scale}cqw"></div>
    </div>
  </figure>
}

// The bar's mark is the required enlargement, which is halfway along.
view Growth(style: Style) {
  shape = workspace.subject.curves.get(style) else return
  (before, after) = (shape.seen_size(probe.window), shape.seen_size(probe.window, probe.zoom))
  percent = check.enlargement(shape, probe.window, probe.zoom)
  required = workspace.requirement.enlargement

  <li class="growth">
    <span><b>{style.label}</b> " {rounded(before.pixels())} → {rounded(after.pixels())} px"</span>
    <strong class={if percent < required { "fails" } else { "passes" }}>
      if percent < required { "only {percent}%" } else { "{percent}%" }
    </strong>
    <div class="bar">
      <div
        class={if percent < required { "fails" } else { "passes" }}
        style.width="{min(percent * 50 / required, 100)}%"
      ></div>
    </div>
  </li>
}
