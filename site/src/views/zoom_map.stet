// The chosen style's real enlargement, with a row for each zoom and the chart's widths across.
import ../rules/check
import ../rules/curve { Zoom }
import ../rules/heat { Level }
import ../rules/plot { Axes }
import ../rules/ranges { covers }
import ../state/probe
import ../state/workspace
import ./probe_area { ProbeArea }

pub view ZoomMap(axes: Axes) {
  <header>
    <h2>"What each zoom really gives"</h2>
    <Legend/>
  </header>
  <div class="map track">
    <Lane axes={axes} label="Any" zoom={none}>
      <path class="any-passes" d={plot.boxes_of([workspace.requirement.widths])}/>
      <path class="all-fail" d={plot.boxes_of(workspace.findings.zoom_fails)}/>
    </Lane>
    for zoom in workspace.requirement.zooms.reversed() {
      <Lane axes={axes} label="{zoom}%" zoom={zoom}><Patches zoom={zoom}/></Lane>
    }
  </div>
}

view Patches(zoom: Zoom) {
  live patches = heat.row(workspace.shape, zoom, workspace.requirement)

  for patch in @patches {
    <path class="level-{patch.level.name}" d={plot.boxes_of(patch.widths)}/>
  }
}

// A lane with no zoom is the verdict of them all.
view Lane(axes: Axes, label: Str, zoom: Zoom?, children: view()) {
  left = axes.across(probe.window)

  <ProbeArea
    axes={axes}
    zoom={zoom}
    class="lane"
    class.overall={zoom is none}
    class.current={zoom == probe.zoom}
    data-zoom={zoom}
  >
    <span class="zoom">{label}</span>
    <svg viewBox="0 0 {axes.right} 1" preserveAspectRatio="none" aria-hidden="true">children()</svg>
    <div class="probe" class.flipped={left > 80.0} style.left="{left}%">
      <span class="reading">
        match zoom {
          some(level) => "{check.enlargement(workspace.shape, probe.window, level)}%"
          none if covers(workspace.findings.zoom_fails, probe.window) => "fails"
          none => "enough"
        }
      </span>
    </div>
  </ProbeArea>
}

view Legend() {
  required = workspace.requirement.enlargement

  <ul class="legend hint" aria-label="Real enlargement">
    for i, level in Level.all key i {
      <li class="level-{level.name}">
        match Level.all.get(i + 1) {
          some(_) if level is :shrinks => "Shrinks"
          some(next) => "{level.floor(required)}–{next.floor(required) - 1}%"
          none => "{level.floor(required)}% or more"
        }
      </li>
    }
    <li class="all-fail">"No zoom is enough"</li>
  </ul>
}
