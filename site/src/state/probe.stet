// The one window and zoom that the page is looking at closely.
import ../rules/curve { Zoom }
import ../rules/ranges { Width }
import ../rules/readings
import ./workspace

var chosen_window: Width = 1440
var chosen_zoom: Zoom? = none

pub live window: Width =
  @chosen_window.clamp(workspace.requirement.widths.from, workspace.requirement.widths.to)

pub live picked_zoom: Zoom? = workspace.requirement.zooms.first_where(zoom => zoom == @chosen_zoom)

// Until an allowed zoom is picked, it's whichever does most for the chosen style.
pub live zoom: Zoom = @picked_zoom
  else (readings.best(workspace.shape, @window, workspace.requirement.zooms)?.zoom else 100)

// The width that the zoomed page is laid out at, and the chosen curve's size there.
pub live page_width = F64(@window * 100) / F64(@zoom)
pub live page_size = workspace.shape.seen_size(@window, @zoom).pixels() * 100.0 / F64(@zoom)

pub fn look_at(width: Width, with_zoom: Zoom? = none) {
  @chosen_window = width
  @chosen_zoom = with_zoom
}
