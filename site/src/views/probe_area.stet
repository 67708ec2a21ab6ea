// A box in which a press or a drag moves the probe. With no zoom, the probe takes the best one.
import ../rules/curve { Zoom }
import ../rules/plot { Axes }
import ../state/probe

pub view ProbeArea(axes: Axes, zoom: Zoom? = none, children: view(), ...div) {
  var is_pressed = false

  fn look(event: PointerEvent) {
    if @is_pressed { probe.look_at(axes.width_at(event.x / event.width), zoom) }
  }

  <div
    on.pointerdown={
      @is_pressed = event.button == 0
      look(event)
    }
    on.pointermove={look(event)}
    on.lostpointercapture={@is_pressed = false}
    ...
  >
    children()
  </div>
}
