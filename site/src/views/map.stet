// The map, and the gestures that move the listener over it.
import browser
import extra/gestures
import extra/zoomable/buttons { Buttons }
import ../invent/atlas { Place }
import ../rules/camera { closest_span, widest_span }
import ../state/listener
import ./layers { LandLayer, SongLayer }
import ./readout { Readout }

var pointers = gestures.Pointers.new()

pub view CountyMap() {
  <div class="map">
    <div
      id="map"
      class="surface"
      role="application"
      aria-label="Map of {listener.atlas.name}. The arrow keys walk, and plus and minus zoom."
      tabindex="0"
      on.mount={measure(element)}
      on.pointerdown={if event.button == 0 { @pointers.press(event) }}
      on.pointermove={if @pointers.move(event) is some(motion) { listener.follow(motion) }}
      on.pointerup={
        if @pointers.lift(event) {
          listener.walk_to(listener.lens.point_under(event.x, event.y))
        }
      }
      on.pointercancel={@pointers.cancel(event)}
      on.wheel.prevent={listener.follow(gestures.wheel(event, always_zooms: true))}
      on.keydown={press_key(event)}
    >
      <LandLayer/>
      <SongLayer/>
      for place in listener.atlas.places key place.name {
        if place.since <= listener.year { <PlaceName place={place}/> }
      }
    </div>
    <Readout/>
    <Buttons
      can_zoom_in={listener.camera.span > closest_span}
      can_zoom_out={listener.camera.span < widest_span}
      on.zoom={listener.zoom(value)}
    />
  </div>
}

fn measure(element: HTMLElement) {
  ResizeObserver(_ => listener.resize(F64(element.client_width), F64(element.client_height)))
    .observe(element)
}

fn press_key(event: KeyEvent) {
  frame = listener.lens.frame
  motion = gestures.key(event, frame.width, frame.height) else return
  event.prevent_default()
  if event.key == "0" { return listener.zoom(0.0) }

  // The usual step is long enough to cross a duet without stopping in it.
  listener.follow(gestures.Motion { ..motion, dx: motion.dx * 0.4, dy: motion.dy * 0.4 })
}

view PlaceName(place: Place) {
  (x, y) = listener.lens.pixel_of(place.at)

  <span class="place place-{place.feature.name}" style.left="{x}px" style.top="{y}px">
    {place.name}
  </span>
}
