// The map, and the gestures that move the listener over it.
import browser
import extra/gestures
import extra/zoomable/buttons { Buttons }
import ../invent/atlas { Place }
import ../rules/camera { closest_span, widest_span }
import ../paint/colors
import ../rules/land { Point, middle_of }
import ../rules/petition { Petition }
import ../rules/takes { Take }
import ../state/calendar
import ../state/county
import ../state/listener
import ../state/pencil
import ../state/recorder
import ../state/viewpoint
import ../state/warden
import ../state/woods
import ./layers { InkLayer, LandLayer, SongLayer }
import ./readout { Readout }
import ./toolbar { ToolbarSlot }

var pointers = gestures.Pointers.new()

pub view CountyMap() {
  <div class="map">
    <div
      id="map"
      class="surface"
      class.drawing={pencil.is_drawing}
      role="application"
      aria-label="Map of {county.atlas.name}. The arrow keys walk, and plus and minus zoom."
      tabindex="0"
      on.mount={measure(element)}
      on.pointerdown={press(event)}
      on.pointermove={move(event)}
      on.pointerup={lift(event)}
      on.pointercancel={cancel(event)}
      on.pointerleave={pencil.point_at(none)}
      on.wheel.prevent={viewpoint.follow(gestures.wheel(event, always_zooms: true))}
      on.keydown={press_key(event)}
    >
      <LandLayer/>
      <InkLayer/>
      <SongLayer/>
      for i, reserve in woods.reserves key i {
        if reserve.year <= calendar.year { <Square class="reserve" corners={reserve.corners()}/> }
      }
      if warden.plan is some(plan) { <Square class="planned" corners={plan.corners()}/> }
      for place in county.atlas.places key place.name {
        if place.since <= calendar.year { <PlaceName place={place}/> }
      }
      for i, taken in recorder.duets_recorded key i { <Pin taken={taken}/> }
      for i, petition in recorder.petitions key i { <PetitionMark petition={petition}/> }
    </div>
    <Readout/>
    <ToolbarSlot place={:on_map}/>
    <Buttons
      can_zoom_in={viewpoint.camera.span > closest_span}
      can_zoom_out={viewpoint.camera.span < widest_span}
      on.zoom={zoom(value)}
    />
  </div>
}

fn measure(element: HTMLElement) {
  ResizeObserver(_ => viewpoint.resize(F64(element.client_width), F64(element.client_height)))
    .observe(element)
}

// The button "Show all" sends a factor of 0.
fn zoom(factor: F64) {
  if factor == 0.0 { viewpoint.show_whole_county() } else { viewpoint.zoom_by(factor) }
}

// One pointer draws if the pencil is out. A second finger turns the stroke into a pinch.
fn press(event: PointerEvent) {
  if event.button != 0 { return }
  @pointers.press(event)
  if pencil.is_drawing and @pointers.count() == 1 {
    pencil.point_at((event.x, event.y))
    pencil.start_stroke(listener.ear.at)
  } else {
    pencil.point_at(none)
    pencil.abandon_stroke()
  }
}

fn move(event: PointerEvent) {
  motion = @pointers.move(event)
  if pencil.is_drawing and @pointers.count() <= 1 {
    pencil.point_at((event.x, event.y))
    pencil.extend_stroke(listener.ear.at)
  } else if motion is some(step) {
    viewpoint.follow(step)
  }
}

fn lift(event: PointerEvent) {
  is_tap = @pointers.lift(event)
  if pencil.is_drawing {
    pencil.finish_stroke()
  } else if is_tap {
    viewpoint.walk_to(viewpoint.lens.point_under(event.x, event.y))
  }
}

fn cancel(event: PointerEvent) {
  @pointers.cancel(event)
  pencil.abandon_stroke()
}

fn press_key(event: KeyEvent) {
  if event.key == " " and pencil.is_drawing {
    event.prevent_default()
    return pencil.dab(listener.ear.at)
  }

  frame = viewpoint.lens.frame
  motion = gestures.key(event, frame.width, frame.height) else return
  event.prevent_default()
  pencil.point_at(none)
  if event.key == "0" { return viewpoint.show_whole_county() }

  // The usual step is long enough to cross a duet without stopping in it.
  viewpoint.follow(gestures.Motion { ..motion, dx: motion.dx * 0.4, dy: motion.dy * 0.4 })
}

view PlaceName(place: Place) {
  (x, y) = viewpoint.lens.pixel_of(place.at)

  <span class="place place-{place.feature.name}" style.left="{x}px" style.top="{y}px">
    {place.name}
  </span>
}

view Pin(taken: Take) {
  (x, y) = viewpoint.lens.pixel_of(middle_of(taken.spot))

  <span class="pin" style.left="{x}px" style.top="{y}px">"♫ {taken.year}"</span>
}

view PetitionMark(petition: Petition) {
  at = middle_of(petition.spot)
  corners = (Point { x: at.x - 0.5, y: at.y - 0.5 }, Point { x: at.x + 0.5, y: at.y + 0.5 })
  (x, y) = viewpoint.lens.pixel_of(Point { x: at.x, y: at.y + 0.5 })
  glow = colors.glow(petition.species)

  <Square class="petition" corners={corners} style.border-color={glow}/>
  <span class="plea" style.left="{x}px" style.top="{y}px" style.color={glow}>
    if recorder.granted.has(petition) { "♫ " }
    "{petition.species.title}, {petition.decade()}s"
  </span>
}

view Square(corners: (Point, Point), ...div) {
  (left, top) = viewpoint.lens.pixel_of(corners.0)
  (right, bottom) = viewpoint.lens.pixel_of(corners.1)

  <div
    class="square"
    style.left="{left}px"
    style.top="{top}px"
    style.width="{right - left}px"
    style.height="{bottom - top}px"
    ...
  ></div>
}
