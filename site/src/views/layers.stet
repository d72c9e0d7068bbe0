// The map's canvases. Each is painted only when what it shows has changed, or has been wiped.
import browser
import ../paint/cicadas
import ../paint/landscape { Landscape, Scene }
import ../paint/pen { pen_for }
import ../paint/ring
import ../paint/washes
import ../state/bookmark
import ../state/calendar
import ../state/charts
import ../state/county
import ../state/listener
import ../state/pencil
import ../state/viewpoint
import ../state/woods

// A browser that resets its graphics gives each canvas back blank, in its own time.
var wipes = 0

view Layer(...canvas) {
  <canvas aria-hidden="true" on.mount={element.on_contextrestored(_ => @wipes += 1)} ...></canvas>
}

pub view LandLayer() {
  var landscape = Landscape()

  task watch_picture {
    loop {
      _ = await @landscape.picture.next_contextrestored()
      @landscape.forget_picture()
      @wipes += 1
    }
  }

  task paint_land {
    restart on viewpoint.lens, calendar.year, county.number, woods.reserves, @wipes

    await next_draw()
    canvas = document.element("canvas#land")
    scene = Scene { atlas: county.atlas, reserves: woods.reserves, land: woods.with_reserves.land }
    @landscape.paint(canvas, viewpoint.lens, scene, calendar.year)
  }

  <Layer id="land"/>
}

pub view InkLayer() {
  live foremost = pencil.subject else bookmark.unfolded

  task paint_ink {
    restart on viewpoint.lens, charts.washes, @foremost, @wipes

    await next_draw()
    pen = pen_for(document.element("canvas#ink"), viewpoint.lens) else return
    for wash in charts.washes {
      washes.paint(
        pen,
        wash,
        @foremost == wash.species,
        listener.ear.closeness,
        1.0 / viewpoint.lens.scale(),
      )
    }
  }

  <Layer id="ink"/>
}

live is_quiet =
  listener.choruses.is_empty() and listener.insects.is_empty() and charts.in_song.is_empty()

// This one moves for as long as anything sings.
pub view SongLayer() {
  task paint_songs {
    restart on viewpoint.lens,
      listener.ear,
      calendar.year,
      county.number,
      woods.reserves,
      @is_quiet,
      @wipes

    await next_draw()
    loop {
      is_still = viewpoint.prefers_stillness()
      paint_song(if is_still { 0.0 } else { window.performance.now() / 1000.0 })
      if is_still or @is_quiet { return }
      _ = await Window.next_frame()
    }
  }

  <Layer id="song"/>
}

fn paint_song(seconds: F64) {
  pen = pen_for(document.element("canvas#song"), viewpoint.lens) else return
  pixel = 1.0 / viewpoint.lens.scale()
  pen.global_alpha = 1.0 - listener.ear.closeness
  for (species, spots) in charts.in_song {
    washes.paint_sparks(pen, species, spots, seconds, pixel)
  }

  pen.global_alpha = 1
  cicadas.paint(pen, listener.insects, listener.ear, seconds)
  ring.paint(pen, listener.ear, listener.choruses, seconds, pixel)
}
