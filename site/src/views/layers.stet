// The map's canvases. Each is painted only when what it shows has changed.
import browser
import ../paint/cicadas
import ../paint/landscape { Landscape, Scene }
import ../paint/pen { pen_for }
import ../paint/ring
import ../paint/washes
import ../state/charts
import ../state/journal
import ../state/listener
import ../state/pencil

pub view LandLayer() {
  var landscape = Landscape()

  task paint_land {
    restart on listener.lens, listener.year, listener.county_number, listener.reserves

    await next_draw()
    canvas = document.element("canvas#land")
    scene = Scene { atlas: listener.atlas, reserves: listener.reserves, land: listener.county.land }
    @landscape.paint(canvas, listener.lens, scene, listener.year)
  }

  <canvas id="land" aria-hidden="true"></canvas>
}

pub view InkLayer() {
  live foremost = pencil.subject else journal.unfolded

  task paint_ink {
    restart on listener.lens, charts.washes, @foremost

    await next_draw()
    pen = pen_for(document.element("canvas#ink"), listener.lens) else return
    for wash in charts.washes {
      washes.paint(
        pen,
        wash,
        @foremost == wash.species,
        listener.ear.closeness,
        1.0 / listener.lens.scale(),
      )
    }
  }

  <canvas id="ink" aria-hidden="true"></canvas>
}

live is_quiet =
  listener.choruses.is_empty() and listener.insects.is_empty() and charts.in_song.is_empty()

// This one moves for as long as anything sings.
pub view SongLayer() {
  task paint_songs {
    restart on listener.lens,
      listener.ear,
      listener.year,
      listener.county_number,
      listener.reserves,
      @is_quiet

    await next_draw()
    loop {
      is_still = listener.prefers_stillness()
      paint_song(if is_still { 0.0 } else { window.performance.now() / 1000.0 })
      if is_still or @is_quiet { return }
      _ = await Window.next_frame()
    }
  }

  <canvas id="song" aria-hidden="true"></canvas>
}

fn paint_song(seconds: F64) {
  pen = pen_for(document.element("canvas#song"), listener.lens) else return
  pixel = 1.0 / listener.lens.scale()
  pen.global_alpha = 1.0 - listener.ear.closeness
  for (species, spots) in charts.in_song {
    washes.paint_sparks(pen, species, spots, seconds, pixel)
  }

  pen.global_alpha = 1
  cicadas.paint(pen, listener.insects, listener.ear, seconds)
  ring.paint(pen, listener.ear, listener.choruses, seconds, pixel)
}
