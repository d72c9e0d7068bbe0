// The map's canvases. Each is painted only when what it shows has changed.
import browser
import ../paint/cicadas
import ../paint/landscape { Landscape }
import ../paint/pen { pen_for }
import ../paint/ring
import ../state/listener

pub view LandLayer() {
  var landscape = Landscape()

  task paint_land {
    restart on listener.lens, listener.year, listener.county_number

    await next_draw()
    canvas = document.element("canvas#land")
    @landscape.paint(canvas, listener.lens, listener.atlas, listener.year)
  }

  <canvas id="land" aria-hidden="true"></canvas>
}

// This one moves for as long as anything sings.
pub view SongLayer() {
  task paint_songs {
    restart on listener.lens, listener.ear, listener.year, listener.county_number

    await next_draw()
    loop {
      is_still = listener.prefers_stillness()
      paint_song(if is_still { 0.0 } else { window.performance.now() / 1000.0 })
      if is_still or listener.choruses.is_empty() and listener.insects.is_empty() { return }
      _ = await Window.next_frame()
    }
  }

  <canvas id="song" aria-hidden="true"></canvas>
}

fn paint_song(seconds: F64) {
  pen = pen_for(document.element("canvas#song"), listener.lens) else return
  cicadas.paint(pen, listener.insects, listener.ear, seconds)
  ring.paint(pen, listener.ear, listener.choruses, seconds, 1.0 / listener.lens.scale())
}
