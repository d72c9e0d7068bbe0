// The map's canvases. Each is painted only when what it shows has changed.
import browser
import ../paint/cicadas
import ../paint/ground
import ../paint/pen { pen_for }
import ../paint/ring
import ../paint/trees { Crowns }
import ../state/listener

pub view LandLayer() {
  var crowns = Crowns()

  task paint_land {
    restart on listener.lens, listener.year, listener.county_number

    await next_draw()
    canvas = document.element("canvas#land")
    pen = pen_for(canvas, listener.lens) else return
    spots = listener.lens.visible_spots()
    ground.paint(pen, listener.atlas, spots, listener.year)
    density = listener.lens.scale() * F64(canvas.width) / listener.lens.frame.width
    @crowns.paint(pen, listener.atlas.county.land, spots, listener.year, density)
  }

  <canvas id="land" aria-hidden="true"></canvas>
}

// This one moves for as long as anything sings.
pub view SongLayer() {
  task paint_songs {
    restart on listener.lens, listener.ear, listener.year, listener.county_number

    await next_draw()
    loop {
      is_still = listener.prefers_stillness()
      paint_song(if is_still { 0.0 } else { window.performance.now() / 1000.0 })
      if is_still or listener.choruses.is_empty() and listener.insects.is_empty() { return }
      _ = await Window.next_frame()
    }
  }

  <canvas id="song" aria-hidden="true"></canvas>
}

fn paint_song(seconds: F64) {
  pen = pen_for(document.element("canvas#song"), listener.lens) else return
  cicadas.paint(pen, listener.insects, listener.ear, seconds)
  ring.paint(pen, listener.ear, listener.choruses, seconds, 1.0 / listener.lens.scale())
}
