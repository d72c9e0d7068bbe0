// The land as a whole. From far off there are too many trees to paint for each frame of a drag, so
// the county is painted whole, and that picture is moved about.
import browser
import ../invent/atlas { Atlas }
import ../rules/camera { Lens }
import ../rules/land { Land, Spot, columns, every_spot, middle_of, rows, spots_around }
import ../rules/reserve { Reserve }
import ./ground
import ./pen { Pen, pen_for }
import ./trees { Crowns, growth_of }

// Pixels to a plot in that picture. It has a margin of one plot, for trees on the county line.
const picture_density = 32

// `land` is what the reserves make of the atlas's.
pub data Scene { atlas: read Atlas, reserves: [Reserve], land: read Land }

// `pictured` is the county's number, the reserves and the year that the picture shows.
pub type Landscape {
  crowns: Crowns,
  pub readonly picture: HTMLCanvasElement,
  pictured: (Int, List<Reserve>, Int)? = none,
}

pub fn Landscape.new() -> Landscape {
  picture = document.create_element("canvas")
  picture.width = (columns + 2) * picture_density
  picture.height = (rows + 2) * picture_density
  Landscape { crowns: Crowns(), picture }
}

pub fn Landscape.paint(edit self, canvas: HTMLCanvasElement, lens: Lens, scene: Scene, year: Int) {
  pen = pen_for(canvas, lens) else return
  density = lens.scale() * F64(canvas.width) / lens.frame.width
  if density > F64(picture_density) * 1.2 {
    return @paint_plots(pen, scene, lens.visible_spots(), year, density)
  }

  if @year_pictured(scene) != year { @paint_picture(scene, year) }
  pen.draw_image(@picture, -1, -1, columns + 2, rows + 2)
}

pub fn Landscape.forget_picture(edit self) { @pictured = none }

// This is none if the picture is of other land.
fn Landscape.year_pictured(self, scene: Scene) -> Int? {
  (number, reserves, year) = try @pictured
  if number == scene.atlas.number and reserves == scene.reserves { year } else { none }
}

fn Landscape.paint_picture(edit self, scene: Scene, year: Int) {
  pen = @picture.get_context("2d") else return
  pen.set_transform(picture_density, 0, 0, picture_density, picture_density, picture_density)
  pen.save()
  spots = match @year_pictured(scene) {
    some(before) => clip_to(pen, changes(scene.land, before, year))
    none => every_spot()
  }

  pen.clear_rect(-1, -1, columns + 2, rows + 2)
  @paint_plots(pen, scene, spots, year, F64(picture_density))
  pen.restore()
  @pictured = (scene.atlas.number, scene.reserves, year)
}

// Few plots look different from one year to the next, and painting only those keeps the dial quick.
fn changes(land: Land, before: Int, year: Int) -> List<Spot> {
  every_spot().filter(spot => {
    plot = land[spot]
    if plot.clearing?.cause == :river {
      return ground.is_beside_lake(land, spot, before) != ground.is_beside_lake(land, spot, year)
    }

    plot.is_wooded(before) != plot.is_wooded(year)
      or growth_of(plot, before) != growth_of(plot, year)
  })
}

// Nothing is painted more than one plot from the middle of its own. This confines the pen to that
// much round each spot, and returns all the plots that can show there, in order.
fn clip_to(pen: Pen, spots: [Spot]) -> List<Spot> {
  var showing = Set<Spot>()
  pen.begin_path()
  for spot in spots {
    middle = middle_of(spot)
    pen.rect(middle.x - 1.0, middle.y - 1.0, 2, 2)
    showing.extend(spots_around(middle, 1.5))
  }

  pen.clip()
  showing.keys().sorted()
}

fn Landscape.paint_plots(self, pen: Pen, scene: Scene, spots: [Spot], year: Int, density: F64) {
  ground.paint(pen, scene.land, scene.atlas.river, spots, year)
  @crowns.paint(pen, scene.land, spots, year, density)
}
