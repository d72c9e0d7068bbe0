import ./land { spot_at }

// It has 20 pixels to a plot.
fn sample() -> Lens {
  Lens {
    camera: Camera { middle: Point { x: 30.0, y: 20.0 }, span: 20.0 },
    frame: Frame { width: 800.0, height: 400.0 },
  }
}

test "points and pixels match" {
  expect sample().pixel_of(Point { x: 35.0, y: 18.0 }) == (500.0, 160.0)
  expect sample().point_under(500.0, 160.0) == Point { x: 35.0, y: 18.0 }
}

test "dragging the map east takes the listener west" {
  camera = sample().after(Motion { x: 100.0, y: 100.0, dx: 60.0, dy: -20.0 })
  expect camera == Camera { middle: Point { x: 27.0, y: 21.0 }, span: 20.0 }
}

test "zooming keeps the ground that's under the pointer" {
  camera = sample().after(Motion { x: 500.0, y: 160.0, scale: 2.0 })
  expect camera == Camera { middle: Point { x: 32.5, y: 19.0 }, span: 10.0 }
}

test "no gesture takes the listener out of the county" (steps: List<(i16, i16, u8)>) {
  var lens = sample()
  for (dx, dy, zoom) in steps {
    lens.camera =
      lens.after(Motion { x: 9.0, y: 9.0, dx: F64(dx), dy: F64(dy), scale: F64(zoom) / 8.0 })
    expect spot_at(lens.camera.middle) is not none
    expect 3.0 <= lens.camera.span <= 68.0
  }
}

test "the overview shows every plot, on a wide screen and on a tall one" {
  frame = each(Frame { width: 1200.0, height: 500.0 }, Frame { width: 390.0, height: 500.0 })
  lens = Lens { camera: frame.overview(), frame }
  (corner, far_corner) = (lens.point_under(0.0, 0.0), lens.point_under(frame.width, frame.height))
  expect corner.x < 0.0 and corner.y < 0.0 and far_corner.x > 64.0 and far_corner.y > 44.0
}
