// Whether the window is too small for the sketching tools and the toasts to lie on the map.

const small = "(max-width: 34rem), (max-height: 36rem), (max-width: 53rem) and (max-height: 53rem)"

pub var is_small = Window.matches_media(small)

task follow_the_window {
  loop {
    await Window.wait_for(["resize"])
    @is_small = Window.matches_media(small)
  }
}
