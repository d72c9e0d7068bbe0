// Whether the window is too small for the sketching tools and the toasts to lie on the map. This
// limit moves markup. Those that only change styles are in site/layout.css.

// The tools would run into the zoom buttons.
const too_narrow = "(max-width: 34rem)"

// The tools would come too near the ring's center.
const too_short = "(max-height: 36rem)"

// The notebook leaves the map too narrow if it's beside it, and too short if it's below.
const too_crowded = "(max-width: 53rem) and (max-height: 53rem)"

const small = "{too_narrow}, {too_short}, {too_crowded}"

pub var is_small = Window.matches_media(small)

task follow_the_window {
  loop {
    await Window.wait_for(["resize"])
    @is_small = Window.matches_media(small)
  }
}
