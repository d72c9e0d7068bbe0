# The Year They Sing

Six broods of cicadas are hidden in an invented county, each with its own call and a cycle of 13 or
17 years. You find them by ear, chart them, and predict where and when two will sing together. The
page makes all its own sound and pictures. It's written in Stet, whose pages are experimental, and
it has only been tried in Chromium.

    stet run --watch    # serves it at http://127.0.0.1:8080
    stet prove          # proves the claims
    stet test           # runs the tests, which need Node 22.15 or later, and Chromium
    stet release        # writes the site to site/dist

## How to play

1. **Listen.** Drag or click the map to walk, and turn the dial from 1900 to 2040. The ring is your
   earshot. Zoom in, and the roar parts into single insects. The notebook's rumors say where to look.
2. **Count.** Stop in a year, and what you hear is noted. Guess a brood's cycle, and hear it in a
   second year to confirm that.
3. **Sketch.** Shade its territory, listening through the pencil. A sketch is charted once it has
   70% of the ground where the brood ever sings, and is no more than 20% astray.
4. **Predict.** Letters ask for duets. Find the year on the dial and the place on the map, put the
   ring's center there, and record.

Press `?` for the keys. The ring and the captions show what's heard, so it can be played without
sound, which needs https or localhost. There are 99 counties, and `?county=12` links to one. The
browser keeps a notebook for each.

## The rules

- A brood sings only in years that fit its exact cycle, and only where woodland has stood since its
  last emergence.
- A duet is requested only when two broods share both ground and a year within the dial's range.

Where the brief was silent, this is what was decided:

- "Stood since" includes both the year of the last emergence and this one, and counts clearings from
  before 1900.
- The last emergence is the brood's, and not the plot's. So a brood spreads back into regrown woods
  within its home, and sings there one whole cycle after it first finds trees.
- To share ground, two broods have to sing on the same plot in the same year.
- A letter comes once both cycles are confirmed. A miss costs nothing but another take.

## What's proved

The claims are in site/src/rules, and hold for any land and any broods.

- A brood sings on a plot exactly when the year fits its cycle, the plot is in its home, and there
  were trees there in every year since its last emergence. So it never comes back in under 13 years,
  and never sings from cleared ground, or from trees that have been back for under 13.
- A chorus is only heard in a year when that brood sings somewhere, and a single insect is only
  placed for a plot where its brood sings. Earshot, loudness and direction are only tested.
- Every requested duet is of two different broods that sing on the same plot in a year on the dial.
  The search for one pair's duet never misses it. That every pair is searched is only tested.
- A recording counts exactly when both broods sing on its plot in its year.
- If the years in an entry are true, a confirmed cycle is the right one, and the right guess is
  confirmed by any two of them. That the page notes only true years is only tested.
- The survey isn't called complete while a cycle, a chart or a duet is missing.

## What's only tested

- All 99 counties have at least four duets, and true rumors. For three of them, the duets are
  compared with a plain search of every plot and year.
- The grading of sketches, the captions and the camera.
- The sound, from a county to its samples: which species are in it, their pitches, which side
  they're on, and that they fall silent. No test covers the last step, from the page to the speakers.
  That was checked once, with a spectrogram of Chromium's output, and nobody has judged it by ear.
- The page, in Chromium: gestures and their interruptions, the marks on the dial, what's on the
  canvases, saving, two tabs, and small screens.

## The code

| In site/src | |
|-|-|
| rules/ | Years, land, broods, duets, hearing and the notebook, with no page in them |
| invent/ | Makes a county from its number. Saved notebooks rely on that staying the same |
| song/ | The calls, and the mixer that runs on the audio thread |
| paint/ | Draws on the canvases |
| state/ | The vars, and what changes them |
| views/ | The markup, its styles and the page tests |

It uses Stet's look, icons, dialog, toasts, tabs, tooltips, shortcuts, extra/gestures, extra/undo and
extra/zoomable's buttons. It leaves out `Zoomable` itself, which enlarges a finished picture and keeps
its edges at the frame's, where this map is painted afresh for each zoom and lets the listener walk to
the county line. It also leaves out widgets/range_slider, since the dial has one thumb. There's no
table, so no extra/data_table.
