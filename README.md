# The Year They Sing

Six broods of cicadas are hidden in an invented county, each with its own call and a cycle of 13 or
17 years. You find them by ear, chart them, and predict where and when two will sing together. The
page makes all its own sound and pictures. It's written in Stet, whose pages are experimental, and
it has only been tried in Chromium.

    stet run --watch    # serves it at http://127.0.0.1:8080
    stet prove          # proves the claims
    stet test           # runs the tests, which need Node 22.15 or later, and Chromium
    stet release        # writes the site to site/dist

`stet test --scripts` also runs the scripts in test/, two of which need Python 3. The gate leaves
out slow/reset-graphics.sh, which is run by hand.

## How to play

1. **Listen.** Drag or click the map to walk, and turn the dial from 1900 to 2040. The ring is your
   earshot. Zoom in, and the roar parts into single insects. The notebook's rumors say where to look.
   Once you've heard a brood, "Play its call" in its entry lets you hear it again anywhere.
2. **Count.** Stop in a year, and what you hear is noted. Guess a brood's cycle, and hear it in a
   second year to confirm that.
3. **Sketch.** Shade its territory, listening through the pencil. A sketch is charted once it has
   70% of the ground where the brood ever sings, and is no more than 20% astray. If it has less, Check
   says whether the year on the dial has enough left to find, or you need the brood's other years.
4. **Predict.** Letters ask for duets. Find the year on the dial and the place on the map, put the
   ring's center there, and record.
5. **Save the woods.** Under Woods, spend the county's $200 on reserves, which change the land's
   history from a year that you choose. Three petitions each ask for a brood where it would be silent.
   Work out the year, found a reserve in time, and record on the marked plot.

Press `?` for the keys. The ring and the captions show what's heard, so it can be played without
sound, which needs https or localhost. There are 99 counties, and `?county=12` links to one. The
browser keeps a notebook for each. The bare address opens the county where you last began playing, by
closing the welcome, or that you last chose under "Another county", in any tab.

The page fits any window from 568 by 280 pixels sideways, and from 320 by 568 upright. At those sizes
and up, the dial's buttons, the sound switch and the sketching tools are whole, the dial's years don't
touch, and at least 120 pixels of the map's height, round the ring's center, are clear of the tools. On
a small screen the tools take their room from the notebook, which scrolls, and messages lie over it.

## The rules

- A brood sings only in years that fit its exact cycle, and only where woodland has stood since its
  last emergence.
- A duet is requested only when two broods share both ground and a year within the dial's range.
- Every saved notebook that could be read still opens, and the same sketches pass.
- Every brood in the captions is at least as loud as the wind, over ten seconds and both channels.
- Check never says that a year is enough when it isn't, or that it isn't when it is.
- A reserve changes nothing before its year or outside its square, and never silences a brood.
- Her reserves in a county never cost more than its fund, even with two tabs, and every county's three
  petitions can be granted together within it.
- She never loses a reserve that she didn't choose to give up.
- The map shows the land as it now is, with her marks on it. If the browser resets its graphics, it's
  all painted again as soon as they're back.
- The switch shows whether the sound is on. If the browser withholds it with the page in view, the
  switch goes off within two seconds, and one press of it, or of "Play its call", asks for it again.
- Playing a call from the notebook never notes a year, confirms a cycle or counts in a take.
- One call plays at a time, and only of a brood that she has heard in this county.
- When no call is playing, nothing is added to the sound of the woods, and nothing is turned down.

Playing a call:

- "Play its call" plays one insect of that brood, in the middle, over and over for ten seconds, at
  least 15 dB over the wind. It follows the volume, and works in any year and place. It puts nothing in
  the captions, on the ring or on the map.
- Meanwhile the broods in earshot are turned down by 10 dB, and the wind stays as it is. **A faint brood
  is turned down by less,** since it's still in the captions and so has to be as loud as the wind. It
  stops at 4 dB over the wind's mean, which is the faintest that a brood ever is.
- It ends early if she presses "Stop", plays another, switches the sound off or goes to another county.
- If the sound is off, the button switches it on. Where the page can't make sound, it's disabled.

Reserves and petitions:

- A reserve is the 5 by 5 plots round one, cut off at the county line, from a year onward. Woods that
  stand in it in that year are never farmed, logged or built on. Farmland and stumps have trees five
  years later, unless they would have sooner. Streets already built, the river, the lake and the fire
  are unchanged. Where reserves overlap, the earliest counts.
- Each county gives her $200, and a reserve costs $1 for each year from its own through 2040. One
  that she can't afford is refused, and the same plot and year again changes nothing. Giving one up
  refunds it all, and loses no noted year, confirmed cycle, chart or take.
- "Give up" works at once, without asking. It ignores a press that comes within half a second and 20
  pixels of the one before, wherever on the page that was. Quick presses on the year and zoom
  buttons each count.
- Each county has three petitions, for different broods, and one comes when its brood's cycle is
  confirmed. It names a plot and a decade. It's granted by a recording of the brood on that plot, in
  its year of that decade, when it would be silent there without a reserve.
- No reserve can cover two petitions. Founded as late as will work, their reserves cost $190 to $195,
  and at least one is on woods and one on cleared ground. The survey is complete without them.
- Every recording is judged on the land as it now is, and two broods that meet only thanks to a
  reserve are a duet while she keeps it.
- Sketches are graded, and charts outlined, by the territory without reserves. Check's advice on a
  year counts the plots of that territory where the brood now sings.

Where the brief was silent, this is what was decided:

- "Stood since" includes both the year of the last emergence and this one, and counts clearings from
  before 1900.
- The last emergence is the brood's, and not the plot's. So a brood spreads back into regrown woods
  within its home, and sings there one whole cycle after it first finds trees.
- To share ground, two broods have to sing on the same plot in the same year.
- A brood is in earshot if it sings on a plot of which any part is inside the ring.
- Each brood's sound has a fixed power added to it, 4 dB over the wind's mean, by raising its roar and
  its single insects together. So a faint chorus is raised a lot, and a loud one hardly at all.
- A recording is of the plot at the ring's center, which is under the pencil while she sketches.
- A letter comes once both cycles are confirmed. A miss costs nothing but another take.
- Undo goes back until she puts the pencil down, or another tab changes the same sketch.
- The browser may withhold the sound for 1.2 seconds before the switch goes off. If she has asked for
  it and the browser is only slow to answer, the switch comes back on with the sound. Otherwise it
  stays off until she presses it.
- A take counts only for the letter or the petition whose button made it.
- Going to a reserve also turns the dial to its year. Walking to a petition leaves the dial alone.
- Check's advice, while it's showing, follows the reserves that she founds or gives up.
- The ending leads to the petitions that are left, and the next-step hint keeps to the survey.
- No petition is for 2040, since "the 2040s" would give the year away.
- A call starts from its beginning, however soon after another, and goes on if she folds its entry or
  turns to another section.
- In a hidden tab a call is silent, like the woods, and its ten seconds run on.
- A call ends if the browser withholds the sound, or if her notes on that brood are set aside.

## What's proved

The rules below are proved for any land and any broods. The proofs stop short of the page itself, which
leaves four things that are only tested:

- What's drawn, and the words of every caption, message and piece of advice.
- That a press acts on the brood, reserve, year and place that she meant.
- That the page gives each rule the right land, with or without her reserves.
- That a change is saved, and that a second tab goes by the newest notebook. Where a rule says that
  something stays in the notebook, the browser can still lose it, as "Limits" says.

**Singing.** A brood sings on a plot exactly when the year fits its cycle, the plot is in its home,
and there were trees there in every year since its last emergence. So it never comes back in under
13 years, and never sings from cleared ground, or from trees that have been back for under 13.

**Reserves.**
- A plot has trees in a year exactly when it would have had them anyway, or a reserve that covers it
  has spared or regrown them, by the rule above. A reserve covers the plots within two rows and two
  columns of its own.
- A reserve changes no plot outside its square, and no trees before its year, whatever other reserves
  she has. Adding reserves never silences a brood on any plot in any year.
- A reserve is founded exactly when it's new and she can pay $1 for each of its years. It stays until
  she gives it up. What she has left is $200 less the prices of those that she keeps, and is never
  below zero.
- Founding one or giving it up changes no noted year, guess, sketch, chart or take.

**Petitions.**
- One has arrived exactly when its brood's cycle is confirmed.
- It's granted exactly when she has made a take for it on its plot in its year, and the brood sings
  there then. A miss is put down to the plot first, then the year, and otherwise the woods.
- A petition's deadline is exact: a reserve on its plot lets the brood sing there if it's founded in
  that year or before, and not if it's later. That a county's three petitions can all be granted within
  the fund is only tested.

**Hearing.**
- A brood is heard exactly when it sings on a plot in earshot, and is listed once. How loud it is, and
  from which side, is only tested.
- Every plot that's partly inside the ring is in earshot, and no plot beyond the square round the ring
  is, give or take a rounding. That the corners of that square are out of earshot is only tested.
- A single insect is only placed for a plot where its brood sings. That it perches on that plot, and
  that she hears just those inside the ring, is only tested.
- The list of sounds to play has exactly the broods in earshot, apart from the wind and a call from the
  notebook. Any sound that leaves the list is set to fade out. That those on it are really played, and
  how loudly, is only tested.
- The list has one call from the notebook while one is asked for, which is that brood's, and otherwise
  none. That only a brood that she has heard can be played, and when its call ends, is only tested.

**Duets.**
- A county's duets are exactly the pairs of broods that sing on one plot in a year on the dial, once
  each. Each has one letter, exactly when both cycles are confirmed.
- A recording counts exactly when both broods sing on its plot in its year.
- The survey is complete exactly when every cycle is confirmed, every brood is charted, and every
  pair that meets has a recording that counts.

**The notebook.**
- Listening notes a year for exactly the broods in earshot, and no other change notes or removes one.
  So unless it's edited by hand, every year in a notebook is one in which the brood sings, or would
  with some reserves, and a confirmed cycle is the brood's own. The right guess is confirmed by any
  two years.
- Her latest guess is kept until the cycle is confirmed, and then it stays confirmed.
- Shading or erasing changes just the plots that it names, nothing else changes a sketch, and a
  charted one never changes. That a stroke and its Undo name the right plots is only tested.
- A grade gives the share of the territory that's covered, rounded down, and the share of the sketch
  that's outside the brood's home, rounded up. It passes exactly when the unrounded shares are at
  least 70% and at most 20%. The true territory always passes, and a sketch that's over a quarter
  larger than the brood's home never does.
- Check finds a year enough exactly when her sketch and that year's chorus, on the land as it now is,
  cover 70% of the territory between them. So it never sends her away from a year in which she could
  finish by shading what she hears.
- A brood becomes charted exactly when its saved sketch is checked and passes, whatever her reserves.
- When notebooks are rescued from a damaged text, those listed as lost are exactly those that aren't
  kept. That the undamaged ones are kept, and unchanged, is only tested.
- A change goes into its own county's notebook, and no other. The compiler checks that the page saves
  in just two places: one for the notebooks, and one for the county's number.

## What's checked as it runs

A saved notebook is set aside if it can't be read, or has a year that's off the dial, a plot that's off
the map, or reserves that cost more than the fund. The other counties' notebooks are kept, unless the
damage leaves the saved text no longer JSON. The browser keeps a copy of that text under
"notebooks.replaced", until there's another like it, or under "notebooks.unread" if none of it could be
read. Recordings are always judged afresh.

A notice names each county that was set aside, or says that all were, and stays until it's dismissed.
It comes as the page opens, or when an open tab meets the damage. A reload brings it back only until
the next note is saved. If none of the text can be read, a tab that was already open gives the notice,
but goes on from its own copy of the notes.

## What's only tested

- All 99 counties keep their land, homes, cycles and rumors, which are pinned in invent/pinned.txt and
  checked both as native code and as JavaScript. No other browser's JavaScript has been tried.
- Each has at least four duets and true rumors, and no brood that's charted by shading the whole map.
  For three of them, the duets and what's heard are compared with a plain search of every plot.
- Each keeps its three petitions, which are pinned in the same way in invent/pinned_petitions.txt. In
  all 99, they follow the rules above, and the fund grants them together, by a search of every year.
- That a notebook from before there were reserves opens with none.
- That a press gives up only the reserve that she aimed at: for each row, by mouse and finger, and
  when another tab moves the list under her.
- The captions, the camera, and the ending's note about a pair that meets after 2040.
- The sound, in three stretches. Page tests follow the year, the place, the zoom, the pencil, the
  volume, the switch and a hidden tab to what the audio is told to play. Other tests follow that to
  the samples. test/listen.py measures the built site's real output in Chromium, for pitch, left and
  right, and silence, and suspends that audio. Nobody has judged it by ear, and no real phone call has
  been tried.
- That a captioned brood is as loud as the wind, and swells as she walks in. This is measured on the
  samples, in drawn counties, places, zooms and gusts, through the pencil, and with six broods at once.
  It's as loud as the wind during a call from the notebook too.
- Playing a call: each species' level in the worst gust, the 10 dB, the fades, each way that it ends,
  that the next starts over without a click, and that it changes no caption, note or take. With none
  playing, the samples at four places and years add up as they did before there were calls.
  test/listen.py hears one in the built site.
- That the map looks the same after a graphics reset, far off and close up, in another year and in
  another county. test/reset_graphics.py crashes Chromium's GPU process, and compares pictures. That
  it's back within two seconds was only timed by hand.
- The page, in Chromium: gestures and their interruptions, the marks on the dial, what's on the
  canvases, that the ring is drawn where earshot ends, saving, damaged notebooks and their notice,
  the county that the bare address opens, two tabs, a tab that has missed another's save, and the
  layout at some 70 sizes, on emulated phones. So are the reserves and petitions as she sees them, and
  that the map, the captions, the sound and the letters follow her reserves.

## Limits

- A saved notebook isn't checked against its county. One that's edited by hand can have a wrong cycle
  confirmed, or an unearned chart.
- The notebooks are in the browser's plain storage. A browser that's killed can lose the last minute,
  and of two tabs that save within a few milliseconds, one can lose that change.
- A saved text that's cut short costs every county's notebook, and only the latest damaged text is kept.
- A tab that's still running the page from before there were reserves drops all reserves, and the
  takes for petitions, when it saves.

## The code

| In site/src | |
|-|-|
| rules/ | Years, land, reserves, broods, duets, petitions, hearing and the notebook, with no page in them |
| invent/ | Makes a county and its petitions from its number. Saved notebooks rely on those staying the same |
| song/ | The calls, and the mixer that runs on the audio thread |
| paint/ | Draws on the canvases |
| state/ | The vars, what changes them, the saved notebooks and the browser's audio |
| views/ | The markup, its styles and the page tests |

It uses Stet's look, icons, dialog, toasts, tabs, tooltips, shortcuts, extra/gestures and
extra/zoomable's buttons. It leaves out `Zoomable` itself, which enlarges a finished picture and keeps
its edges at the frame's, where this map is painted afresh for each zoom and lets the listener walk to
the county line. It also leaves out widgets/range_slider, since the dial has one thumb. It leaves out
extra/undo, which brings back a whole earlier sketch, and so would overwrite another tab's strokes.
It leaves out extra/data_table, since the reserves are a short list of links in a narrow column, with
nothing to sort, search or page through.
