# The Year They Sing

This is a listening game that runs in a web page. Six broods of cicadas are hidden in an invented
county, each with its own call and a cycle of 13 or 17 years. You find them by ear, chart their
territories, and predict where and when two will sing together. The page makes all its own sound and
pictures. It's written in Stet, whose pages are experimental, and it has only been tried in Chromium.

## The rules that must always hold

The first two are the brief's, from SPEC.md. site/src/rules/brief.stet proves them in these words.

1. A brood sings only in years that fit its exact cycle, and only where woodland has stood since its
   last emergence.
2. A duet is requested only when two broods share both ground and a year within the dial's range.
3. Every brood in the captions is at least as loud as the wind, over ten seconds and both channels.
4. The sound switch shows whether the sound is on.
5. The notebook plays one call at a time, and only of a brood that you've heard in this county. That
   call never notes a year, confirms a cycle or counts in a recording.
6. When you check a sketch, you're never told that a year is enough to finish it when it isn't, or
   that it isn't when it is.
7. A reserve changes nothing before its year or outside its square, and never silences a brood.
8. Your reserves in a county never cost more than its fund, even with two tabs open, and every county's
   three petitions can be granted together within it.
9. You never lose a reserve that you didn't choose to give up.
10. The map shows the land as it now is, with your marks on it.
11. A notebook that an earlier version of the page could read still opens.

## How to start it

Run the first of these commands, and open http://127.0.0.1:8080. You need Node 22.15 or later.

    stet run --watch       # serves the page
    stet prove             # proves the claims
    stet test              # runs the tests, which need Chromium
    stet test --scripts    # also runs the scripts in test/, three of which need Python 3
    stet release           # writes the site to site/dist

Sound needs https or localhost, but you can play without it, since the ring and the captions show
what you hear. Press `?` for help and the keys.

## Your first duet

This starts from a new notebook in county 1, so open http://127.0.0.1:8080/?county=1 in a private
window if you've played before. Pause for a second after each press, so that what you hear is noted.

1. Press **Start listening**. You're at Hollis Hollow in 1962, and a message says "A new voice: the
   Pharaoh."
2. In the Pharaoh's entry, guess **13 years**, and press **On to 1975**. It sings again, and you're told
   "The Pharaoh returns every 13 years."
3. Another entry tells of a din at Dunmore Grove in the 1930s. Turn the dial to 1936, and press
   **Dunmore Grove** in that entry. You're told "A new voice: the Grinder."
4. Guess **17 years**, and press **Back to 1919**. That confirms its cycle too, and you're told "A
   letter asks for the Pharaoh and the Grinder together."
5. The two broods' marks on the dial line up in just one year, so press **On to 1936**.
6. Walk due west: click the map at the leftmost point of the ring, and then do that once more. The
   captions now name both broods.
7. Open **Duets**, and press **Record here in 1936**. The letter says "Recorded in 1936, on take 1."

The survey is complete when you've confirmed every cycle, charted every brood and answered every letter.

## The other rules, by subject

### Broods and listening

- The county is a grid of plots, and the dial runs from 1900 to 2040. You drag or click the map to walk.
  As you zoom in, the roar parts into single insects.
- Each brood has a home, which is the ground that it would fill if nothing were ever cleared. "Stood
  since" includes both the year of its last emergence and this one, and counts clearings from before
  1900. That emergence is the brood's, and not the plot's, so a brood spreads back into regrown woods
  within its home, and sings there one whole cycle after it first finds trees.
- The ring is your earshot, and you hear a brood if it sings on a plot of which any part is inside it.
- When you stop in a year, what you hear is noted. Your guess at a brood's cycle is confirmed once
  you've heard it in two years that fit.

### Sketches

- A brood's territory is all the ground where it ever sings without reserves. You shade it while
  listening through the pencil, and Check charts it once your sketch has 70% of it and is no more than
  20% astray. The chart then outlines the true territory.
- If you have too little, Check says whether the year on the dial has enough left to find. That counts
  the plots of the territory where the brood now sings, and follows your reserves while it's showing.
- Undo goes back until you put the pencil down, or another tab changes the same sketch.

### Letters, petitions and takes

- A letter asks for a duet, and arrives once both broods' cycles are confirmed. Two broods that meet
  only thanks to a reserve are a duet while you keep it.
- A petition asks for a brood on a marked plot, where it would be silent without a reserve. It names a
  decade, and you work out the year, which is never 2040, since "the 2040s" would give that away.
  Walking to a petition leaves the dial alone.
- Each county has three petitions, for different broods, and each arrives when its brood's cycle is
  confirmed. No reserve can cover two. Founded as late as will work, their reserves cost $190 to $195,
  and at least one is on woods and one on cleared ground. The survey is complete without them, and its
  ending leads to those that are left.
- You answer a letter or a petition with a take, which is a recording of the plot at the ring's center
  in the year on the dial. While you sketch, that plot is the one under the pencil. A take counts only
  for the letter or the petition whose button made it, and a miss costs nothing but another take.
- Every take is judged afresh, on the land as it now is.

### Reserves

- Under Woods you can found a reserve, which is the 5 by 5 plots round one, cut off at the county line,
  from a year onward. Woods that stand in it in that year are never farmed, logged or built on. Farmland
  and stumps have trees five years later, unless they would have sooner. Streets already built, the
  river, the lake and the fire are unchanged. Where reserves overlap, the earliest counts.
- Each county gives you $200, and a reserve costs $1 for each year from its own through 2040. One that
  you can't afford is refused, and the same plot and year again changes nothing.
- Going to a reserve from the list also turns the dial to its year.
- "Give up" works at once, without asking. It refunds the whole price, and loses no noted year,
  confirmed cycle, chart or take. It ignores a press that comes within half a second and 20 pixels of
  the one before, wherever on the page that was.

### The sound and its switch

- Each brood's sound has a fixed power added to it, 4 dB over the wind's mean, by raising its roar and
  its single insects together. So a faint chorus is raised a lot, and a loud one hardly at all.
- If the browser withholds the sound with the page in view, it's allowed 1.2 seconds, and the switch is
  off within two. If you've asked for sound and the browser is only slow to answer, the switch comes back
  on with it. Otherwise one press of the switch, or of "Play its call", asks for it again.
- A hidden tab is silent.

### Playing a call

- "Play its call", in a brood's entry, plays one of its insects in the middle, over and over for ten
  seconds, at least 15 dB over the wind. It starts from its beginning, however soon after another. It
  follows the volume, works in any year and place, and puts nothing in the captions, on the ring or on
  the map. It switches the sound on, and it's disabled where the page can't make any.
- Meanwhile the broods in earshot are turned down by 10 dB, and the wind stays as it is. A faint brood is
  turned down by less, because of rule 3. It stops at 4 dB over the wind's mean.
- A call ends early if you press "Stop", play another, switch the sound off or go to another county, if
  the browser withholds the sound, or if your notes on that brood are set aside. It goes on if you fold
  its entry or turn to another section, and its ten seconds run on in a hidden tab.

### The screen

- The page fits any window from 568 by 280 pixels sideways, and from 320 by 568 upright. At those sizes
  and up, the dial's buttons, the sound switch and the sketching tools are whole, the dial's years don't
  touch, and at least 120 pixels of the map's height, round the ring's center, are clear of the tools.
- On a small screen the tools take their room from the notebook, which scrolls, and messages lie over it.
- If the browser resets its graphics, the map is painted again as soon as they're back.

### Counties and saved notebooks

- There are 99 counties, `?county=12` links to one, and the browser keeps a notebook for each. The bare
  address opens the county where you last closed the welcome, or that you last chose under "Another
  county", in any tab.
- The page checks each saved notebook as it reads it, and sets one aside if it can't be read, or has a
  year that's off the dial, a plot that's off the map, or reserves that cost more than the fund. The
  others are kept, unless the saved text is no longer JSON, as when it's cut short. The latest damaged
  text is kept under "notebooks.replaced", or under "notebooks.unread" if none of it could be read.
- A notice names each county that was set aside, or says that all were, and stays until you dismiss it.
  It comes as the page opens, or when an open tab meets the damage, and a reload brings it back only
  until the next note is saved. If none of the text can be read, an open tab goes on from its own copy.
- A notebook isn't checked against its county, so one that's edited by hand can have a wrong cycle
  confirmed, or an unearned chart.
- A browser that's killed can lose the last minute, and of two tabs that save within a few milliseconds,
  one can lose that change.
- A tab that's still running the page from before there were reserves can't save over those that a newer
  tab has founded. It says that your changes couldn't be saved, and you have to reload it.

## What's proved, and what's only tested

The proofs hold for any land and any broods, but they stop short of the page itself. So four things are
only tested, in Chromium, whatever the subject:

- The page draws the right things, and has the right words in every caption, message and piece of advice.
- A press or a gesture acts on the brood, reserve, year and place that you meant, which includes rule 9.
- Each rule is given the right land, with or without your reserves.
- A change is saved, and a second tab goes by the newest notebook.

**Singing.** It's proved that a brood sings on a plot exactly when the year fits its cycle, the plot is in
its home, and there were trees there in every year since its last emergence. So it never comes back in
under 13 years, and never sings from cleared ground, or from trees that have been back for under 13.

**Hearing.** It's proved that a brood is heard exactly when it sings on a plot in earshot, and is listed
once. Every plot that's partly inside the ring is in earshot, and none beyond the square round the ring
is, give or take a rounding. A single insect is only placed for a plot where its brood sings. It's only
tested that the square's corners are out of earshot, that an insect perches on its plot and is heard
just inside the ring, and how loud a brood is, and from which side.

**Notes and cycles.** It's proved that listening notes a year for exactly the broods in earshot, and that
no other change notes or removes one. So unless a notebook is edited by hand, each of its years is one in
which the brood sings, or would with some reserves, and a confirmed cycle is the brood's own. Any two
years confirm the right guess. Your latest guess is kept until then, and the cycle stays confirmed.

**Sketches.** It's proved that shading or erasing changes just the plots that it names, that nothing else
changes a sketch, and that a charted one never changes. A grade gives the share of the territory that's
covered, rounded down, and the share of the sketch that's outside the brood's home, rounded up. A brood
becomes charted exactly when its saved sketch is checked and the unrounded shares are at least 70% and at
most 20%, whatever your reserves. The true territory always passes, and a sketch that's over a quarter
larger than the home never does. A year is enough exactly when your sketch and that year's chorus cover
70% of the territory between them. It's only tested that a stroke and its Undo name the right plots.

**Letters.** It's proved that a county's duets are exactly the pairs of broods that sing on one plot in a
year on the dial, and that each has one letter, exactly when both cycles are confirmed. A take answers it
exactly when both broods sing on its plot in its year. The survey is complete exactly when every cycle is
confirmed, every brood is charted, and every duet has such a take.

**Petitions.** It's proved that one has arrived exactly when its brood's cycle is confirmed. It's granted
exactly when you've made a take for it on its plot in its year, and the brood sings there then. A miss is
put down to the plot first, then the year, and otherwise the woods, and never to anything else. A reserve
on its plot lets the brood sing there exactly when it's founded by the petition's deadline. The rules for
choosing a county's three are only tested, and so is that the fund grants them together, in all 99
counties.

**Takes.** It's proved that once you've made a take for a letter or a petition, one of its takes is
reported, with that take's own year and result, and that it's a success if any of them is. Beyond that,
which take is reported is only tested, and so are the words for it. test/misjudge_takes.py puts five
slips into the judging, and checks that the proofs fail for each.

**Reserves.** It's proved that a plot has trees in a year exactly when it would have had them anyway, or a
reserve within two rows and two columns has spared or regrown them. Rule 7 holds whatever other reserves
you have. A reserve is founded exactly when it's new and you can pay, and stays until you give it up, and
neither step changes a noted year, guess, sketch, chart or take. What you have left is $200 less the
prices of those that you keep, and is never below zero.

**The sound.** It's proved that the list of sounds to play has exactly the broods in earshot, apart from
the wind and a call. It has that one call while it's asked for, and otherwise none, and any sound that
leaves the list is set to fade out. The rest is only tested, including the levels, the switch, which
broods can be played and when a call ends. Page tests follow the controls to what the audio is told to
play, others follow that to the samples, and test/listen.py measures the built site's real output.
Nobody has judged it by ear, and no real phone call has been tried.

**Saving.** It's proved that a change goes into its own county's notebook and no other, and that the
notebooks that are listed as lost from a damaged text are exactly those that aren't kept. The compiler
checks that the page saves in just two places, one for the notebooks and one for the county's number.
It's only tested that undamaged and older notebooks open unchanged, and which county the bare address
opens. The tab from before there were reserves was only tried by hand.

**The counties** are only tested. The land, homes, cycles, rumors and petitions of all 99 are pinned in
site/src/invent, and are checked both as native code and as JavaScript. Each county has at least four
duets, true rumors, and no brood that's charted by shading the whole map. In three of them, the duets
and what's heard are compared with a plain search of every plot.

**The screen** is only tested. The layout is measured at some 70 sizes, on emulated phones.
test/reset_graphics.py crashes Chromium's GPU process and compares pictures, and slow/reset-graphics.sh,
which you run by hand, tries more cases. That the map is back within two seconds was only timed by hand.

## The code

The code's comments and tests call the player "the listener" or "she", as the brief does.

| In site/src | What it holds |
|-|-|
| rules/ | Years, land, reserves, broods, hearing, letters, petitions, takes and the notebook, with no page in them |
| invent/ | What makes a county and its petitions from its number. Saved notebooks rely on those staying the same |
| song/ | The calls, and the mixer that runs on the audio thread |
| paint/ | What draws on the canvases |
| state/ | The vars and what changes them, a subject to each file, and the browser's storage and audio |
| views/ | The markup, its styles and the page tests, whose shared steps are in visits.tests |

The sizes at which the styles change are all in site/layout.css.

The page uses Stet's look, icons, dialog, toasts, tabs, tooltips, shortcuts, extra/gestures and
extra/zoomable's buttons. It leaves out four parts:

- `Zoomable` itself enlarges a finished picture and keeps its edges at the frame's, but this map is
  painted afresh for each zoom, and lets you walk to the county line.
- widgets/range_slider has two thumbs, and the dial has one.
- extra/undo brings back a whole earlier sketch, and so would overwrite another tab's strokes.
- extra/data_table has nothing to sort, search or page through in the short, narrow list of reserves.
