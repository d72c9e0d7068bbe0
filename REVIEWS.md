# Reviews

## 2027-01-09, of aa42d36

### What was tried

The built site was played in Chromium, with real clicks, keys and audio:

- County 1's three petitions, from planning to granted, and double clicks on "Found it" and "Give up".
- Sketching, Undo, strokes that leave the map, and the keys with the focus on each kind of control.
- A hidden tab, leaving and coming back, odd `?county=` values, and three phone sizes.
- Full storage that's later freed, blocked storage, a saved text cut short, a killed browser, two tabs
  at once, and a tab with an older build.
- All 99 notebooks filled (1.4 MB), where a stroke still takes about 50 ms.
- About 4,400 random clicks, drags and keys in four counties. Nothing panicked, every noted year
  fitted its brood's cycle, and the fund was never overspent.

The ending's note on a pair that meets after 2040 was also checked against all 99 counties' broods,
and is true in each. Nobody listened by ear, and no other browser was tried.

### Bugs

**1. A double click on "Give up" gives up two reserves.**

- **Input.** With a new notebook in county 1, open Woods. Without walking, found reserves in 2000, 1990
  and 2010, in that order. Double-click "Give up" beside the one of 2000 (two clicks 120 ms apart, in a
  window of 1280 by 800).
- **Right answer.** Only that one goes, which leaves those of 1990 and 2010, and $118. README.md says
  that a reserve "stays until she gives it up", and she never chose the one of 1990.
- **What it did.** The reserves of 2000 and 1990 both went, leaving $169, and that was saved. A toast
  names each year for a few seconds. Nothing asks first, there's no Undo, and the lost reserve's plot
  is no longer shown anywhere.
- **What it can cost.** With county 1's petitions granted by reserves of 1996, 2013 and 1920, a double
  click beside the first also gave up the Tambourine's reserve of 2013. The tally went from "3 of 3
  petitions" to "1 of 3", and stayed there after a reload. The money is refunded and the takes are
  kept, so founding that reserve again would mend it.

### For the owner to decide

README.md names each of these, or the gap that it falls in. None is counted as a bug.

1. **Two tabs that save at once lose notes, without a word, even in different counties.** Tabs in
   counties 1 and 2 were turned to a new Pharaoh year in the same millisecond, nine times. Of the 18
   notes, 7 were lost. With the tabs 20 ms apart, none was. It's rare by hand, but a tab whose years are
   running saves by itself.
2. **A killed browser loses the latest notes.** Chromium was killed 3 seconds after 1975 and 1988 were
   noted, and both were gone when it was opened again, with no notice.
3. **A saved text that's cut short costs every county's notebook.** With its last three characters
   removed, all were set aside. The notice appears, and the text is kept under "notebooks.unread", but
   the page has no way to get it back.
4. **A faint brood isn't turned down under a call,** where the ticket asks for 10 dB. By the levels that
   the mixer is given, the Vesper at Hollis Hollow in 1963 goes from 4.1 dB over the wind to 4.0. This
   keeps the rule that a captioned brood is as loud as the wind. One of the two rules has to give way.
5. **Sound that's withheld while the page stays in view leaves the switch on.** README.md says that it
   goes off, as for a phone call, and that this has only been faked. With the real AudioContext suspended
   from outside the page, the switch stayed on, and "Play its call" read "Stop" while the audio stayed
   suspended. Switching off and on brought it back. No real phone was tried.

One of README.md's limits didn't happen. A tab with the build from before reserves (10ccbee) didn't drop
them. Once a newer tab had opened, it said "Your changes couldn't be saved on this device", and saved
nothing. Both builds were made with today's toolchain.

## 2027-01-09, second review, of de41176

### What was tried

This looked where the review above didn't. The code hasn't changed since, so its bug is still open.
The built site was played in Chromium:

- Phones on their sides, tablets and small windows, a graphics reset, and a drag that's interrupted by
  the help, by the right button or by leaving the dial. Odd numbers in "Another county".
- Counties 43, 73 and 99, from a new notebook to the ending with all three petitions. The grades, duets
  and endings agreed with a separate model of the rules, as did the captions at 200 drawn places and
  years, with reserves.
- The real audio output at 8, 16, 44.1 and 96 kHz. Each of the six calls was in the middle, and about
  20 dB over the wind.
- All 99 counties in one tab (each opened in under a quarter of a second), 200 reserves, notebooks edited
  by hand, and 1900 to 2040 run on a processor slowed six times, which missed no year. Nothing panicked.

By the model, the petitions' cheapest reserves add no duet in any county, and no single reserve that was
tried makes the ending's note false. Nobody listened by ear, and no real phone or other browser was used.

### Bugs

**1. On a small phone held sideways, the sound switch is under the notebook, and sketching hides the map.**

- **Input.** With a touch screen of 640 by 360, open county 1 and tap "Start listening". Try to switch
  the sound off. Then tap "Sketch its territory".
- **Right answer.** The switch can be seen and tapped, and there's a map to sketch on. README.md says
  that small screens are tested, and gives no least size.
- **What it did.** The switch was wholly under the notebook. A tap at its place left the sound on, and a
  swipe didn't bring it out. A phone has no M key. The sketching tools then left 78 pixels of the map's
  223, and covered the ring.
- **Other sizes.** At 640 by 280, which allows for a browser's bars, the tools covered the whole map, so
  there was nowhere to shade. At 667 by 375, just a blank 13 pixels of the switch's 44 showed, and the
  tools covered the ring's center. At 712 by 360 both fitted. Turning the phone upright gets round it.

**2. After the browser's graphics are reset, the map is blank or has no trees until a reload.**

- **Input.** Open county 1 with accelerated canvases (`--enable-gpu --use-gl=angle --use-angle=swiftshader
  --enable-unsafe-swiftshader --ignore-gpu-blocklist --enable-gpu-rasterization`). Send the DevTools
  command `Browser.crashGpuProcess`, which stands in for a driver's reset, or a phone taking back its
  graphics memory. Wait ten seconds, drag the map, turn to 1963, zoom in, and go to county 2.
- **Right answer.** The land is drawn again, at the latest when she moves. The browser had restored all
  three canvases, and sent `contextrestored` for each.
- **What it did.** The land went black, leaving the ring and the names. The drag and the new year brought
  back only five small patches. Zoomed in, the ground was drawn with no trees, under the caption "Old
  woods". County 2 had fields and no trees. There was no notice. A reload mended it, with her notes intact.

**3. A call that's stopped and played again at once doesn't start over.** This one is slight.

- **Input.** In county 1 in 1964, play the Pharaoh's call. After 2.9 seconds press "Stop", and 0.1
  seconds later "Play its call", as a double click would.
- **Right answer.** README.md says "A call starts from its beginning".
- **What it did.** It went on from the pause where it had stopped, so there was only wind for over half
  a second. With a second between the presses, it started from its beginning.

### For the owner to decide

README.md names both of these, so neither is counted as a bug.

1. **A second damaged notebook destroys the only copy of the first.** County 2's was given a year off the
   dial, set aside, and kept under "notebooks.replaced". When county 3's was later damaged in the same
   way, the next save replaced that copy, and county 2's notes were nowhere in storage.
2. **A notebook that's edited by hand is believed.** With 1962, 1979 and a guess of 17 written in for county
   1's Pharaoh, whose cycle is 13, the page said "Confirmed: it returns every 17 years."
