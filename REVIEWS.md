# Reviews

## 2027-01-09, of aa42d36

### What was tried

The built site was played in Chromium, with real clicks, keys and audio:

- County 1's three petitions, from planning to granted, and double clicks on "Found it" and "Give up".
- Sketching, Undo, strokes that leave the map, and the keys with the focus on each kind of control.
- A hidden tab, leaving and coming back, odd `?county=` values, and three phone sizes.
- Full storage that's later freed, blocked storage, a saved text cut short, a killed browser, two tabs
  at once, and a tab with an older build.
- All 99 notebooks filled (1.4 MB), where a stroke still takes about 50 ms.
- About 4,400 random clicks, drags and keys in four counties. Nothing panicked, every noted year
  fitted its brood's cycle, and the fund was never overspent.

The ending's note on a pair that meets after 2040 was also checked against all 99 counties' broods,
and is true in each. Nobody listened by ear, and no other browser was tried.

### Bugs

**1. A double click on "Give up" gives up two reserves.**

- **Input.** With a new notebook in county 1, open Woods. Without walking, found reserves in 2000, 1990
  and 2010, in that order. Double-click "Give up" beside the one of 2000 (two clicks 120 ms apart, in a
  window of 1280 by 800).
- **Right answer.** Only that one goes, which leaves those of 1990 and 2010, and $118. README.md says
  that a reserve "stays until she gives it up", and she never chose the one of 1990.
- **What it did.** The reserves of 2000 and 1990 both went, leaving $169, and that was saved. A toast
  names each year for a few seconds. Nothing asks first, there's no Undo, and the lost reserve's plot
  is no longer shown anywhere.
- **What it can cost.** With county 1's petitions granted by reserves of 1996, 2013 and 1920, a double
  click beside the first also gave up the Tambourine's reserve of 2013. The tally went from "3 of 3
  petitions" to "1 of 3", and stayed there after a reload. The money is refunded and the takes are
  kept, so founding that reserve again would mend it.

### For the owner to decide

README.md names each of these, or the gap that it falls in. None is counted as a bug.

1. **Two tabs that save at once lose notes, without a word, even in different counties.** Tabs in
   counties 1 and 2 were turned to a new Pharaoh year in the same millisecond, nine times. Of the 18
   notes, 7 were lost. With the tabs 20 ms apart, none was. It's rare by hand, but a tab whose years are
   running saves by itself.
2. **A killed browser loses the latest notes.** Chromium was killed 3 seconds after 1975 and 1988 were
   noted, and both were gone when it was opened again, with no notice.
3. **A saved text that's cut short costs every county's notebook.** With its last three characters
   removed, all were set aside. The notice appears, and the text is kept under "notebooks.unread", but
   the page has no way to get it back.
4. **A faint brood isn't turned down under a call,** where the ticket asks for 10 dB. By the levels that
   the mixer is given, the Vesper at Hollis Hollow in 1963 goes from 4.1 dB over the wind to 4.0. This
   keeps the rule that a captioned brood is as loud as the wind. One of the two rules has to give way.
5. **Sound that's withheld while the page stays in view leaves the switch on.** README.md says that it
   goes off, as for a phone call, and that this has only been faked. With the real AudioContext suspended
   from outside the page, the switch stayed on, and "Play its call" read "Stop" while the audio stayed
   suspended. Switching off and on brought it back. No real phone was tried.

One of README.md's limits didn't happen. A tab with the build from before reserves (10ccbee) didn't drop
them. Once a newer tab had opened, it said "Your changes couldn't be saved on this device", and saved
nothing. Both builds were made with today's toolchain.
