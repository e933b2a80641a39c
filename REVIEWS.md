# Reviews

## 2027-01-09, at 0ec40a1

I found three small bugs, all in the handling of the mouse and keys. I found no wrong route or
figure, and no panic.

### Bugs

Each starts from the built page as it opens, in Chromium at 960 by 600 pixels, after pressing P.

1. **A mouse drag that starts on a gate's button moves the gate.** Press + to zoom in. Put the mouse
   down on "Block Goose Bridge", drag 100 pixels right and 200 down, and let go over the town.
   - Right: the bridge stays open. README.md says that a drag is for looking about, and a finger
     that drags from the same button moves no gate. Nor are Snowdrifts and New town pressed when the
     mouse slides off them in this way.
   - Seen: the camera stays still, the bridge is blocked, and 1,142 singers go another way. The same
     happens without zooming, and on "Open Mitten Alley".
2. **A double click on "Clear 1 drift" or "Put back 1 gate" lays a drift,** if the tool is in hand.
   Press Snowdrifts, click at pixel (430, 310), and double-click the middle of "Clear 1 drift".
   - Right: no drift is left, and 9,801 m is used, since the viewer only asked to clear them.
   - Seen: there's a new drift in the street under the button, which still says "Clear 1 drift".
     9,763 m is used, and the clearing's report is replaced by one of 16 singers.
   - Likewise, press Snowdrifts, block Goose Bridge, and double-click the middle of "Put back 1
     gate". The bridge reopens, but a drift is laid, and 9,843 m is used in place of 9,801 m. The
     ticket says that a press never lays a drift.
3. **Escape doesn't let a companion go once the tool is put away.** Press H, click Snowdrifts with
   the mouse, and press Escape twice.
   - Right: the first puts the tool away, and the second lets the companion go, as README.md says.
   - Seen: the first puts the tool away, and brings up the tip "Close streets with snow". The second
     only closes that tip, and the companion stays until a third. Moving the mouse away or waiting
     makes no difference.

### For the owner to decide

These are gaps that README.md already names, with what they came to when I tried them.

- **Should a drift where nobody walks be able to make the routes worse?** In the first town at 100%,
  one that's 161 m east and 186 m north of the square sends 4,970 singers another way, 17 m farther
  on average, and uses 4 m more street. The old routes were still open, and still within the
  stretch. Of the 306 such drifts that can be laid there, 4 add street. At 25%, none of 277 does.
- **Is a drawn walk that's a little over the stretch all right?** In the first town at 0%, 11,339
  drawn singers walk farther than their shortest way, by at most 14 m (570 m for 556 m). At 25%,
  27 go past the stretch, by under 4 m.
- **Do very small windows matter?** 320 by 180 is what a window of 1280 by 720 becomes at 400% zoom.
  Snowdrifts and New town are then out of the mouse's reach. With a companion, the card's own
  buttons and the playback controls are too. At 360 by 360 the panels hide nearly all of the town.

### What I tried that held

- About 2,200 random steps in Chromium, over 17 towns, with gates, drifts, putting back, clearing,
  the stretch, the clock, the camera and companions. After each, the census came to 20,000, the card
  and the longest detour were within the stretch, and the count of gates was right. Each report's
  change of street matched the panel, and no refusal changed a figure.
- Taps and pinches, right clicks, keys with modifiers, the keys after a focused button has gone, a
  second night, a refused putting back, a new town while the GPU was lost, and windows of 1 and of
  4,400 pixels.
- 225 sizes of window from 320 by 568 up, either way round, with a companion, a drift and a moved
  gate. No panel or button among the controls overlapped another, or left the window.
- 2,000 more towns: each had 17 gates, no crossing streets, door paths of 4 to 10 m, room for drifts
  in 49 streets of 50, and a way to every corner by any one bridge.
- The outermost singers of every household in 1,340 more towns, with moved gates, blizzards and
  mazes. None walked through a house, a fir or a drift, or on the river. In 120 more with one bridge
  open, none of the 20,000 walked through a bar.

I didn't try a real GPU, or any other browser.

## 2027-01-09, a second review, at 4c09013

I looked where the review above didn't, and found four more bugs, all in the page. I found no wrong
route or report, and no panic. The code hasn't changed since that review, so its three are still open.

### Bugs

Each starts from the built page as it opens, in Chromium at 960 by 600 pixels unless it says so.

1. **On a touch screen, a pinch on a companion's card can put the controls out of reach.** On an
   emulated phone of 390 by 844, tap "Walk with someone", and spread two fingers on the card, from
   40 to 180 pixels apart. The whole page is magnified 2.6 times. Drag the card until its × shows,
   and tap that.
   - Right: pinching in gives the page back, or the first pinch zooms just the town. README.md says
     to pinch to look closer, and the card lies over the town.
   - Seen: the screen is left on a patch of town of 152 by 329 pixels, with no panel in it. Pinches
     and drags there don't change the magnification or bring a panel back. The same happens if the
     card goes by itself at the next night, and I found the page still magnified after a reload. A
     pinch on the stretch's panel magnifies the page too.
2. **A click on a house's roof can pick another household.** Press P, + three times, the left arrow
   eight times and the up arrow five times. Wind the evening to its end, so that nobody is in the
   street. Click the three-storey house at pixel (428, 310), on its wall, and then at (421, 255), on
   its roof just left of the chimney.
   - Right: both pick that house, since README.md says that you can pick a house.
   - Seen: the wall gives Bram Winter, who lives with 81 others, 160 m away. The roof gives Tilde
     Vane of the house behind, who lives with 51, 168 m away. The house at (578, 300) does the same
     at (590, 245), and a click on a house at (58, 275) picks nobody. Of 200 random clicks on the lit
     houses in that view, 15 picked another household and 2 picked nobody.
3. **A gate's tip outlasts the controls, and keeps last night's count.** Wind the evening to its
   end, press Tab until "Block Goose Bridge" has the focus, and leave the page to play for 30 seconds.
   - Right: the tip fades with its button, as README.md says that the controls do. If it shows on the
     second night, it says 1,676, which is how many cross then.
   - Seen: every control fades, but a white box stays in the middle of the picture, saying "Block
     Goose Bridge (1,142 go this way)" on the second night too. A mouse that's kept moving on the
     button as the night changes gets the same wrong count.
4. **With large type, "New town" runs out of the window.** Set the browser's font size to 24 pixels,
   in place of 16.
   - Right: the button stays in its panel, and can be read.
   - Seen: it sticks out 44 pixels past its panel and 28 past the window, and reads "New tow". It's
     much the same at 1920 by 1080 and at 320 by 568. At 20 pixels it fits.

### For the owner to decide

- **Should a viewer be able to get their town back?** One press of N throws away the town with all
  its drifts and gates, without asking, and there's no way back. A reload loses them too.
- **Is the slider quick enough?** In the first town, each step at 50% or more held the page up for
  0.4 to 0.5 seconds on this machine.

### What I tried that held

- The proved rules, against a separate program with its own shortest ways: 1,781 states of 30 towns,
  after random gates, drifts, putting back, stretches and nights. Every head count, stretch, street
  used, longest detour and count at a gate agreed, and so did all 1,390 reports. This ran the
  evening's code by `stet eval`, and not in the browser.
- Idle watching for 63 nights, which is 2.6 hours of the scene's time, sped up and with the drawing
  skipped. Memory levelled off in the first ten nights, and nothing was logged.
- The time slider by click, drag, key and finger, the zoom buttons, Caps Lock, a pen, both mouse
  buttons at once, and a new town while a finger was on a gate.
- Leaving the page and coming back, a frozen tab, high contrast, and pixel ratios from 1.25 to 3.
- 168 drifts laid by hand at 100%, none of which took over half a second.
- A quick double tap on "Clear 1 drift" on a phone, where "Put back 2 gates" slides under the finger.
  It moves no gate, though two slower taps do.

I didn't try a real phone, a real GPU or any other browser.
