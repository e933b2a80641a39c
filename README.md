# Walk Everyone Home

Twenty thousand carolers leave the square of a snowy town, each with a lantern. They keep company
for as long as a modest detour allows, divide at corners, and drop out at their doors, where the
windows light up. Their footprints leave a tree in the snow, thick at the square and one person wide
at its tips. Then fresh snow covers it, the lanterns gather again, and other households walk home.

    stet run     # serves it at http://127.0.0.1:8080, for a browser that has WebGPU
    stet prove
    stet test    # takes a while, since the tests' GPU is drawn in software

## What you can do

- **Block a bridge or open an alley,** by the button beside it. While any bridge is blocked or any
  alley is open, a button near Snowdrifts counts those gates and puts them all back. A drag that
  starts on a gate's button moves the camera, and no gate.
- **Close any other street with a snowdrift.** Snowdrifts takes up the tool, and a click or a tap
  then lays a drift, or clears the one that's there. That button, Escape or the controls' fading
  puts it away. With or without it, D does the same to the street nearest the middle of the window.
  While there are drifts, a button counts them and clears them all. From far off, a snowflake marks
  each.
- **Set how much extra walking people accept,** from 0 to 100%, and see how much street that saves.
- **Pick a house or a singer** to compare their route with their shortest way, and walk along with
  them. H picks whoever is nearest the middle of the window, W picks someone for you, and Escape
  lets them go, once the tool is put away. A click or a tap on any part of a house that's in sight
  picks its household, if they're out. Any other picks the singer or the household that's nearest,
  if that's within 24 pixels or 6 m.
- Drag, pinch, scroll, or use the arrows, + and -, to look closer. Time slows down close up. A
  pinch, by fingers or on a trackpad, zooms the town wherever it starts, and never magnifies the
  page.
- Pause (P), wind the evening to any moment, or lay out a new town (N).
- Or do nothing. The controls fade away, their tips go with them, and night follows night.

A double click or tap on a button that goes away when it's pressed does just what one press does.
The second half is ignored if it comes within 0.7 seconds, and within 8 pixels for a mouse or 30 for
a finger, or if the system calls it a double click.

Nobody is turned back in the street by a change, since they might then walk too far. The evening is
told again instead: each lantern flies to where it would be by now, had the town been that way from
the start.

## The rules

A walk is measured in whole meters: from the middle of the square, along the middle of the streets
to the house's doorstep, and then straight in to its door. A doorstep is the place in the street
that's just in front of a door. The routes treat it as one more corner, so it can be reached from
either end. The last path is the same on any route, and is 4 to 10 m long. It counts toward a
singer's walk, but not toward the street used.

The stretch is measured along the middle of the street, and needn't hold for a singer's own lane.
Somebody on the outside of a wide crowd's bends walks a little farther.

A shut alley has one bar, in its middle, and its houses are reached from their own ends. A blocked
bridge has a bar near each bank.

A street holds one drift, always in the same place: across its middle, or as near that as keeps it
clear of every doorstep and of the crowds in other streets. Nobody passes it, and the street's
houses are reached from their own sides. At most one street in fifty has no such room. Bridges,
alleys and the square take no drifts. Drifts stay through changes of stretch and from night to
night, and a new town has none.

A drift is refused if it has no room. A drift, a bridge or an alley is refused if closing it would
leave some house with no way from the square, even one where nobody is out tonight, and the page
says how many. A corner with no house may be cut off.

Putting the gates back opens every bridge and shuts every alley, as a new town has them. It's one
change, with one report, and leaves the drifts, the stretch, the singers and the tool as they are.
But drifts can leave an open alley as some house's only way home. The whole press is then refused:
no gate moves, and the page says how many houses would be cut off. That goes by how the gates would
all end up, so an alley that's needed only while a bridge is blocked is no obstacle.

After each change of drifts, bridge or alley, a report says how many singers go another way, which
means that their route differs anywhere. Unless that's nobody, it also says how much farther or
less far they walk on average, to the nearest meter with halves away from zero, and how much more
or less street is used. The next report replaces it, and a change of stretch, night or town removes
it. A refusal shows for five seconds, or until the next change, and leaves the report as it is.

Neither covers the place that it speaks of, and each moves aside as the camera brings that near. If
a small window has no other room, it lies over the title, or failing that a panel. When it speaks of
drifts or gates all over the window, it covers as little of those places as it can.

In any window that's at least 320 pixels each way, no panel or button of theirs lies over another or
leaves the window. In one that's under 568 wide and at most 540 high, a companion's card takes the
place of the title and the census until it's closed. If that's at most 440 high, the card also takes
the place of the stretch's panel and the buttons above it, and the title has no hint under it.
Large type in the browser's settings makes the buttons taller, so they then need a larger window.

These are **proved** of the routes, for any streets, any residents and any stretch. The routes cut
each street into pieces at its doorsteps, and a gate or a drift closes one piece.

- **At every corner, the singers arriving equal those continuing plus those who live there.** All
  20,000 leave the square.
- **Nobody's route is longer than the allowed stretch over their shortest way,** either to their
  doorstep or on to their door. Every route follows open streets, and no walk at all is shorter than
  that shortest way.
- **Routes are merged only when that reduces the total street used.** A merge that's refused changes
  nothing. If anyone takes a detour, less street is used than with no merging.
- **Moving the slider up never uses more street.**
- **Every house can always be reached from the square,** so whichever households come out, each has
  a way home.
- **A change is refused just when it would cut off a house, or a drift has no room.** That goes for
  moving a gate, laying a drift and putting the gates back. A refusal changes nothing, and its count
  of houses is exact.
- **A change does only what was asked.** Moving a gate or laying a drift changes that one piece of
  street. Clearing the drifts opens just the pieces where they lie. None of these changes the
  stretch or who is out. A new stretch leaves the streets and who is out, and a new night leaves the
  town, the gates, the drifts and the stretch.
- **Putting the gates back leaves every gate as the town was laid out.** It changes no other piece
  of street, no drift, and neither the stretch nor who is out. It's never refused in a town with no
  drifts.
- **The routes are for this town and these people.** Each household is routed to its own doorstep,
  along the streets that were laid out.
- **The order of the viewer's changes doesn't matter.** The same streets, residents and stretch
  always give the same routes.
- **These figures are exact:** the street used, what it would be with no merging, and a companion's
  two lengths. The longest detour is that of somebody who is out, rounded up, and nobody's is
  longer.
- **So are a report's figures:** how many singers go another way, how much farther on average, and
  the change in the street used.

Where the proofs stop:

- They're about the measured routes, and not the picture. A drawn singer's lane can take them a
  little past the stretch.
- Laying out a town is only tested. That includes measuring and cutting its streets, starting with
  the bridges open and the alleys shut, and finding whether a drift has room and which piece it
  closes.
- The page is only tested. That includes which change a click or a key asks for, the words of
  reports and refusals, and the counts in the census and on the buttons.
- A search proposes the merges. **Each is checked as the program runs,** and kept only if it obeys
  the rules. That check is proved, but not that the search finds any merge at all.
- Nothing proves that planning the routes always ends, or never panics. That a gate or street being
  changed belongs to this town is **checked at run time.**

These are **only tested:**

- The search does well, though it needn't find the best tree. In eight towns, at four stretches, it
  has to save the whole percentage that it does today, which is 16 to 23% of the street at a stretch
  of 25%. On small grids, no swap of one street for another is left that would help.
- A town's streets don't cross, any one bridge reaches every corner, and no house stands in a street.
  Each street, and each path to a door, is as long as it's measured to be.
- Each household's shortest way is the shortest to its door in the town as it's drawn, from either
  end of its street.
- A new night brings out other households.
- A drift crosses the whole of its street, and only the piece that it closes. Its crest is 2 m from
  every doorstep, the square and the edge of every other street, and no such place is nearer the
  middle, to half a meter. At most one street in fifty has none.
- **No drawn singer walks through a closed bar.** All 20,000 are followed home, in generated towns
  and after generated changes.
- **No drawn singer walks through a house, a fir or a drift, or on the river.** The outermost
  singers of every household are followed in the same way, through blizzards and mazes of drifts
  too. All 20,000 are, in the first town with a drift tried in every street.
- **The drawn singers follow the measured routes.** Each leg has its street's length and head count.
  In a sample of the singers, each keeps within 10 m of the middle of their street, moves without
  jumps, and crosses the river only by open bridges. All end at their own doors.
- Lanes curve, so the stretch isn't exact for the drawn walk. Past the square, its length is within
  4% plus 15 m of the measured one, apart from what their own lane adds at the bends. Inside
  the square, people stand near their street, and walk at most 5 m more than the 42 m that's counted
  from the middle to the edge.
- The tree of footprints is thick at the square, and one person wide at a door.
- The picture has the river, streets, bridges, bars, drifts, houses, lanterns, figures, footprints,
  lit windows, falling snow and a companion's door where they should be. Its lanterns follow a
  change of bridge, drift, stretch or night, and the page shows the right figures.
- A click picks the house that's drawn in front there. That's compared with a model of solid houses
  and firs, in generated towns and at any zoom, except within a pixel or 20 cm of an edge, on a
  fir's ragged outline, and where two stand within a meter of being equally far south.
- The tool traces and marks the streets, and lays drifts only when it should. Reports and refusals
  come and go as they should, and move aside from their places.
- The button that puts the gates back comes and goes with them. The bars, the footprints and a
  companion's card follow a press, and the tool stays in hand.
- A pinch that starts on any panel, button or slider zooms the town and changes nothing else.
- A double click or tap on a button that goes away is one press. A press on a gate that slips, by
  mouse or finger, moves the gate or the camera but never both.
- No tip shows while the controls are faded, and a gate's tip has the present routes' count.
- The keys work from any control, a touch on the town presses no hidden control, and the panels and
  their buttons keep clear of each other in over 100 windows from 320 by 320 pixels up, at the
  browser's usual size of type. The scene's time keeps its pace for a year.

Nothing checks how the forest looks, the smoke, the shadows, a lantern's flight between its two
ends, or how the lines are drawn that show a companion's ways and preview new routes. The page has
only been run on Chromium's software GPU, so its frame rate on a real one hasn't been measured.

## Known limits

- An open tip takes an Escape, so letting a companion go can take one more press.
- A drift where nobody walks may change the routes.
- A new town or a reload loses the viewer's gates and drifts.
- A refused putting back doesn't name the alley.
- In a small window, a report or a button may hide a companion.

## The code

It's all in site/src.

| | |
|-|-|
| rules/ | Streets, shortest ways, what can be reached, the head count, `Routes`, the journey to a door and a change's report, in whole numbers, and the search for merges |
| town/ | Lays out a town from a seed, cuts its streets at the doorsteps, finds where drifts can lie, and chooses who is out. `Evening` has all that the viewer can change |
| procession/ | Turns routes into curves, lanes and departures, so that a singer's place follows from the clock |
| scene/ | Draws it all from flat quads. Start with scene.stet |
| the rest | The page: app.stet runs the frames, state.stet has the state, and the others are its controls, gestures and notices |

site/test has a script that pinches the built page in Chromium. `stet test --scripts` runs it.

The page uses Stet's look, icons, tooltips, shortcuts, gestures and zoom buttons. It leaves
out extra/zoomable's frame, which scales finished markup, where this canvas has to be drawn afresh
for each position of the camera. It leaves out toasts, which stay in one corner whatever is under
them, and widgets/floating, which would put a notice on top of the panels, or of the streets next
to the change.
