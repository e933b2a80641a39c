# Walk Everyone Home

This is a winter scene for idle watching. Twenty thousand carolers leave the square of a snowy town,
each with a lantern. They keep company for as long as a modest detour allows, divide at corners, and
drop out at their doors, where the windows light up. Their footprints leave a tree in the snow,
thick at the square and one person wide at its tips. Then fresh snow covers it, the lanterns gather
again, and other households walk home.

You can block bridges, open alleys, close streets with snowdrifts, and set the *stretch*, which is
how much extra walking people accept. Whatever you do, the routes obey three rules:

1. At every corner, the singers arriving equal those continuing plus those who live there.
2. Nobody's route is longer than the allowed stretch over their shortest way home.
3. Routes are merged only when that reduces the total street used.

## Running it

Run this in the project's folder, and open http://127.0.0.1:8080 in a browser that has WebGPU.

    stet run

Press P to pause the first night. The panel at the bottom left says that they use 9,801 m of street.
Now click the button beside the second bridge from the left, which is Goose Bridge. The bridge is
barred, the panel says 9,808 m, and a report comes up:

> 1,142 singers go another way, 111 m farther on average, and 7 m more street is used.

These two commands check the program. The second takes twenty minutes or more, since the tests' GPU
is drawn in software.

    stet prove
    stet test --scripts

## What is proved

The proofs hold for any streets, any residents and any stretch. The routes see each street cut into
*pieces* at its doorsteps. A *gate* is a bridge or an alley, and a gate or a drift closes one piece.

- **The three rules hold.** All 20,000 leave the square. The stretch holds both to a singer's
  doorstep and on to their door. Every route follows open streets, and no walk at all is shorter
  than the shortest way. A merge that's refused changes nothing, and if anyone takes a detour, less
  street is used than with no merging.
- **Moving the slider up never uses more street.**
- **Every house can always be reached from the square,** so whichever households come out, each has
  a way home.
- **A change is refused just when it would cut off a house, or a drift has no room.** That goes for
  moving a gate, laying a drift and putting the gates back. A refusal changes nothing, and its count
  of houses is exact. Putting the gates back is never refused in a town with no drifts.
- **A change does only what was asked.** Moving a gate or laying a drift changes that one piece.
  Clearing the drifts opens just the pieces where they lie. Putting the gates back leaves every gate
  as the town was laid out, and changes no other piece. None of these changes the stretch or who is
  out. A new stretch leaves the streets and who is out, and a new night leaves the town, the gates,
  the drifts and the stretch.
- **The routes are for this town and these people.** Each household is routed to its own doorstep,
  along the streets that were laid out.
- **The order of your changes doesn't matter.** The same streets, residents and stretch always give
  the same routes.
- **The figures are exact.** They are the street used, what it would be with no merging, a
  companion's two lengths, and a report's three figures. The longest detour is that of somebody who
  is out, rounded up, and nobody's is longer.

The proofs are about the measured routes, and not the picture. Two things are **checked as the
program runs.** A search proposes the merges, and each is kept only if it obeys the rules. That
check is proved, but not that the search finds any merge at all. The other check is that a gate or a
street that's being changed belongs to this town. Nothing proves that planning the routes always
ends, or never panics.

## What is only tested

**The search does well,** though it needn't find the best tree. In eight towns, at four stretches,
it has to save the whole percentage that it does today, which is 16 to 23% of the street at a
stretch of 25%. On small grids, no swap of one piece for another is left that would help.

**A town is laid out and measured properly.**

- Its streets don't cross, any one bridge reaches every corner, and no house stands in a street. It
  starts with its bridges open and its alleys shut, and a new night brings out other households.
- Each street, each piece and each path to a door is as long as it's measured to be. Each
  household's shortest way is the shortest to its door in the town as it's drawn, from either end of
  its street.
- A drift lies where the rules below say, and crosses the whole of its street, but only the piece
  that it closes.

**The drawn singers follow the measured routes.**

- Each leg of the procession has its street's length and head count. In a sample of the singers,
  each keeps within 10 m of the middle of their street, moves without jumps, and crosses the river
  only by open bridges. All end at their own doors.
- None walks through a closed bar. All 20,000 are followed home, in generated towns and after
  generated changes.
- None walks through a house, a fir or a drift, or on the river. The outermost singers of every
  household are followed in the same way, through blizzards and mazes of drifts too. All 20,000 are
  followed in the first town, with a drift tried in every street.
- Past the square, a drawn walk is within 4% plus 15 m of the measured one, apart from what the
  singer's own lane adds at the bends. Inside the square, people stand near their street, and walk
  at most 5 m more than the 42 m that's counted from the middle to the edge.

**The picture has things where they should be.** The tests look for the river, streets, bridges,
bars, drifts, houses, lanterns, figures, lit windows, falling snow, a companion's door, and the tree
of footprints with its thick trunk and thin tips. The lanterns follow a change of bridge, drift,
stretch or night. The bars, the footprints and a companion's card follow when the gates are put
back. The scene's time keeps its pace for a year.

**The page behaves as the rules below say.** That includes which change a click or a key asks for,
the words of reports and refusals, and the figures and counts that the page shows.

- The house that a click picks is compared with a model of solid houses and firs, in generated towns
  and at any zoom. That leaves out clicks within a pixel or 20 cm of an edge, on a fir's ragged
  outline, and where two things stand within a meter of being equally far south.
- The panels are measured in over 100 windows from 320 by 320 pixels up, at the browser's usual size
  of type.

Nothing checks how the forest looks, the smoke, the shadows, a lantern's flight between its two
ends, or how the lines are drawn that show a companion's ways and preview new routes. The page has
only been run on Chromium's software GPU, so its frame rate on a real one hasn't been measured.

## The other rules

### Walks and the stretch

A walk is measured in whole meters: from the middle of the square, along the middle of the streets
to the house's doorstep, and then straight in to its door. A doorstep is the place in the street
that's just in front of a door. The routes treat it as one more corner, so it can be reached from
either end. The last path is the same on any route, and is 4 to 10 m long. It counts toward a
singer's walk, but not toward the street used.

A slider sets the stretch from 0 to 100%, and shows how much street that saves. The stretch needn't
hold for a singer's own lane, so somebody on the outside of a wide crowd's bends may walk a little
farther.

Nobody is turned back in the street by a change, since they might then walk too far. The evening is
told again instead: each lantern flies to where it would be by now, had the town been that way from
the start.

### Gates and drifts

The button beside a gate opens or closes it. While the gate is open, that button's tip says how many
singers go that way now. A shut alley has one bar, in its middle, and its houses are reached from
their own ends. A blocked bridge has a bar near each bank.

The Snowdrifts button takes up a tool, which traces the streets and marks the one under the pointer.
A click or a tap then lays a drift, or clears the one that's there. That button, Escape or the
controls' fading puts the tool away. With or without it, D does the same to the street nearest the
middle of the window. While there are drifts, a button counts them and clears them all. From far
off, a snowflake marks each.

A street holds one drift, always in the same place. It lies as near the middle as it can, to half a
meter, with its crest 2 m from every doorstep, the square and the edge of every other street. Nobody
passes it, and the street's houses are reached from their own sides. At most one street in fifty has
no such room, and refuses a drift. Bridges, alleys and the square take no drifts, and a new town has
none.

Closing a gate or laying a drift is refused if it would leave some house with no way from the
square, even one where nobody is out tonight, and the page says how many. A corner with no house may
be cut off.

While any bridge is blocked or any alley is open, a button near Snowdrifts counts those gates and
puts them all back, as a new town has them. That's one change, with one report, and it doesn't put
the tool away. But drifts can leave an open alley as some house's only way home, and the whole press
is then refused in the same way. That goes by how the gates would all end up, so an alley that's
needed only while a bridge is blocked is no obstacle.

### Reports and refusals

After each change of gates or drifts, a report says how many singers go another way, which means
that their route differs anywhere. Unless that's nobody, it also says how much farther or less far
they walk on average, to the nearest meter with halves away from zero, and how much more or less
street is used. The next report replaces it, and a change of stretch, night or town removes it. A
refusal shows for five seconds, or until the next change, and leaves the report as it is.

Neither covers the place that it speaks of, and each moves aside as the camera brings that near. If
a small window has no other room, it lies over the title, or failing that a panel. When it speaks of
drifts or gates all over the window, it covers as little of those places as it can.

### Companions

Pick a house or a singer, and a card compares their route with their shortest way, and lets you walk
along with them. A click or a tap on any part of a house that's in sight picks its household, if
they're out. Any other picks the singer or the household that's nearest, if that's within 24 pixels
or 6 m. H picks whoever is nearest the middle of the window, W picks someone for you, and Escape
lets them go, once the tool is put away.

### Watching

Drag, pinch, scroll, or use the arrows, + and -, to look closer. Time slows down close up. P pauses,
a slider winds the evening to any moment, and N lays out a new town. The keys work from any control.

If you do nothing, the controls fade away, their tips go with them, and night follows night. A touch
on the town presses no hidden control.

### Presses

A pinch, by fingers or on a trackpad, zooms the town wherever it starts, even on a panel, a button
or a slider. It changes nothing else, and never magnifies the page. A drag that starts on a gate's
button moves the camera and no gate, and no press there moves both.

A double click or tap on a button that goes away when it's pressed does just what one press does.
The second half is ignored if it comes within 0.7 seconds, and within 8 pixels for a mouse or 30 for
a finger, or if the system calls it a double click.

### Small windows

In any window that's at least 320 pixels each way, no panel or button of theirs lies over another or
leaves the window. In one that's under 568 wide and at most 540 high, a companion's card takes the
place of the title and the census until it's closed. If that's at most 440 high, the card also takes
the place of the stretch's panel and the buttons above it, and the title has no hint under it. Large
type in the browser's settings makes the buttons taller, so they then need a larger window.

## Known limits

- An open tip takes an Escape, so letting a companion go can take one more press.
- A drift where nobody walks may change the routes.
- A new town or a reload loses the viewer's gates and drifts.
- A refused putting back doesn't name the alley.
- In a small window, a report or a button may hide a companion.

## The code

The program is in site/src, and a file's own tests are beside it.

| Where | What it does |
|-|-|
| rules/ | It finds shortest ways, counts heads, searches for merges and works out reports, over numbered corners and pieces. Start with routes.stet, which states the three rules. |
| town/ | It lays out a town from a seed, cuts its streets into pieces, finds where drifts can lie, and chooses who is out. `Evening` has all that you can change. For tests, sample_evenings.tests makes evenings, and slow_models.tests works out their answers the plain way. |
| procession/ | It turns routes into curves, lanes and departures, so that a singer's place follows from the clock. |
| scene/ | It draws everything from flat quads. Start with scene.stet. |
| state/ | It keeps what the page knows: tonight's evening, the timeline, the viewpoint, the chosen singer and the tool. |
| notices/ | It words, places and shows the reports and refusals. |
| app.stet | It finds a GPU, runs the frames and puts the page together. |
| controls.stet, gates.stet, card.stet | They draw the panels, the gates' buttons and a companion's card. |
| presses.stet, keys.stet | The first decides whether a press is a click, a drag, a pinch or a stray. The second handles the keyboard. |
| camera.stet, playback.stet, picking.stet | They work out what the window shows, how a night goes by, and whom you pick. |
| page_tests/ | It tests the page in a browser, with a file for each subject. What those files share is in helpers/. |

site/style.css has the styles, and ends with the five layouts and the windows that get each.
site/test has a script that pinches the built page in Chromium.

The page uses Stet's look, icons, tooltips, shortcuts, gestures and zoom buttons. It leaves out
extra/zoomable's frame, which scales finished markup, where this canvas has to be drawn afresh for
each position of the camera. It leaves out toasts, which stay in one corner whatever is under them,
and widgets/floating, which would put a notice on top of the panels, or of the streets next to the
change.
