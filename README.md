# Walk Everyone Home

Twenty thousand carolers leave the square of a snowy town, each with a lantern. They keep company
for as long as a modest detour allows, divide at corners, and drop out at their doors, where the
windows light up. Their footprints leave a tree in the snow, thick at the square and one person wide
at its tips. Then fresh snow covers it, the lanterns gather again, and other households walk home.

    stet run     # serves it at http://127.0.0.1:8080, for a browser that has WebGPU
    stet prove
    stet test    # takes a few minutes, since the tests' GPU is drawn in software

## What you can do

- **Block a bridge or open an alley,** by the button beside it.
- **Set how much extra walking people accept,** from 0 to 100%, and see how much street that saves.
- **Pick a house or a singer** to compare their route with their shortest way, and walk along with
  them. W picks someone for you, and Escape lets them go.
- Drag, pinch, scroll, or use the arrows, + and -, to look closer. Time slows down close up.
- Pause (P), wind the evening to any moment, or lay out a new town (N).
- Or do nothing. The controls fade away, and night follows night.

Nobody is turned back in the street by a change, since they might then walk too far. The evening is
told again instead: each lantern flies to where it would be by now, had the town been that way from
the start.

## The rules

A walk is measured in whole meters along the streets, from the middle of the square to the nearer
corner of the singer's street. The few steps from there to the door are the same on any route, and
aren't counted.

These are **proved** of the routes, for any streets, any residents and any stretch:

- **At every corner, the singers arriving equal those continuing plus those who live there.** All
  20,000 leave the square.
- **Nobody walks farther than the allowed stretch over their shortest way.** Every route is a real
  walk along open streets, and it's compared with every other walk to that corner.
- **Routes are merged only when that reduces the total street used.** A merge that's refused changes
  nothing, and the total is never more than it was with everyone on a shortest way.
- **Nobody is stranded.** A bridge or an alley refuses to close only if somebody would have no way
  home. Otherwise that one street changes, and no other.

The search for merges isn't proved. It makes proposals, and `Routes`, which nothing else can write
to, measures each one and keeps it only if it obeys the rules. The proofs don't say that planning
ends, or that it finds any merge at all.

These are **only tested:**

- The search does well, though it needn't find the best tree. At a stretch of 25% it saves more than
  8% of the street in each town that's tried. On small grids, no swap of one street for another is
  left that would help, and more stretch never uses more street.
- A town's streets don't cross, any one bridge reaches every corner, and no house stands in a street.
- Each household is counted at its own corner.
- The singers on the screen follow the routes. They move without jumps, cross the river only by open
  bridges, and end at their own doors. Their curves round the corners aren't the measured lengths.
- The tree of footprints is thick at the square, and one person wide at a door.
- The picture has the river, bridges, barriers, houses, lanterns, figures, footprints, lit windows,
  falling snow and a companion's door where they should be, and the page's figures are right.

Nothing checks the forest, the smoke, the shadows, the lanterns' flight, or the lines that show a
companion's ways and preview new routes. The page has only been run on Chromium's software GPU, so
its frame rate on a real one hasn't been measured.

## The code

It's all in site/src.

| | |
|-|-|
| rules/ | Streets, shortest ways, the head count and `Routes`, in whole numbers, and the search for merges |
| town/ | Lays out a town from a seed and chooses who is out. `Evening` has all that the viewer can change |
| procession/ | Turns routes into curves, lanes and departures, so that a singer's place follows from the clock |
| scene/ | Draws it all from flat quads. Start with scene.stet |
| the rest | The page: app.stet runs the frames, state.stet has the state, and the others are its controls |

The page uses Stet's look, icons, tooltips, toasts, shortcuts, gestures and zoom buttons. It leaves
out extra/zoomable's frame, which scales finished markup, where this canvas has to be drawn afresh
for each position of the camera.
