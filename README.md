# Curved Passes Across a Paddock

A guided seeder repeats one master curve across a paddock, a width at a time. On this page you bend that curve and see every pass that follows: the ground sown twice, the wedges missed, and the bends and turns that the machine can't make.

It's written in Stet, whose pages are experimental. It has no server, and has only been tried in Chromium.

    stet run --watch    # serves it on this computer
    stet release        # writes the site to site/dist

## Using it

1. Choose **Paddock** to draw a fence, import a boundary or open an example. Adjust it with the **Fence** and **Trees** tools.
2. Enter the machine's width and turning radius, and how many laps wide the turning strip is. A field that refuses an entry says what range it takes.
3. Drag the purple line or its handles, or pull a new handle out of a +. Red marks what can't be driven. **Ease the curve** relaxes the line until no pass is too tight.
4. **Keep this line** to compare it with others by distance, turns and seed sown twice. **Suggest layouts** adds a straight line and a refinement of yours.
5. **Driving order** lists the passes, and **Drive it** plays them.
6. If the boundary was imported, **Export for the tractor** saves the layout for a guidance screen.

The arrow keys move what's selected, or else pan the map. Changes are saved in the browser. Any number of them can be undone, until the page is reloaded. **A change in another tab ends Undo too.** A paddock can also be saved to a file.

### Import a boundary

This item of the **Paddock** menu opens a GeoJSON collection, feature or bare shape, in longitude and latitude on WGS 84.

- Each polygon is a paddock, as is each part of a multipolygon. If there are several, you choose from a list of their names and hectares, less any holes. One that's refused leaves the list open.
- North is up. Sides run straight on the ground, and the corners are numbered clockwise from the file's first. Heights are ignored, and so is a point that repeats the one before it.
- A boundary that would do as a fence comes in as it is. Any other, of up to 10,000 points, is thinned to 80 corners at most without going outside it, and the page says how much ground that gave up.
- Each hole becomes a tree: the smallest circle that holds it. Each point becomes a tree of its "radius" in meters, or else 6 m, if that reaches inside the boundary. A radius under 2 m becomes 2 m. Other features are ignored, including multipoints.
- The line starts straight, parallel to the fence's longest side and halfway across the paddock. The machine and the prices stay, and the kept layouts go. One Undo takes the import back. To keep your line instead, see [Keep my work](#keep-my-work).
- The page refuses, says why and changes nothing, if the file isn't GeoJSON or has no polygon, or if the paddock has positions that aren't degrees or are over 80° from the equator, crosses or touches itself, can't be thinned for under 2% of its ground, or is past the limits for a paddock or its trees. A point that isn't in degrees might be a tree in any of the paddocks, so that's refused too.

An imported paddock keeps its place on Earth through edits, Undo, a reload and saving to a file. Examples, newly drawn fences and paddocks from before there was an import have no place.

### Keep my work

This is a fourth choice in the question that's asked before an imported boundary replaces your paddock. It's offered if the open paddock has a place on Earth, and its fence and the new one overlap or come within 100 m of each other. The file is read, listed, thinned and refused as for any import.

- It takes the new fence. Your trees, line and kept layouts stay where they are on the ground, even those that are now outside it. Kept layouts keep their names and order, and the machine and the prices stay.
- The file's points aren't planted, but the machine still has to be kept out of its holes. A hole that one of your trees covers to within 2 cm changes nothing.
- If a tree would cover the hole with a radius that's up to 2 m larger, and no more than 200 m, it grows just enough, and its middle stays put. If several would, it's the one that needs least, or the first of equals. Any other hole gets a new tree, as when you removed its tree or moved it far.
- Each hole is judged against your trees as they were before the import, so a tree that grows for several holes still gains 2 m at most. The page says how many trees were grown and how many planted, if any were.
- Every layout is worked out again, and the map shows the whole of the new fence. The page says how much ground any thinning gave up, and one Undo takes it all back.
- The new fence is laid on the map that you already have, which reaches 10 km each way from the middle of the first boundary. North is exactly up at that middle, and within about half a degree at the map's edge.
- If there would be over 40 trees, or the fence as it lies on that map would be off the edge or over 4 km across, the page says why and changes nothing. The question stays open.

### Export for the tractor

This saves the layout that's on the map as one GeoJSON collection. **No real guidance screen has been tried with it.** Each feature has a "kind":

| Kind | Shape | Also has |
|-|-|-|
| "fence" | A polygon, counterclockwise as GeoJSON asks | |
| "tree" | A point | "radius" |
| "master" | The guidance line, run on past the paddock at both ends | The machine's "width" |
| "pass" or "lap" | A line for each row of **Driving order**, in that order and in the direction that it's driven | That row's "number" and "name" |

Turns are left out, and a line's points are at most 25 m apart. If the paddock has no place, the layout can't be driven or a new fence is being drawn, nothing is saved and the page says why.

## The rules that it keeps

Each rule says which parts are **proved** for every input, which are **checked** as the page runs, and which are **only tested**. [REVIEWS.md](REVIEWS.md) has the points that reviews have left for the owner.

A *track* is the path of a pass, a lap or a turn. It runs straight from one *waypoint* to the next, and the page records the radius of the bend at each. A turn is *marked* as blocked if the page found no room for it. The proofs start from those radii and marks, and [stop short](#where-the-proofs-stop) of whether they're right.

### An imported paddock is true on the ground

Every distance on its map, and every position that's exported, is true to within 5 cm.

**Only tested:** against Vincenty's formula, at generated places up to 80° from the equator and across the 180th meridian. Distances agree to 1 mm across the largest paddock, and to 2 cm wherever it could be dragged. An exported line is the track that the page planned, which is straight between waypoints. On the outside of a wide curve, those straights can be some tenths of a meter from a perfectly smooth copy of the master.

### An import never gives the machine ground that isn't yours

It gets none that's more than 5 cm outside the boundary, or inside one of its holes, and it never sows more than 5 cm inside a hole. The proofs and the check only cover where the fence and the trees are put. [In a turn, with the seeder up, a wing can cross them by more than that](#where-the-proofs-stop).

**Proved** in [importing.stet](site/src/farm/importing.stet) and [circle.stet](site/src/geometry/circle.stet), of the boundary and the holes as they're laid on the map:

- The fence is either the boundary itself, corner for corner, or has passed the check below.
- Each hole has a tree that covers all of its corners. After "Keep my work", [keeping.stet](site/src/farm/keeping.stet) proves the same to within 2 cm, since the tree may be one that you already had.

**Checked on every import:** a thinned fence goes no more than 2 cm outside the boundary, and has over 98% of its ground. The check itself is only tested.

**Only tested:** reading the file, laying the boundary on the map with its corners clockwise, the trees at the file's points, moving the fence onto the open map for "Keep my work", that a hole's circle is the smallest, that an import is only thinned when it has to be, and that the thinning finds a fence at all. Tests survey the fences of generated boundaries, with wobbles, ditches, spikes and necks.

It's also only tested that no pass or lap sows more than 3 cm inside a tree's circle, on generated trees of every size. A lap round a large tree has closer waypoints for that.

The thinning isn't the best possible, so it can refuse a boundary that could just have been kept under 2%. A boundary that wobbles loses a strip about one and a half times as wide as its wobble, and a neck of about 3 m or less may be cut, with all that's behind it. A file with 10,000 points took up to 2 s to open, during which the page is frozen.

### "Keep my work" never loses or moves your work

It never loses a tree, a line or a kept layout, or moves one by more than 5 cm on the ground. It never shrinks a tree, or grows one by more than 2 m at a time.

**Proved** in [keeping.stet](site/src/farm/keeping.stet), whenever the choice isn't refused:

- The map keeps its place on Earth. On it, the line and the kept layouts are exactly as they were, with the same names in the same order, and so are the machine and the prices.
- Every tree is still there, with the very same middle, and a radius that's no smaller and at most 2 m larger. If the holes were all covered already, the trees are exactly as they were.
- No more trees are added than there are holes that none of yours could grow over.
- Between its first and last handles, each line has the very same waypoints as before, however much the fence grows or shrinks.

**Only tested:** which tree grows, that it's by no more than is needed, what the page says of that, that the passes lie along the old ones to 1 mm, that the new fence is within 1 mm of where the file says, when the choice is offered or refused, saving the result, and Undo.

The laps, the turns and the ends of the passes follow the new fence, so they do move.

With a boundary of 4 km and 10,000 points, 40 trees and a full list of layouts, it took about 15 s, during which the page is frozen.

### An export has every pass exactly once, and can be driven

**Proved** in [exporting.stet](site/src/farm/exporting.stet):

- A layout can be exported if the paddock has a place on Earth and the layout isn't [turned down](#a-layout-with-a-bend-tighter-than-the-machine-can-follow-is-never-recommended), and not otherwise. So no export has a recorded bend that's tighter than the turning radius, or needs a turn that's marked as blocked.
- It has one row for each pass and lap, and no others. They're numbered from 1 in the driving order, and each has its track's points in the order that they're driven.

**Only tested:** writing those rows as GeoJSON, their names and kinds, the spacing of their points, and the fence, the trees and the master. Tests read the file back, and measure it on the ellipsoid.

### Every pass appears exactly once in the driving order

**Proved** in [route.stet](site/src/planning/route.stet), [order.stet](site/src/planning/order.stet) and [layout.stet](site/src/planning/layout.stet):

- The driving order has each pass and lap that was generated once, and nothing else, apart from any that's [left out of a pocket](#a-small-pocket-that-cant-be-reached-counts-as-missed).
- Each is driven from one end to the other. Only a lap may be begun partway round.
- Each but the first has a turn before it.

**Only tested:** generating and trimming the passes and laps, that a lap begun partway is driven all the way round, that the laps come last, and that the turns join up.

### A straight pass beside a straight fence is never in pieces

Only a tree or another part of the fence can cut it. A pass runs *along the edge* of the turning strip where the part of the seeder that decides the lift keeps within 1 mm of that edge for 3 m or more, and until it strays to 1.25 mm. There it's sown if you lift Early or Halfway. If you lift Late it's left out, since it would sow no new ground.

A fence whose corners are out of line by more than a quarter of a millimeter isn't straight for this, so its corners can still cut a pass that's right on the edge.

**Only tested:** on generated fences that face any way, with any machine, at every tenth of a millimeter near the edge and at slight slants.

### A small pocket that can't be reached counts as missed

A *pocket* is a part of the paddock, such as the corner behind a dam, for which both of these hold:

- Every gap into it is narrower than the machine's width, by any amount over a thousandth of a millimeter. A gap is the shortest line between two trees, a tree and the fence, or two parts of the fence.
- It has less than 10% of the ground that's inside the fence and not under a tree. It's measured up to those gaps, in 500 rows across the paddock, so a part within a row or two of 10% could go either way. Each part is judged by itself, even if it opens off another, so several pockets can add up to more than 10%.

A pocket gets no pass or lap, its ground counts as missed, and the layout isn't turned down for it. If that left out a pass or a lap, the page says "Some ground can't be reached". Any other part is planned as usual, so if the machine finds no way to a pass or a lap there, the layout is turned down.

**Proved** in [layout.stet](site/src/planning/layout.stet): a pass or a lap is left out just if it starts in one of the pockets that were found, and the layout is marked for that message just if one is. The areas come from the tracks that are driven, as below, so what's left out is never counted as covered.

**Only tested:** finding the pockets and their sizes, and that a pass lies wholly in the part where it starts. Tests shut off parts of 9.8% and 10.2% with gaps 1 mm either side of the width, and compare the laps among crowded trees with a plain flood fill.

### Overlap is counted only once in the area covered

The ground is sliced into rows, and the proofs start from where the fence, the trees and the swaths cross each row.

**Proved** in [rows.stet](site/src/planning/rows.stet), [tally.stet](site/src/planning/tally.stet), [coverage.stet](site/src/planning/coverage.stet) and [advice.stet](site/src/planning/advice.stet):

- A layout's areas are what you'd get by going through each centimeter of each row that's inside the fence and not under a tree. It counts once as covered if any swath lies on it, and otherwise as missed. It counts once as sown twice if two or more do.
- The weight of seed sown twice is the seed rate times all the sowing beyond the first, so ground that's sown three times wastes two lots.
- No area is negative. No more is covered or missed than is arable, and no more is sown twice than is covered.
- The swaths are sliced from the tracks that the steps drive, at the machine's width.

**Only tested:** the slicing, which finds those crossings and joins swaths that just touch, and how long and how thick the rows are. Tests compare it with areas worked out by hand, and with a count of the times that the seeder's bar passes over a point.

### The areas don't depend on which way the paddock faces

Missed ground and ground sown twice are each within 0.05 ha or 5% of the true figure, whichever is more. The seed, the cost and the map's shading follow from the same rows.

**Only tested:** against a much finer survey, on generated paddocks of up to 4 km with straight and curved lines. The limits that are left:

- The areas are sampled, in rows that run at a slant to the passes and the fence, and are up to about 3 m thick on the largest paddocks. So the allowance is measured, and isn't guaranteed. In 7,400 layouts, the worst error was a sixth of it, at 0.008 ha in 0.41 ha. The worst for the shading was a fifth.
- The true figure is taken to be that of the tracks as they're drawn. Those are straight between waypoints, which are up to 5° apart on a lap.
- A shaded patch's corners can be out by a row, and a hairline of under 3 cm is counted but isn't shaded.

### A layout with a bend tighter than the machine can follow is never recommended

**Proved** in [advice.stet](site/src/planning/advice.stet), [layout.stet](site/src/planning/layout.stet) and [suggestions.stet](site/src/planning/suggestions.stet):

- On a recommended layout's passes and laps, every recorded radius is at least the turning radius and at least half the width. None of its turns is marked as blocked.
- A layout is turned down only if it has a recorded bend that's too tight, a blocked turn, a blocked way onto its first pass, or no passes. If any are left in **Compare**, the cheapest is recommended, or the first of equals.
- If **Suggest layouts** finds a line, it's one that isn't turned down. If **Ease the curve** finds one, none of its passes is too tight, though its turns may still have no room.

**Checked on every turn:** if its recorded radius is more than 0.1% too tight, it's marked as blocked, so its layout isn't recommended. That no such turn is ever planned is only tested.

**Only tested:** that the recorded radii are right, that there's no kink where two tracks meet, that those two buttons find a line at all, and the distances and costs. Tests survey the tracks independently on generated paddocks, and compare the passes with copies that are sampled 16 times as finely.

### A recommended layout can be driven onto without reversing

The map has no gate. So the first pass can be driven onto if there's a way to it, going forward at the turning radius with both wings clear, from a lap or from anywhere with room to drive a full circle. That way isn't drawn, and adds no turn, distance or cost.

If there's none, the page says "There's no way onto the first pass", unless a bend is too tight or a turn has no room, which come first. Either way the start is marked in the driving order, and on the map by a turning circle that doesn't fit.

**Proved** in [advice.stet](site/src/planning/advice.stet) and [suggestions.stet](site/src/planning/suggestions.stet): a layout that's recommended or suggested has a way in that isn't marked as blocked. Its radius is checked on every call, as a turn's is.

**Only tested:** finding that way, that it ends at the first pass, and that its wings are clear. Tests survey it, and compare the verdict with a separate, plain search on generated paddocks.

### A paddock that you've worked on is never replaced without your saying so

Before a new fence, an example, a file or an imported boundary replaces it, the page offers "Save to a file first", "Replace" and "Cancel", and for a boundary nearby, "Keep my work". Cancel or Escape changes nothing. It doesn't ask if the fence, trees, line and kept layouts are all just those of one example, whatever the machine and the prices, or if a file can't be opened.

For a new fence, it asks before the drawing begins. If the old paddock is worked on during the drawing, in the panel or in another tab, it asks again when the fence is closed.

Undo reaches a replaced paddock however many changes come after it. A reload or a change in another tab ends Undo, and the question warns of both. The message that promises Undo goes as soon as Undo is used or has ended.

**Only tested:** page tests try each way of replacing a paddock against each kind of work, and against what may follow it. One undoes 1,200 changes. The page can't tell whether the browser really kept a file that it saved.

### Turns among trees

Nothing is proved about these two rules.

| Rule | Tested |
|-|-|
| Trees in open ground never make a layout "No room to turn". | On generated woodland with room to drive a full circle between any two obstacles and at every pass's end, no turn is marked. Each turn joins its passes, goes forward, keeps to the turning radius and keeps its wings clear. |
| Among trees in open ground, the machine never drives far out of its way. | With the starting machine and generated trees of up to 10 m radius, no turn is more than 200 m longer than the straight line to its end, or to the nearest part of the lap that it joins, unless the fence is in the way. Other machines and larger trees do as well in proportion. The search for a shorter way never loses a clear one, or makes it longer. |

### Where the proofs stop

Nothing is proved about keeping the wings off the fence and the trees, or about which turns get marked. That's only tested, and isn't exact. In a turn, a wing can go about 0.3 m over the fence or into a tree's circle. While sowing, it goes no more than 3 cm into a tree's circle.

The proofs also say nothing about a calculation that panics or never ends, and nothing about what the page draws or which layouts it passes to the rules. Page tests read back its figures, lists and map, and compare them with answers worked out by hand.

    stet prove --thorough
    stet test --thorough --scripts

## What it takes for granted

- The machine is a rigid bar on flat ground, and never reverses. A towed seeder's drift isn't modeled.
- While sowing, it also can't follow a bend of under half its width, where the inner wing would run backward.
- Bends are measured at waypoints that are at most 2° apart on a pass, and at the tightest point between two. Where a repeated bend would fold over itself, the pass has a corner, which is always too tight. A track that backed up would count as a corner too.
- The turning strip goes round trees as well as inside the fence, and its laps are sown last. Laps round off their corners and stay out of gaps that are too narrow to turn in, and that ground counts as missed. A nook that fits the turning circle by only a few centimeters may get no lap.
- A lap goes round a small tree no closer than the turning circle. If that leaves two laps nowhere more than a quarter of the machine's width apart, only the one that's nearer to the passes is driven, and the ground that this leaves unsown counts as missed. Laps that are the same to within 1 cm are driven once, under the lowest number. Laps that are farther apart anywhere are both driven, and where they coincide, that ground is sown again. This is only tested.
- Every lift between passes is a turn, including a swerve round a tree. A turn may cross sown ground, and must keep both wings off the fence and the trees, to within about 0.3 m.
- A turn is one curve if it can be, and otherwise follows a lap. If neither is clear, or the way is more than 10 turning radii longer than the straight line, the page searches for a shorter detour round the trees and the fence's corners. A detour is drawn, played and priced as one turn.
- A lap is begun at a place that's easy to reach, and may be driven in either direction.
- If just one pass has an end with no way out, the driving order starts there, and that start is what's marked.
- Passes of under 3 m are left out. Where a line curls so far that passes close in from two sides, the seam between them is missed or sown twice. A pass that ends at such a seam, or just short of a corner, counts as having a corner.
- A layout's cost is its driving, its turns, its wasted seed and the profit on its missed ground. The starting prices are guesses. The driving order and the suggestions come from short searches, and may not be the best possible.
- A paddock can be 4 km across, with 80 corners and 40 trees. At that size, each change took 0.5 s with a 15 m machine and 3 to 5 s with a 3 m one, where the first example takes about 50 ms. A change takes up to four times as long in a well-treed paddock with a large part that can't be reached, since the search has to try everything. The largest paddock with a deeply jagged fence took about 2 s with a 15 m machine, and about a minute with a 3 m one.
- The page is frozen while it works, and those times are for one layout. Changing the paddock, the machine or the list works out every kept layout again, which took 12 s and 300 MB for a full list on the largest paddock with a 15 m machine.
- Undo keeps a copy of the project for every change, so the page's memory grows until it's reloaded.
- Drawing a new fence clears the trees and the kept layouts.
- A line has up to 12 handles. Neighbors are at least 5 m apart, and the line can't double back at one by more than 120°.
- Up to 12 layouts can be kept. Viewing a kept layout keeps the line that it replaces, so if the list is full, the page asks you to make room first. It's proved in [project.stet](site/src/project.stet) that this loses no line.

## What "No room" can still miss

"No room" means that no way was found. The search tries 12 places round each tree, turning circles at each corner that juts in, and a few ways out of each end of the turn. The same goes for the way onto the first pass. So a driver might still find a way:

- through a gap or a lane that's barely wider than the machine, above all one that bends, or that leaves no room to line up;
- by weaving among trees that stand closer together than the machine's turning circle;
- out of a corner or a nook where only a very exact swing fits, or where the wings would fit but a circle as wide as the machine wouldn't;
- by driving the passes in another order.

A tree in open ground does still get a turn marked if the strip is so narrow that a pass ends too close to steer round it. That turn really has no room, and needs a wider strip.

## Where a turn can still be long

- Where the fence is in the way, as between the arms of a U, a turn goes round inside it.
- A way that's within 10 turning radii of the straight line, which is 100 m for the starting machine, is kept even if there's a shorter one. Nor is a detour always the very shortest.
- Where the search misses a way, in the tight places listed above, the turn still follows a lap, however far round that is.
- The driving order is chosen before detours are searched for, so the next pass or lap isn't always the nearest. A turn between two that are far apart is long, even if it's straight.

## The code

In site/src, geometry/ has curves and polygons, and planning/ turns a line into a layout. Neither knows about the page. farm/ reads and writes GeoJSON, editor.stet holds the project, map/ draws and edits it, and panel/ has the figures and tables.

It uses Stet's look, data_table, gestures, undo, uploads, icons, dialog, menus, tabs, toasts, tooltips and shortcuts. From extra/zoomable it takes only the buttons, since that frame stops at its picture's edges, and a fence has to be drawn beyond them. It leaves extra/panes, since the panel has one useful width and goes below the map on a phone.
