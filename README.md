# Curved Passes Across a Paddock

This web page helps a farmer plan how to sow a paddock. A guided seeder repeats one *master line* across the ground, a machine's width at a time. You bend that line, and the page shows the ground that's sown twice, the wedges that are missed, and the bends and turns that the machine can't make.

- A *pass* is one unbroken run with the seeder down, along a copy of the master line.
- The *turning strip* is the band inside the fence and round each tree. Passes stop at it, so that the machine has room to turn.
- A *lap* is one trip round that strip. The strip is a whole number of laps wide, and is sown last.
- A *layout* is all the passes, laps and turns that follow from one line.

The page has no server. It's written in Stet, whose pages are experimental, and has only been tried in Chromium.

## Plan a paddock

Run `stet run --watch` in this folder, and open the address that it prints. Save this boundary as `home.geojson`:

```json
{"type": "Polygon", "coordinates": [[
  [142, -36.5], [142.006, -36.5], [142.005, -36.503], [142, -36.5035], [142, -36.5]
]]}
```

Leave the prices and the machine as they are on a first visit. The machine is 15 m wide, turns in 10 m, has a strip of 2 laps and lifts halfway.

1. Choose **Paddock**, then **Import a boundary**, and pick that file. The page shows a paddock of 17.65 ha with a straight line, and says "The machine can drive this".
2. Press **Keep this line**. It's now "Layout 1" under **Compare**.
3. Click the purple line's middle handle, and press Shift and the down arrow twice. That bends the line by 20 m, and makes it cheaper.
4. Press **Suggest layouts**, which adds a straight line and a refinement of yours. **Compare** now shows:

   | Layout | km | Turns | Twice kg | Missed ha | Cost |
   |-|-|-|-|-|-|
   | Layout 1 | 12.6 | 22 | 7 | 0.46 | $402 |
   | Straight 1 (Recommended) | 12.9 | 23 | 7 | 0.15 | $318 |
   | Refined 1 | 13.0 | 25 | 17 | 0.17 | $335 |
   | Your line | 13.2 | 25 | 17 | 0.27 | $369 |

5. Click "Straight 1". It has 22 passes and 2 laps, and covers 17.49 ha. **Driving order** lists them, and **Drive it** plays them.
6. Choose **Paddock**, then **Export for the tractor**. The page saves `paddock.geojson`, which has the fence, the master line and those 24 passes and laps.

The **Paddock** menu can also draw a fence, open an example or save the paddock to a file, and the **Fence** and **Trees** tools adjust it. You can drag the line or its handles, or pull a new handle out of a +. The arrow keys move what's selected, or else pan the map. Red marks what can't be driven, and **Ease the curve** relaxes the line until no pass is too tight.

## What's proved and what's only tested

What's **proved** holds for every input. What's **checked** is tested by the page each time that it's done. The rest is **only tested**, mostly on generated paddocks.

A *track* is the path of a pass, a lap or a turn. It runs straight from one *waypoint* to the next, and the page records the radius of the bend at each. A turn is *marked* if the page found no room for it.

| Rule | Proved | Only tested |
|-|-|-|
| [Driving order](#passes-laps-and-turns) | It has each pass and lap once, apart from those in a pocket, and nothing else. Each is driven from end to end, and each but the first has a turn before it. | Making and trimming the passes and laps. That the laps come last and go right round, and that the turns join up. |
| [Recommending](#which-layout-is-recommended) | A layout is only turned down for a fault that it has, and the cheapest of the rest is recommended. That one has no recorded bend that's too tight, and no marked turn or way in. Each turn's radius is **checked**. | That the radii, marks, distances and costs are right, that no turn is planned too tight, and that tracks meet with no kink. |
| [Suggesting and easing](#which-layout-is-recommended) | A suggested line isn't turned down. An eased one has no pass that's too tight. | That either button finds a line. |
| [Areas](#areas-and-cost) | The areas and the wasted seed are what a count of each centimeter of each row gives for the driven tracks, so overlap is covered only once. No area is negative, no more is covered or missed than is arable, and no more is sown twice than is covered. | Slicing the ground into rows, and so how true the areas are. |
| [Pockets](#pockets) | A pass or a lap is left out just if it starts in a pocket that was found. The layout is flagged just if one is. | Finding and sizing the pockets, and that a pass stays in the part where it starts. |
| [Importing](#importing-a-boundary) | The fence is the boundary itself, or has been **checked** to go at most 2 cm outside it and to keep over 98% of its ground. A tree covers the corners of each hole. | That check, reading the file, laying it on the map, the thinning, the trees at points, and that a hole's circle is the smallest. |
| [Keep my work](#keep-my-work) | No tree is lost, moved, shrunk or grown by over 2 m. Each hole is covered to 2 cm, and no more trees are added than there are holes that none could grow over. If all were covered, no tree changes. The place, machine, prices and lines stay, with the same waypoints between their end handles. | When it's offered or refused, which tree grows and by how much, the counts of trees, and that the fence and the passes are true to 1 mm. |
| [Exporting](#exporting-for-the-tractor) | It succeeds just if the paddock has a place and the layout isn't turned down. It has each pass and lap once, numbered in driving order, with its track's points. | Writing that as GeoJSON, and the fence, the trees and the master. |
| [Your work](#your-work) | Viewing a kept layout loses no line. | The question before replacing, Undo and saving. |
| [Keeping clear](#passes-laps-and-turns) | Nothing is proved. | That the wings keep off the fence and the trees, the turns among trees, and passes along the strip's edge. |

The proofs say nothing about a calculation that panics or never ends, about what the page draws, or about which layouts it passes to the rules. Page tests read back its figures, lists and map, and compare them with answers worked out by hand.

## The rules

### Passes, laps and turns

**Every pass and lap appears exactly once in the driving order,** unless it's in a [pocket](#pockets). The laps come last. A pass is driven from one end to the other. A lap is begun at a place that's easy to reach, and is driven all the way round in either direction.

A pass ends when the seeder's first tip, its middle or its last tip reaches the strip, as you lift Early, Halfway or Late. Passes of under 3 m are left out. Where a line curls so far that passes close in from two sides, the seam between them is missed or sown twice.

**A straight pass beside a straight fence is never in pieces,** unless a tree or another part of the fence cuts it. A pass runs *along the edge* of the strip where the part of the seeder that decides the lift keeps within 1 mm of that edge for 3 m or more, until it strays to 1.25 mm. There it's sown if you lift Early or Halfway. If you lift Late it's left out, since it would sow no new ground. A fence that's over 0.25 mm out of line isn't straight, so its corners can still cut such a pass.

Laps round off their corners and stay out of gaps that are too narrow to turn in. A lap goes round a small tree no closer than the turning circle. If that leaves two laps nowhere more than a quarter of the machine's width apart, only the one that's nearer to the passes is driven. The ground that all this leaves unsown counts as missed. Laps that are the same to within 1 cm are driven once, under the lowest number. Laps that are farther apart anywhere are both driven, and where they coincide, that ground is sown again.

**No pass or lap sows more than 3 cm inside a tree's circle.** Every lift between passes is a turn, including a swerve round a tree. A turn goes forward from one pass to the next, no tighter than the turning radius, and may cross sown ground. It keeps both wings off the fence and the trees, to within about 0.3 m.

A turn is one curve if it can be, and otherwise follows a lap. If neither is clear, or the way is over 10 turning radii longer than the straight line, the page searches for a shorter detour round the trees and the fence's corners. That search never loses a clear way, or makes it longer. A detour is drawn, played and priced as one turn.

**Trees in open ground never make a layout "No room to turn".** Ground is open if there's room to drive a full circle between any two obstacles and at every pass's end.

**Among such trees, the machine never drives far out of its way.** With the starting machine and trees of up to 10 m radius, no turn is over 200 m longer than the straight line to its end, or to the nearest part of the lap that it joins, unless the fence is in the way. Other machines and larger trees do as well in proportion.

### Which layout is recommended

**A layout with a bend tighter than the machine can follow is never recommended.** A layout is turned down for these faults, in this order, and for no other:

1. A pass or a lap bends tighter than the turning radius, or than half the machine's width, where the inner wing would run backward. A corner is always too tight. A pass has one where a repeated bend would fold over itself, or if it ends at a seam or just short of a corner. A track that backed up would count as one too.
2. There's no room for a pass.
3. A turn is marked, because it has no room or came out over 0.1% too tight.
4. There's no way onto the first pass, and the page says just that.

Of the layouts in **Compare** that are left, the cheapest is recommended, or the first of equals. **Suggest layouts** only adds lines that aren't turned down. After **Ease the curve**, the turns may still have no room.

**A recommended layout can be driven onto without reversing.** The map has no gate, so the way in may start from a lap, or from anywhere with room to drive a full circle. It goes forward at the turning radius with both wings clear. It isn't drawn, and adds no turn, distance or cost. If there's none, then whatever the verdict, the start is marked in the driving order, and on the map by a turning circle that doesn't fit. If just one pass has an end with no way out, the driving order starts there.

### Areas and cost

**Overlap is counted only once in the area covered.** The ground inside the fence and not under a tree is sliced into rows. Each centimeter of a row counts once as covered if any pass or lap sows it, and otherwise as missed. It counts once as sown twice if it's sown again. The weight of seed sown twice is the seed rate times all the sowing beyond the first, so ground that's sown three times wastes two lots.

**The areas don't depend on which way the paddock faces.** Missed ground and ground sown twice are each within 0.05 ha or 5% of the true figure, whichever is more. The seed, the cost and the map's shading follow from the same rows.

A layout's cost is its driving, its turns, its wasted seed and the profit on its missed ground.

### Pockets

**A small pocket that can't be reached counts as missed.** A *pocket* is a part of the paddock, such as the corner behind a dam, for which both of these hold:

- Every gap into it is narrower than the machine, by over a thousandth of a millimeter. A gap is the shortest line between two trees, a tree and the fence, or two parts of the fence.
- It has under 10% of the ground that's inside the fence and not under a tree, measured up to those gaps. Each part is judged by itself, even if it opens off another, so several pockets can add up to more.

A pocket gets no pass or lap, and the layout isn't turned down for it. If that left one out, the page says "Some ground can't be reached". Any other part is planned as usual, so the layout is turned down if there's no way to a pass or a lap there.

### Your work

Changes are saved in the browser. A field that refuses an entry says what range it takes. Viewing a kept layout keeps the line that it replaces, so if the list is full, the page asks you to make room first. Drawing a new fence clears the trees and the kept layouts.

**A paddock that you've worked on is never replaced without your saying so.** Before a new fence, an example, a file or an imported boundary replaces it, the page offers "Save to a file first", "Replace" and "Cancel". Cancel or Escape changes nothing. It doesn't ask if a file can't be opened, or if the fence, trees, line and kept layouts are just those of one example, whatever the machine and the prices. For a new fence, it asks before the drawing begins. It asks again when the fence is closed, if the old paddock was worked on meanwhile, in the panel or in another tab.

**Undo goes back through any number of changes,** so it reaches a replaced paddock. A reload or a change in another tab ends it, and the question warns of both. The message that promises Undo goes as soon as Undo is used or has ended.

### Importing a boundary

The page opens a GeoJSON collection, feature or bare shape, in longitude and latitude on WGS 84.

- Each polygon is a paddock, as is each part of a multipolygon. If there are several, you choose from a list of their names and hectares, less any holes. One that's refused leaves the list open.
- North is up. Sides run straight on the ground, and the corners are numbered clockwise from the file's first. Heights are ignored, and so is a point that repeats the one before it.
- A boundary that would do as a fence comes in as it is. Any other is thinned from the inside, and the page says how much ground that gave up.
- Each hole becomes a tree, which is the smallest circle that holds it. Each point becomes a tree of its "radius" in meters, or else 6 m, if that reaches inside the boundary. A radius under 2 m becomes 2 m. Other features are ignored.
- The line starts straight, parallel to the fence's longest side and halfway across the paddock. The machine and the prices stay, and the kept layouts go. One Undo takes the import back.
- The page refuses a file that isn't GeoJSON or has no polygon. It refuses a paddock whose positions aren't degrees, or that crosses or touches itself, can't be thinned for under 2% of its ground, or is past a [limit](#sizes). A point that isn't in degrees might be a tree in any paddock, so that's refused too. A refusal says why, and changes nothing.

**An import never gives the machine ground that isn't yours.** It gets none that's over 5 cm outside the boundary or inside a hole, and never sows over 5 cm inside a hole. A lifted wing [can cross by more](#turns).

**An imported paddock is true on the ground.** Every distance on its map, and every position that's exported, is true to within 5 cm. It keeps its *place* on Earth through edits, Undo, a reload and saving to a file. Examples, drawn fences and paddocks that were saved before there was an import have no place.

### Keep my work

This is a fourth choice in the question before an import. It's offered if the open paddock has a place, and its fence and the new one overlap or come within 100 m. The file is read, listed, thinned and refused as for any import.

**It takes the new fence, and never loses a tree, a line or a kept layout, or moves one by over 5 cm on the ground,** even if it's now outside the fence. Kept layouts keep their names and order, and the machine and the prices stay. Every layout is worked out again, so the laps, the turns and the ends of the passes follow the new fence. The map shows all of that fence, and one Undo takes everything back.

The file's points aren't planted, but the machine is kept out of its holes. **No tree shrinks, or grows by over 2 m at a time,** since each hole is judged against your trees as they were before the import:

1. If one of them covers the hole to within 2 cm, nothing changes.
2. If one would cover it with a radius that's up to 2 m larger, and at most 200 m, it grows just enough, and its middle stays put. If several would, it's the one that needs least, or the first of equals.
3. Otherwise the hole gets a new tree.

The page says how many trees were grown and how many planted, if any were, and how much ground any thinning gave up. The new fence is laid on the map that you already have. If there it would be off the edge or too large, or there would be too many trees, the page says why and changes nothing, and the question stays open.

### Exporting for the tractor

**An export has every pass and lap exactly once, and can be driven.** If the paddock has no place, the layout is turned down or a new fence is being drawn, nothing is saved and the page says why. Otherwise the layout on the map is saved as one GeoJSON collection, in which each feature has a "kind":

| Kind | Shape | Also has |
|-|-|-|
| "fence" | A polygon, counterclockwise as GeoJSON asks | |
| "tree" | A point | "radius" |
| "master" | The master line, run on past the paddock at both ends | The machine's "width" |
| "pass" or "lap" | A line for each row of **Driving order**, in that order and in the direction that it's driven | That row's "number", from 1, and its "name" |

Turns are left out, and a line's points are at most 25 m apart.

## Limits

### Sizes

| What | Limit |
|-|-|
| A paddock | It can be up to 4 km across, with up to 80 corners and 40 trees of 2 to 200 m radius. |
| An imported boundary | It can have up to 10,000 points, and be up to 80° from the equator. |
| The map | It reaches 10 km each way from the middle of the first boundary. North is exactly up there, and within about half a degree at the edge. |
| A line | It can have up to 12 handles, with neighbors at least 5 m apart. It can't double back at one by over 120°. |
| Kept layouts | There can be up to 12, and **Suggest layouts** needs room for two. |

### Time and memory

The page is frozen while it works, except for **Suggest layouts**. Changing the paddock, the machine or the list works out every kept layout again. Undo keeps a copy of the project for every change, so memory grows until a reload.

| Job | Measured |
|-|-|
| One layout of the first example | About 50 ms |
| One layout of the largest paddock | 0.5 s with a 15 m machine, and 3 to 5 s with a 3 m one |
| The same, with a deeply jagged fence | About 2 s, and about a minute |
| A well-treed paddock with a large part that can't be reached | Up to four times as long as usual |
| A full list on the largest paddock, with a 15 m machine | 12 s and 300 MB |
| Loading a paddock of 3.9 by 3 km, with 40 trees, a full list and a 6 m machine | 16 s |
| Importing 10,000 points | Up to 2 s |
| "Keep my work" with those, on the largest paddock with a full list | About 15 s |
| Suggesting layouts for 590 ha, with 30 trees and a 9 m machine | 19 s |

### Accuracy

- The machine is a rigid bar on flat ground, and never reverses. A towed seeder's drift isn't modeled, and the starting prices are guesses.
- Waypoints are at most 2° apart on a pass and about 5° on a lap. Bends are measured at them, and at the tightest point between two. Areas and exports follow the straights between them, which can be some tenths of a meter from a smooth copy of the master on the outside of a wide curve.
- Areas are sampled in slanting rows, which are up to about 3 m thick, so their allowance is measured and isn't guaranteed. In 7,400 layouts, the worst error was a sixth of it, or a fifth for the shading. A shaded patch's corners can be out by a row, and a hairline of under 3 cm is counted but isn't shaded.
- Pockets are measured in 500 rows, so a part within a row or two of 10% could go either way. A nook that fits the turning circle by only a few centimeters may get no lap.
- Distances agree with Vincenty's formula to 1 mm across the largest paddock, and to 2 cm wherever it could be dragged, even across the 180th meridian.
- The driving order and the suggestions come from short searches, and may not be the best possible.

### Turns

- There's no safety margin. The first lap puts a wing's tip right on the fence, and in a turn a wing can go about 0.3 m over the fence or into a tree's circle.
- "No room" means that no way was found, for a turn or onto the first pass. The search tries 12 places round each tree, turning circles at each corner that juts in, and a few ways out of each end. A driver might still get through a gap or a bent lane that's barely wider than the machine, weave among trees that are closer than the turning circle, or leave a nook by a very exact swing. Another order of passes might work too.
- If the strip is so narrow that a pass ends too close to a tree to steer round it, that turn really has no room, and needs a wider strip.
- A turn can still be long. It goes round inside a fence that's in the way, and follows a lap however far if the search finds nothing shorter. A way within 10 turning radii of the straight line is kept, and a detour isn't always the very shortest. The order is chosen before the detours, so the next pass or lap isn't always the nearest.

### Files and the page

- **No real guidance screen has been tried with an export.**
- The thinning can refuse a boundary that could just have been kept under 2%. One that wobbles loses a strip about one and a half times as wide as its wobble, and a neck of about 3 m or less may be cut off, with all that's behind it.
- A boundary that overshoots its start by even 1 cm is refused as crossing itself. The page doesn't say where, and can't mend it.
- A long, thin hole takes a great deal of ground, which isn't mentioned or counted as missed. A tree belt of 358 by 10 m becomes a tree of radius 179 m.
- Some obstacles are dropped or shrunk without a word, so passes go through them. A multipoint gets no tree, nor does a dam that's a polygon of its own, and a "radius" of "20 m" gives 6 m.
- Opening a saved file also replaces the machine and the prices, which the question doesn't say. The page can't tell whether the browser really kept a file that it saved.
- If the paddock in the browser can't be read, the page shows Creek bend and says nothing. The old text is stored under "project.unread", but the page has no way to it.
- **Suggest layouts** can't be stopped, and suggestions that arrive after an Undo wipe out Redo.
- On a phone with a touch screen, the top bar needs 405 px. A narrower page scrolls sideways, and cuts off the help button.

## The code

    stet prove --thorough             # proves the claims
    stet test --thorough --scripts    # runs all the tests, in about 7 minutes
    stet test site/src/farm           # runs one folder's tests
    stet release                      # writes the site to site/dist

It's all in site/src, where no two modules import each other.

| Where | What's there |
|-|-|
| geometry/ | Curves, polygons and the Earth's shape. It knows nothing of the page. |
| planning/ | Turns a line into a layout, and prices it. It knows nothing of the page either. Start with layout.stet. |
| farm/ | Imports and exports GeoJSON, and has "Keep my work". |
| map/ | Draws the map, and handles the pointer and the keys on it. |
| panel/ | The fields, figures and tables beside the map. |
| project.stet, editor.stet, editing.stet | What's saved, the open project with its Undo, and the changes that the map can make to it. |
| app.stet, menu.stet, replacing.stet, downloads.stet | The page's frame, the Paddock menu, the question before replacing, and the files that are saved. |
| verdicts.stet, units.stet, refusal.stet | The words for verdicts and quantities, and the failure that carries a sentence for the farmer. |
| testing/ | The helpers that tests share. |

Each claim is in the function or the type that it's about. Most are in route, order, layout, advice, suggestions, rows, tally and coverage under planning/, and in importing, keeping and exporting under farm/.

The tests of x.stet are beside it in x.tests. Those that try a rule of planning/ or farm/ through the page are in x_on_page.tests, and the example above is in app.tests. These are the helpers in testing/:

| Files | What they're for |
|-|-|
| page_steps, page_readings | Working the page, and reading back what it shows. |
| projects, paddocks, outlines, farm_maps | Inputs, both fixed and generated. |
| imports, exports | Importing a file without the page, and reading an export back. |
| surveys, fine_survey, geodesy | Slow, plain measures. Never merge one of these, or a spec function, with the code that it checks. |

The page uses Stet's look, data_table, gestures, undo, uploads, icons, dialog, menus, tabs, toasts, tooltips and shortcuts. From extra/zoomable it takes only the buttons, since that frame stops at its picture's edges, and a fence has to be drawn beyond them. It leaves extra/panes, since the panel has one useful width and goes below the map on a phone.
