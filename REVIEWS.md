# Reviews

Bugs 1 to 3 have since been fixed, and so have two of the points for the owner: the pocket that can't be reached, and the hole that was planted without a word. README.md has the rules as they are now. The other points are still open.

## 2027-01-09, of b47b973

Two bugs were found, and both were seen on the page. The machine is the starting one, unless another is given.

### 1. A pass along the edge of the turning strip is cut into scraps, or lost

**Input.** Open Example: Dogleg, press **Suggest layouts**, click "Straight 1", and set **Lift the seeder** to Late.

**Right answer.** "Left 1" is straight, runs parallel to a straight fence and has no tree near it. So it's one pass of 518 m, or none. The same line a meter to either side gives 63 turns and $827, or 62 turns and $764. SPEC.md has each pass in the driving order once, and compares layouts by their turns.

**What it did.** Driving order has "Left 1, part 1" to "part 48", of 9 m, 7 m, 5 m, 65 m and so on, with a turn between each two. The layout has 110 turns and costs $894, and "Recommended" goes to "Refined 1" at $828, which is dearer than either right answer. There's no warning.

The page's own straight suggestions lead there in other ways too:

- **It misses ground, and is exported.** Import the box from (142, −36.5) to (142.005, −36.504), suggest layouts, click "Straight 1" and lift Early. The master line should be one pass of 384 m, for 26 turns and 0.55 ha missed. It's 15 scraps, for 40 turns and 0.96 ha missed, and **Export for the tractor** writes all 15.
- **It isn't only Early and Late.** With that line, lift Halfway and enter a width of 12.5 m. "Left 1" is in 14 or more scraps, and there are 46 turns.
- **It's recommended, with nothing changed after the search.** Import the polygon (142, −36.5), (142.01, −36.501), (142.01, −36.505), (142, −36.504), lift Late, and suggest layouts. The recommended "Straight 1" has three scraps of "Left 1", of 3 to 4 m each, and they're exported.
- **The whole pass can go.** On Dogleg's "Straight 1", lifting Early leaves out the master line's own pass, and 2.10 ha are missed. With the line 1 mm farther in, it's there, and 1.33 ha are. This one was run through the planning code, and not the page.

### 2. The lap round a large, round hole sows more than 5 cm inside it

**Input.** Import the box from (142, −36.5) to (142.012, −36.508), with a hole of 360 points on a circle of radius 150 m round (142.006, −36.504). Export it.

**Right answer.** README.md says that the machine gets no ground that's more than 5 cm inside a hole. So the lap's line keeps at least 157.44 m from the hole's middle, allowing for the hole's straight sides.

**What it did.** The exported lap comes to 157.34 m, measured on the ellipsoid, so the wing sows 15 cm inside the hole. Through the planning code, it's 6 cm for a radius of 50 m, 11 cm for 100 m and 20 cm for 190 m. This is minor, but it breaks a rule that the owner said must hold.

### For the owner to decide

These look deliberate, or aren't ruled out, but could hurt a user.

- **A wing may cross the fence or a tree in a turn.** README.md allows about 0.3 m. Layouts that "the machine can drive" had a wing 0.23 m through the fence, and 0.25 m into a tree's circle. A first lap puts the tip right on the fence. Should there be a margin instead?
- **A long, thin hole takes a great deal of ground, and nothing says so.** A tree belt of 358 by 10 m (0.36 ha) in a paddock of 39.77 ha became a tree of radius 179 m, which left 29.67 ha. The lost ground doesn't count as missed.
- **Some obstacles in a file are dropped or shrunk without a word.** A dam that's a polygon of its own inside the paddock gets no tree, and nor does a multipoint. A "radius" of "20 m" gives a tree of 6 m. The passes are then planned through them.
- **"Keep my work" plants a hole again without a word.** A dam's tree that had been moved 10 m by hand got a second one beside it.
- **Opening a saved file also replaces the machine and the prices.** The question only says that the fence, trees, line and kept layouts will go.
- **If the browser's saved paddock can't be read, the page shows Creek bend and says nothing.** The old text is kept under "project.unread", but the page has no way to it.
- **A large paddock freezes the page as it loads.** One of 3.9 by 3 km, with 40 trees, a 6 m machine and 12 kept layouts, took 16 s in Chromium.

### What else was tried, and held

- **Bends and clearances:** 20,000 generated imports with creeks, wobbles, tree rows and mixed machines, and 3,300 bent or eased lines, run through the planning code and surveyed by their positions. No drivable layout had a bend over 10% too tight, a gap or a kink, and nothing panicked.
- **Areas:** missed and twice-sown ground on 12 of those paddocks agreed with a separate count of random points.
- **"Keep my work":** on 96 bent lines, the exported passes moved by under 1 mm, and each export had every row once. Moving a fence corner by hand moved them by about 1 cm at most.
- **The page:** files that are cut short, begin with a byte-order mark, or repeat a paddock or a point; a decimal comma; full storage; keys behind the help; a full list; and 250 random steps.

## 2027-01-09, a second review, of 9255c73

This one looked where the first didn't, and leaves out what that found. One more bug was found. It and the points for the owner were all seen on the released page in Chromium, with the starting machine. Home and Wider are the boxes in TICKET.md.

### 3. Undo can't bring back a replaced paddock, though the page hasn't been reloaded

**Input.** Import Home, bend the line and press **Keep this line**. Import Wider, and choose "Replace". Click the middle handle, and hold the down arrow until it has gone 100 m, and then the up arrow until it's back. That's 200 key repeats, or about 7 s at 30 a second. Then Undo as far as it goes.

**Right answer.** Home comes back, with its bent line and Layout 1. README.md says that changes "can be undone until the page is reloaded". The question that the farmer agreed to says of his fence, trees, line and kept layouts that "Undo can bring them back, but only until the page is reloaded". Neither gives any other limit.

**What it did.** Undo stops at Wider, with no kept layouts, and its button is disabled. Home's line and Layout 1 are gone from the browser's storage too, and there was no warning. With 199 key presses, they do come back.

**One change in another tab does the same.** After "Replace", open the page in a second tab, and change the seed rate there. Undo in the first tab is disabled at once, even while it still shows "Undo brings back the paddock that you had". Undo in the second only takes back the seed rate, so Home is lost from both. A test expects the first tab's Undo to be disabled, so that much is deliberate, but the farmer is promised otherwise.

### For the owner to decide

- **One pocket that can't be reached stops every layout from being recommended or exported.** Import Home with a point at (142.0011, −36.5009) of "radius" 90, like a dam near a corner. The page plans a lap of 103 m in the corner behind it, counts that ground as covered, and finds no way in. It says "Try a wider turning strip", but every strip from 1 to 6 laps is turned down, and **Suggest layouts** adds nothing. With 2 laps, that's the only blocked turn in 37 ha. Should such a pocket just count as missed, as a narrow gap does?
- **A boundary that overshoots its start by 1 cm is refused, and the page doesn't say where.** Home with (142.0000001, −36.4999999) as its last position "crosses itself, or touches itself". That's README.md's rule, but a boundary that's recorded by driving round can easily end so, and the page has no way to mend it.
- **Suggestions that arrive after an Undo wipe out Redo.** Bend the line, press **Suggest layouts**, and Undo while it's searching. Once it ends, the bent line can't be had again. The search took 19 s on 590 ha with 30 trees and a 9 m machine, and there's no button to stop it.
- **The top bar is too wide for a phone with a touch screen.** It needs 405 px, so the page scrolls sideways. The help button is cut off at 390 px, and is wholly off the screen at 360 px.

### What else was tried, and held

The first four were run through the planning code, outside the page. Nothing panicked.

- **Fences as they'd be drawn by hand:** about 11,000, with round figures, corners in a straight line, slits and spikes, and trees on the fence, outside it or on top of each other. Machines were 3 to 40 m wide. No drivable layout had a gap in its route, or a wing more than 0.3 m over the fence or a tree. Where there were no trees, no lap's wing crossed the fence.
- **Odd lines:** 4,000, with hooks, curls and handles from 6 m to 1.5 km apart. **Ease the curve** found a line for all 800 too-tight ones that it was given.
- **Orchards, rows and rings of trees:** 2,500. In the 1,146 with room for a full circle between trees, no turn was blocked, or went 200 m out of its way.
- **Boundaries from other sources:** 2,800 that were traced from pixels, had points all along their sides, were rounded to 5 or 6 places, or had slits or nearly repeated corners. Every one that came in could be driven. Six with 3 m pixels couldn't be thinned, and 149 were refused as crossing or touching themselves, nearly all of them for a repeated corner.
- **The page, by mouse, keys and touch:** a tab that was frozen or gone back to while another saved; prices such as "1,200" and "$450"; Ctrl+Z in a field; a drag straight after typing, or one that ends off the map or becomes a pinch; Escape from a menu or a dialog during a drawing; the same file twice; sorted tables; and changing the machine during **Drive it**.
