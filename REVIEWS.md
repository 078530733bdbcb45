# Reviews

## 2027-01-09, of b47b973

Two bugs were found, and both were seen on the page. The machine is the starting one, unless another is given.

### 1. A pass along the edge of the turning strip is cut into scraps, or lost

**Input.** Open Example: Dogleg, press **Suggest layouts**, click "Straight 1", and set **Lift the seeder** to Late.

**Right answer.** "Left 1" is straight, runs parallel to a straight fence and has no tree near it. So it's one pass of 518 m, or none. The same line a meter to either side gives 63 turns and $827, or 62 turns and $764. SPEC.md has each pass in the driving order once, and compares layouts by their turns.

**What it did.** Driving order has "Left 1, part 1" to "part 48", of 9 m, 7 m, 5 m, 65 m and so on, with a turn between each two. The layout has 110 turns and costs $894, and "Recommended" goes to "Refined 1" at $828, which is dearer than either right answer. There's no warning.

The page's own straight suggestions lead there in other ways too:

- **It misses ground, and is exported.** Import the box from (142, −36.5) to (142.005, −36.504), suggest layouts, click "Straight 1" and lift Early. The master line should be one pass of 384 m, for 26 turns and 0.55 ha missed. It's 15 scraps, for 40 turns and 0.96 ha missed, and **Export for the tractor** writes all 15.
- **It isn't only Early and Late.** With that line, lift Halfway and enter a width of 12.5 m. "Left 1" is in 14 or more scraps, and there are 46 turns.
- **It's recommended, with nothing changed after the search.** Import the polygon (142, −36.5), (142.01, −36.501), (142.01, −36.505), (142, −36.504), lift Late, and suggest layouts. The recommended "Straight 1" has three scraps of "Left 1", of 3 to 4 m each, and they're exported.
- **The whole pass can go.** On Dogleg's "Straight 1", lifting Early leaves out the master line's own pass, and 2.10 ha are missed. With the line 1 mm farther in, it's there, and 1.33 ha are. This one was run through the planning code, and not the page.

### 2. The lap round a large, round hole sows more than 5 cm inside it

**Input.** Import the box from (142, −36.5) to (142.012, −36.508), with a hole of 360 points on a circle of radius 150 m round (142.006, −36.504). Export it.

**Right answer.** README.md says that the machine gets no ground that's more than 5 cm inside a hole. So the lap's line keeps at least 157.44 m from the hole's middle, allowing for the hole's straight sides.

**What it did.** The exported lap comes to 157.34 m, measured on the ellipsoid, so the wing sows 15 cm inside the hole. Through the planning code, it's 6 cm for a radius of 50 m, 11 cm for 100 m and 20 cm for 190 m. This is minor, but it breaks a rule that the owner said must hold.

### For the owner to decide

These look deliberate, or aren't ruled out, but could hurt a user.

- **A wing may cross the fence or a tree in a turn.** README.md allows about 0.3 m. Layouts that "the machine can drive" had a wing 0.23 m through the fence, and 0.25 m into a tree's circle. A first lap puts the tip right on the fence. Should there be a margin instead?
- **A long, thin hole takes a great deal of ground, and nothing says so.** A tree belt of 358 by 10 m (0.36 ha) in a paddock of 39.77 ha became a tree of radius 179 m, which left 29.67 ha. The lost ground doesn't count as missed.
- **Some obstacles in a file are dropped or shrunk without a word.** A dam that's a polygon of its own inside the paddock gets no tree, and nor does a multipoint. A "radius" of "20 m" gives a tree of 6 m. The passes are then planned through them.
- **"Keep my work" plants a hole again without a word.** A dam's tree that had been moved 10 m by hand got a second one beside it.
- **Opening a saved file also replaces the machine and the prices.** The question only says that the fence, trees, line and kept layouts will go.
- **If the browser's saved paddock can't be read, the page shows Creek bend and says nothing.** The old text is kept under "project.unread", but the page has no way to it.
- **A large paddock freezes the page as it loads.** One of 3.9 by 3 km, with 40 trees, a 6 m machine and 12 kept layouts, took 16 s in Chromium.

### What else was tried, and held

- **Bends and clearances:** 20,000 generated imports with creeks, wobbles, tree rows and mixed machines, and 3,300 bent or eased lines, run through the planning code and surveyed by their positions. No drivable layout had a bend over 10% too tight, a gap or a kink, and nothing panicked.
- **Areas:** missed and twice-sown ground on 12 of those paddocks agreed with a separate count of random points.
- **"Keep my work":** on 96 bent lines, the exported passes moved by under 1 mm, and each export had every row once. Moving a fence corner by hand moved them by about 1 cm at most.
- **The page:** files that are cut short, begin with a byte-order mark, or repeat a paddock or a point; a decimal comma; full storage; keys behind the help; a full list; and 250 random steps.
