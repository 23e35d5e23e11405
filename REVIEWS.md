# Reviews

## 2027-01-07, at 7c44073

Everything was run from C++ against a release build, on four cores. Unless it says otherwise, cubes are
500 mm, seasons are `growing_season(51.5)`, and "the lime" is the sample one, planted 3500 mm tall at
(0, 0, 0) with seed 1 on an empty site.

### Bugs

**1. Pruning puts leaves on bare wood at once, so a cut can take sun from a spot.**
- Input: grow the lime for 20 seasons. Ask for the hours at (250, 1250, 0) from an hour's sun towards
  (0, -1, 1), by `sun_hours` and by date on day 172. Call `prune(0, 2)`, and ask again without growing.
- Right answer: 1 hour from both calls, as before the cut. Pruning "removes exactly the branch and its
  descendants" (SPEC.md) and "leaves the other branches and trees as they were" (README.md). No time has
  passed, so nothing can have come into leaf.
- What it did: both calls gave 0.2501. Branches 0 and 1, the 20-year-old foot of the trunk, each went
  from a `leaf_area` of 0 to 0.49.
- Ordinary cuts do it too. `prune(0, 32)` instead takes bare branch 31 to 0.29, and `sun_hours` at
  (0, 3750, 0) from 1 to 0.4408. Of 99 cuts that were tried on that tree, 48 added leaves to the wood that
  stayed, and the worst took about 0.3 hours from a spot's whole June day.
- NOTES.md's rule on which wood has leaves lets a stump sprout again, and these leaves fit its letter.
  But it doesn't say that they shade before a season has passed.

**2. Making room for a large block, as README.md shows, takes minutes.**
- Input: grow the park of hosts/cpp/park.cpp to year fifty, and run README.md's loop of
  `add_clearance` and `prune` for each block below, on its own copy.
- Right answer: a few seconds at most. For the first block, reading each skeleton once, making the same
  number of cuts and then adding the block took 0.7 s, and left the same living branches.
- What it did:

  | Clearance | Cuts | Time |
  |-|-|-|
  | (0, 0) to (100000, 100000), from 12000 to 30000 high | 6,862 | 95 s |
  | A circle of 64 corners and radius 25000 round (50000, 70000), from 9000 to 30000 | 1,444 | 167 s |
  | A power line's strip, (0, 85000) to (100000, 100000), from 9000 to 30000 | 959 | 40 s |

### Known gaps that could hurt a user, for the owner to decide

- **Leaves shade spots that are above them all,** since they fill their cube. Take 21 evergreen shrubs,
  planted 300 tall at y = -500 and every 400 from x = -4000, with seeds 0 to 20. Their habit is the
  lime's, with height 600, spread 900, no clear stem, and growth and twig spacing of 100. After 15 seasons
  the hedge is 597 tall. On `whole_day(51.5, 355, 96)`, the spot (100, 100, 700) gets 0.39 hours, where
  all 7.61 reach it. At 900 high it gets 1.32, and at 1000 all 7.61. README.md doesn't warn of this.
- **A later block may cut through a trunk,** since only the centre line counts. At year fifty the lime's
  radius is 327, and a building or a clearance that starts at x = 50 is accepted with no warning.
- **`sun_hours` sees through trunks.** On that December day it gives 7.61 hours at (0, 400, 450), just
  behind the same trunk. By date, with the lime made evergreen, the spot gets 0.
- **A tree is a bare pole until it passes its `clear_stem`.** The lime with a vase crown and a clear stem
  of 13000, like a stone pine, is 12.4 m tall at year 20, with no limb and 0.7 m² of leaf. No page says so.
- **A mature tree can't be planted.** Five years after the lime is planted at 18 m, a bench at
  (0, 3000, 450) gets 15.1 hours on 21 June. Under the grown one, at year fifty, it gets 11.4.
- **Large cubes are accepted, and widen shadows.** A 30-year spruce shades 59 m² with cubes of 500, 66 with
  1000, 85 with 2000 and 165 with 5000.
- **Spots that are rounded onto a sunny, slanting wall** got no sun in 50 cases of 99.

### Tried, with nothing found

- 285 random plans that mixed planting, seasons, pruning and later blocks, with extreme habits and cubes,
  thin and slanting blocks, closed outlines, and sites at the edge of the coordinates. Exact geometry agreed
  with 2,645 blocks that were added, with the branch that each of 563 refusals named, and with buildings'
  shadows. A separate model agreed on wood's shadows. There were 120,000 rays, not judged at exact grazes.
- In those plans, no later building added sun, no clearance changed it, copies stayed apart, and early
  blocks grew the same trees as the site's.
- 29 plantings for 100 years each, from a box shrub to a eucalyptus. None died or was slow.
- Suns that are zero, NaN, huge, tiny or level, empty lists, bad and map-sized blocks, bad ids, and eight
  threads on one plan and its copies, with the caller under AddressSanitizer. README.md's examples run.

## 2027-01-07, second review, at fb9a13d

The code is the same as in the review above, so its bugs still stand. This one looked at the shapes that
other habits grow, plants beside walls, years of pruning, and the library inside a host program. The set-up
is the same, and "June" and "December" are `whole_day(51.5, 172, 96)` and `whole_day(51.5, 355, 96)`.

### Bugs

**1. Leaves shade a spot through a solid wall.**
- Input: a garden wall is a building from (0, -10000) to (215, 10000), between heights 0 and 2500. Plant 15
  shrubs east of it, 500 tall at x = 515 and every 600 from y = -4200, with seeds 0 to 14. Their habit is
  the lime's, with height 2000, spread 1500, no clear stem, growth and twig spacing of 200, `dark_below`
  0.1 and `sprout_above` 0.15. Grow 20 seasons. Ask for June's hours at (0, 100, 1000), on the west face.
- Right answer: 8.20 hours, as with no hedge. Every branch ends east of the wall and at least 500 below
  its top, so none is between that spot and any sun that it can see. NOTES.md says that a spot on a sunny
  wall is lit.
- What it did: both calls gave 0.95 hours.
- Moving the wall, the hedge and the spot east by 50, 100, 200 and 300 gave 3.22, 7.23, 5.50 and 8.20.
  With the move of 50, a spot that's 50 clear of the wall got 3.29 of its 8.37. A 100 mm fence does it too,
  and a 330 mm wall didn't in six places.
- This is akin to the gap above, that leaves fill their cube. But no page says that they get through a
  building.

**2. Finer twigs swell the trunk, until it swallows a bench.**
- Input: give the lime a `twig_spacing` of 200 and a `leaf_area` of 0.1, and grow 50 seasons. It has the
  sample's height and spread, and 819 m² of leaf to the sample's 824. Ask by date for the hours at
  (0, -1000, 450), a metre south of the trunk's centre.
- Right answer: about what the sample gives, which is a trunk 0.65 m across, 11.63 hours in June and all
  7.61 in December. It's a tree of the same size and age, and no page says that either field sets the
  trunk's thickness.
- What it did: the trunk is 2.14 m across, and the spot gets 0 hours on both days. `sun_hours` gives it
  7.61 in December.
- A spacing of 300 with 0.2 makes the trunk 1.42 m across, and 100 with 0.05 makes it 3.54 m. No field of a
  habit sets it directly.

**3. A fast shrub in full sun never grows a crown.**
- Input: the lime's habit with height 3000, spread 2000, no clear stem, twig spacing 300 and growth 2500,
  like a buddleia or a bamboo. Plant it 300 tall, and grow 50 seasons. Ask for June's hours at (0, 1200, 0).
- Right answer: a full shrub and about 11 hours. With growth from 500 to 2000 it has 130 to 405 branches
  and 26 to 31 m² of leaf, and the spot gets 10.4 to 11.9. The library "extends well-lit buds" (SPEC.md),
  and this one's tip has all of the open field's light.
- What it did: it put out one shoot in its first season, and none in the next 49. It has 2 branches and
  1.6 m² of leaf, and the spot gets 15.73 of 16.39 hours. Seeds 1 to 8 all stop at 2 branches.
- With growth 3000 it never puts out a shoot, and stays 300 tall. With spread 1500, growth 2000 is enough
  to stop it at 5 branches.
- Shade makes it larger. Beside a building from (1600, -30000) to (15000, 30000) that's 12000 high, the
  first shrub grows 51 branches and 13.4 m² of leaf.

### A known gap that could hurt a user, for the owner to decide

- **A narrow tree that leans from a wall can stop far short of its height,** since NOTES.md keeps the trunk
  inside its spread. Take the lime with spread 2000, clear stem 500, twig spacing 300, `branch_angle` 30,
  `lift` 0.7 and the cherry's `light_seeking` of 0.7. Plant it 2000 tall, by a building from (3000, -20000)
  to (15000, 20000) that's 20000 high. With seed 3 it's 11.3 m tall from year 31 to year 100, though its
  leader has 0.61 of the light and needs 0.38. Four of eight seeds stay under 14 m. With no
  `light_seeking`, all eight pass 17.9 m.

### Tried, with nothing found

- 1,500 random habits from 0.6 to 30 m, with growth of up to a third of their height, alone for 50 years at
  latitudes 0 to 61. None died, lost half its leaves or was slow. 31 stayed under half their spread.
- The three samples pollarded, pleached, coppiced, topped and stripped, beside walls and under beams, planted
  from 1 mm tall, at latitudes up to 80, and for 200 years.
- In 30 random plans, the hours by date at 6,000 spots didn't change with the order of the trees or the suns,
  a sun's length, asking one sun at a time, or a tree 900 m away. Nor did 300 spots that were asked alone.
- With 20 grown trees, 100 spots on all 365 days took 4.6 s, and a season of 2,160 suns took 7.9 s. Memory
  stayed within 6 MB over 180 rounds of copying, pruning, refusals and queries.
- The library gave the same answer as a plug-in that's unloaded and loaded again, on a thread with a 128 KB
  stack, after `fork`, and with floating-point traps or flush-to-zero on. shade.hpp compiles as C++17.
