# Reviews

## 2027-01-07, at 7c44073

Everything was run from C++ against a release build, on four cores. Unless it says otherwise, cubes are
500 mm, seasons are `growing_season(51.5)`, and "the lime" is the sample one, planted 3500 mm tall at
(0, 0, 0) with seed 1 on an empty site.

### Bugs

**1. Pruning puts leaves on bare wood at once, so a cut can take sun from a spot.**
- Input: grow the lime for 20 seasons. Ask for the hours at (250, 1250, 0) from an hour's sun towards
  (0, -1, 1), by `sun_hours` and by date on day 172. Call `prune(0, 2)`, and ask again without growing.
- Right answer: 1 hour from both calls, as before the cut. Pruning "removes exactly the branch and its
  descendants" (SPEC.md) and "leaves the other branches and trees as they were" (README.md). No time has
  passed, so nothing can have come into leaf.
- What it did: both calls gave 0.2501. Branches 0 and 1, the 20-year-old foot of the trunk, each went
  from a `leaf_area` of 0 to 0.49.
- Ordinary cuts do it too. `prune(0, 32)` instead takes bare branch 31 to 0.29, and `sun_hours` at
  (0, 3750, 0) from 1 to 0.4408. Of 99 cuts that were tried on that tree, 48 added leaves to the wood that
  stayed, and the worst took about 0.3 hours from a spot's whole June day.
- NOTES.md's rule on which wood has leaves lets a stump sprout again, and these leaves fit its letter.
  But it doesn't say that they shade before a season has passed.

**2. Making room for a large block, as README.md shows, takes minutes.**
- Input: grow the park of hosts/cpp/park.cpp to year fifty, and run README.md's loop of
  `add_clearance` and `prune` for each block below, on its own copy.
- Right answer: a few seconds at most. For the first block, reading each skeleton once, making the same
  number of cuts and then adding the block took 0.7 s, and left the same living branches.
- What it did:

  | Clearance | Cuts | Time |
  |-|-|-|
  | (0, 0) to (100000, 100000), from 12000 to 30000 high | 6,862 | 95 s |
  | A circle of 64 corners and radius 25000 round (50000, 70000), from 9000 to 30000 | 1,444 | 167 s |
  | A power line's strip, (0, 85000) to (100000, 100000), from 9000 to 30000 | 959 | 40 s |

### Known gaps that could hurt a user, for the owner to decide

- **Leaves shade spots that are above them all,** since they fill their cube. Take 21 evergreen shrubs,
  planted 300 tall at y = -500 and every 400 from x = -4000, with seeds 0 to 20. Their habit is the
  lime's, with height 600, spread 900, no clear stem, and growth and twig spacing of 100. After 15 seasons
  the hedge is 597 tall. On `whole_day(51.5, 355, 96)`, the spot (100, 100, 700) gets 0.39 hours, where
  all 7.61 reach it. At 900 high it gets 1.32, and at 1000 all 7.61. README.md doesn't warn of this.
- **A later block may cut through a trunk,** since only the centre line counts. At year fifty the lime's
  radius is 327, and a building or a clearance that starts at x = 50 is accepted with no warning.
- **`sun_hours` sees through trunks.** On that December day it gives 7.61 hours at (0, 400, 450), just
  behind the same trunk. By date, with the lime made evergreen, the spot gets 0.
- **A tree is a bare pole until it passes its `clear_stem`.** The lime with a vase crown and a clear stem
  of 13000, like a stone pine, is 12.4 m tall at year 20, with no limb and 0.7 m² of leaf. No page says so.
- **A mature tree can't be planted.** Five years after the lime is planted at 18 m, a bench at
  (0, 3000, 450) gets 15.1 hours on 21 June. Under the grown one, at year fifty, it gets 11.4.
- **Large cubes are accepted, and widen shadows.** A 30-year spruce shades 59 m² with cubes of 500, 66 with
  1000, 85 with 2000 and 165 with 5000.
- **Spots that are rounded onto a sunny, slanting wall** got no sun in 50 cases of 99.

### Tried, with nothing found

- 285 random plans that mixed planting, seasons, pruning and later blocks, with extreme habits and cubes,
  thin and slanting blocks, closed outlines, and sites at the edge of the coordinates. Exact geometry agreed
  with 2,645 blocks that were added, with the branch that each of 563 refusals named, and with buildings'
  shadows. A separate model agreed on wood's shadows. There were 120,000 rays, not judged at exact grazes.
- In those plans, no later building added sun, no clearance changed it, copies stayed apart, and early
  blocks grew the same trees as the site's.
- 29 plantings for 100 years each, from a box shrub to a eucalyptus. None died or was slow.
- Suns that are zero, NaN, huge, tiny or level, empty lists, bad and map-sized blocks, bad ids, and eight
  threads on one plan and its copies, with the caller under AddressSanitizer. README.md's examples run.
