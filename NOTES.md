# Notes

## Rules that must always hold
1. **Connected.** Every living branch connects to its trunk through living branches.
2. **Exact pruning.** Pruning removes the branch and its descendants, and nothing else.
3. **Kept out.** No part of a living branch is in a building or a reserved clearance, whichever came
   first.
4. **Patient shedding.** A branch dies of shade only after the set number of dark seasons in a row.
5. **Honest sun.** A spot never gets more hours than the sun gave, and gets none through a building.
   By date, that holds for each day's suns, and it gets none through living wood either.
6. **Repeatable.** The same plan grows the same trees, on any number of cores.
7. **Fewer leaves, no less sun.** Under the same suns, a spot gets at least as much on a day when no
   tree has a greater share in leaf, rounding aside.
8. **Calendars only shade.** A calendar never changes how any tree grows or sheds.
9. **Early blocks are the site's.** A block that's added before the first tree is planted gives the
   same trees and hours as if it had come with the site.
10. **Blocks add no sun.** At the moment that it's added, a building gives no spot more sun, and a
    clearance changes no spot's sun.
11. **No shade from below.** Leaves never shade a spot that's as high as they are.
12. **No shade from afar.** A tree's leaves take none of a sun from a spot whose ray, seen from above,
    stays more than 215 mm outside the smallest convex outline round the far ends of its leafy
    branches.
13. **Cuts add no leaves.** At the moment that it's made, a cut changes no remaining branch's leaves,
    and takes no sun from any spot, rounding aside.

## Other rules
- A season is one year's growing season, so fifty years is fifty seasons.
- A branch is one season's shoot, or one joint of the planted stem. Its id is never used again.
- A tree is planted as a bare, upright stem, in any season. It's refused if that would touch a block,
  so a tree on a roof starts 1 mm above it.
- A mature tree can only be had by growing it. One that's planted at its full height is a bare stem,
  and a lime then casts under a tenth of its shade five years on.
- Only a branch's centre line is kept out of a block. A clearance that needs a margin has to include
  it, and a lime's trunk reaches a radius of over 300 mm.
- Leaves grow on wood that's under two seasons old, or within a metre of the furthest tip it carries.
  Only that wood has buds, so a stump sprouts again but a limb cut from an old trunk isn't replaced.
- Wood that a cut brings within that metre stays bare until the next season begins. It then has leaves
  and buds for the whole of that season.
- A twig's light is a share of what an open field gets from the same suns. A habit's `dark_below` and
  `sprout_above` are compared with that, so the total hours don't affect growth.
- Within its own cube, a twig is only shaded by leaves that are higher than it. Any other cube's
  leaves fill that cube. To a spot they do too, apart from those that rules 11 and 12 leave out.
- A tree's outline goes round all of its leaves, at any height, and buildings play no part in it. It has
  no effect on growth, so a twig can be shaded through a wall.
- A season is dark for a limb only if no leaves on it or beyond it got enough light. Otherwise a
  shaded limb would take lit twigs with it, and those would die without their dark seasons.
- A season with no sun above the horizon is refused, and isn't counted as dark.
- A tree whose trunk starves is dead for good, and its skeleton is empty.
- Limbs stay inside the habit's mature crown, and the trunk inside its height and spread. A limb may
  fork from trunk that's outside the crown, if its first shoot ends inside.
- However fast its `growth`, a plant fills its crown about as a slower one does. Limbs grow as if it
  were at most a third of the height and half of the spread. A trunk may go faster than that, but in
  one season only up to the top of its clear stem, and a third of the way to its full height.
- A fast trunk can stop up to about an eighth short of its height, so it may stay a pole if its clear
  stem is higher than that.
- A habit whose `branch_angle` is within 5 degrees of 0 or 180 may never fork, and grow as a pole.
- Trees only compete by shade. Their branches may cross, and two may be planted at one spot.
- Pruning a branch that's already dead is refused.
- An hour of partial shade counts in proportion to the light that gets through.
- A spot that's exactly on a roof or a sunny wall is lit, and one inside a building isn't. No light
  gets along a wall's face, or the seam between two blocks that touch.
- Whole millimetres are exact, with no tolerance on a slanting wall. So about half of the spots that
  are rounded onto one are inside it and get no sun, and about half of the footprints with a corner
  partway along one are refused as not convex.
- A site is a square or a park. A district is accepted, but is slow, and README.md has the times.
- There's no terrain. Give a hill as a building if its shadow matters.
- Cubes under 400 mm are refused, because they'd report too much sun. Any larger size is accepted,
  though a spruce's shadow is 15% too large with cubes of 1 m, 50% with 2 m, and triple with 5 m.
- A habit's lengths are at most 200 m, and its growth and twig spacing at least 10 mm.

### Blocks that are added later
- From the moment that it's added, a block acts like one of the site's. It can't be moved or removed,
  and a copy of the plan that was made earlier doesn't get it.
- Adding one takes no time, and changes no tree.
- It's refused if it would touch a living branch's centre line, and clears nothing. Pruned and shed
  wood is never in the way, and nor are leaves, a branch's thickness or other blocks.
- That refusal names the first tree that's in the way, and the lowest id among its branches that are.
- A bad shape is refused before any branch is looked at, with the number that the block would have had.
  Buildings count on from the site's buildings, and clearances from its clearances. A refusal uses up
  no number.

### Leaf calendars, and sun by date
- Days run from 1 to 365, with no leap day.
- A habit may have a calendar, and is evergreen without one. Its days of first leaf, full leaf, first
  fall and bare all differ, and come in that order within a year of first leaf. They may cross the new
  year. Its kept share is from 0 to 1. A planting with any other calendar is refused.
- The share in leaf is the kept share on the day of first leaf. It rises evenly to 1 at full leaf, stays
  there until first fall, drops evenly to the kept share on the bare day, and stays there.
- By date, each tree's leaf area is multiplied by its own share in leaf on that day.
- By date, living wood casts shade on every day, for evergreens too. A spot gets nothing from a sun if
  its ray comes closer to a branch's centre line, ends included, than the radius that the skeleton
  reports. That's so whatever the size of the cubes, and an exact graze may round either way.
- Growth and `sun_hours` take every tree to be in full leaf, with no shade from wood.
- The days that are asked for may repeat or be out of order, and there may be no days or no spots. A day
  with no sun above the horizon gives 0.
- A day outside 1 to 365 or a bad sun refuses the whole call, even if there are no spots. The refusal
  names the first bad entry in the list, and its first bad sun if the day itself is good.
