# Notes

## Rules that must always hold
1. **Connected.** Every living branch connects to its trunk through living branches.
2. **Exact pruning.** Pruning removes the branch and its descendants, and nothing else.
3. **Kept out.** No part of a living branch is in a building or a reserved clearance, whichever came
   first.
4. **Patient shedding.** A branch dies of shade only after the set number of dark seasons in a row.
5. **Honest sun.** A spot never gets more hours than the sun gave, and gets none through a building.
   By date, that holds for each day's suns, and it gets none through living wood either.
6. **Repeatable.** The same plan grows the same trees, on any number of cores.
7. **Fewer leaves, no less sun.** Under the same suns, a spot gets at least as much on a day when no
   tree has a greater share in leaf, rounding aside.
8. **Calendars only shade.** A calendar never changes how any tree grows or sheds.
9. **Early blocks are the site's.** A block that's added before the first tree is planted gives the
   same trees and hours as if it had come with the site.
10. **Blocks add no sun.** At the moment that it's added, a building gives no spot more sun, and a
    clearance changes no spot's sun.
11. **No shade from below.** Leaves never shade a spot that's as high as they are.
12. **No shade from afar.** A tree's leaves take none of a sun from a spot whose ray, seen from above,
    stays more than 215 mm outside the smallest convex outline round the far ends of its leafy
    branches.
13. **Cuts add no leaves.** At the moment that it's made, a cut changes no remaining branch's leaves,
    and takes no sun from any spot, rounding aside.

## Other rules

### Growth
- A tree can be planted in any season. It's refused if its stem would touch a block, so a tree on a
  roof starts 1 mm above it.
- A habit's lengths are at most 200 m, and its growth and twig spacing at least 10 mm.
- A branch is one season's shoot, or one joint of the planted stem. Its id is never used again, and
  pruning it once it's dead is refused. A tree whose trunk starves is dead for good.
- Leaves grow on wood that's under two seasons old, or within a metre of the furthest tip it carries.
  Only that wood has buds, so a limb that's cut from an old trunk isn't replaced. Wood that a cut brings
  within that metre has leaves and buds for the whole of the next season.
- Limbs stay inside the habit's mature crown, and the trunk inside its height and spread. A limb may
  fork from trunk that's outside the crown, if its first shoot ends inside.
- Limbs grow as if `growth` were at most a third of the height and half of the spread. A trunk may go
  faster than that, but in one season only up to the top of its clear stem, and a third of the way to
  its full height.
- Trees only compete by shade. Their branches may cross, and two may be planted at one spot.

### Light
- A twig's light is a share of what an open field gets from the same suns, so the total hours don't
  affect growth.
- A season with no sun above the horizon is refused, and isn't counted as dark. A day with none gives 0.
- Within its own cube, a twig is only shaded by leaves that are higher than it. Any other cube's
  leaves fill that cube. To a spot they do too, apart from those that rules 11 and 12 leave out.
- Each tree's outline goes round all of its leaves, at any height, and buildings play no part in it.
- A spot that's exactly on a roof or a sunny wall is lit, and one inside a building isn't. No light
  gets along a wall's face, or the seam between two blocks that touch.

### Blocks
- Whole millimetres are exact, with no tolerance on a slanting wall. So about half of the footprints
  with a corner partway along one are refused as not convex.
- Pruned and shed wood is never in a later block's way, and nor are leaves, a branch's thickness or
  other blocks.
- A later block's shape is checked first, and a refusal uses up no number. A refusal for a branch names
  the first tree that's in the way, and the lowest id among its branches that are.

### Sun by date
- Each tree's leaf area is multiplied by its share in leaf on that day. That's the kept share on the
  days of first leaf and bare, and 1 from full leaf to first fall.
- Living wood casts shade on every day, for evergreens too, whatever the size of the cubes. A spot gets
  nothing from a sun if its ray comes closer to a branch's centre line, ends included, than the radius
  that the skeleton reports.
- The days that are asked for may repeat or be out of order, and there may be no days or no spots.
- A bad day or sun refuses the whole call, even if there are no spots. The refusal names the first bad
  entry in the list, and its first bad sun if the day itself is good.
