# Notes

## Open questions about the spec
- **When is a season dark for a limb that has no leaves of its own?** We count it as dark only if no
  leaves on the limb or beyond it got enough light. Otherwise a shaded limb would take lit twigs
  with it, and those would die without their dark seasons.
- **How long is a season?** We take it to be one year's growing season, so fifty years is fifty
  seasons.
- **Is winter sun wanted?** Trees are always in leaf, and wood casts no shade. So a bench behind a
  mature lime gets about a quarter of December's noon sun, where a bare crown would pass far more.
  The other way is a habit that says whether its leaves fall, and shade from wood.
- **Does a branch's thickness count towards a clearance?** We keep its centre line out. A clearance
  that needs a margin has to include it, and a lime's trunk reaches a radius of over 300 mm.
- **Can a building go up after the trees are planted?** Not in the same plan, since the spec doesn't
  say what should happen to the branches in its way.
- **Can a site have trees that are already mature?** Only by growing them first. One that's planted
  at its full height is a bare stem, and a lime then casts under a tenth of its shade five years on.
- **Should large cubes be refused?** We accept any size from 400 mm. A spruce's shadow is 15% too
  large with cubes of 1 m, 50% with 2 m, and three times its size with 5 m.
- **Should a slanting wall allow for rounding?** We take whole millimetres as exact. So about half of
  the spots that are rounded onto one are inside it and get no sun, and about half of the footprints
  with a corner partway along one are refused as not convex. The other way is a tolerance of 1 mm.
- **How large can a site be?** We take it to be a square or a park. Each tree is checked against
  every building and every other tree, so a district is slow. README.md has the times.

## Rules that must always hold
1. **Connected.** Every living branch connects to its trunk through living branches.
2. **Exact pruning.** Pruning removes the branch and its descendants, and nothing else.
3. **Kept out.** No part of a shoot is in a building or a reserved clearance.
4. **Patient shedding.** A branch dies of shade only after the set number of dark seasons in a row.
5. **Honest sun.** A spot never gets more hours than the sun gave, and gets none through a building.
6. **Repeatable.** The same plan grows the same trees, on any number of cores.

## Other rules
- A branch is one season's shoot, or one joint of the planted stem. Its id is never used again.
- A tree is planted as a bare, upright stem, in any season. It's refused if that would touch a block,
  so a tree on a roof starts 1 mm above it.
- Leaves grow on wood that's under two seasons old, or within a metre of the furthest tip it carries.
  Only that wood has buds, so a stump sprouts again but a limb cut from an old trunk isn't replaced.
- A twig's light is a share of what an open field gets from the same suns. A habit's `dark_below` and
  `sprout_above` are compared with that, so the total hours don't affect growth.
- Within its own cube, a twig or a spot is only shaded by leaves that are higher than it. Any other
  cube's leaves fill that cube.
- A season with no sun above the horizon is refused, and isn't counted as dark.
- A tree whose trunk starves is dead for good, and its skeleton is empty.
- Limbs stay inside the habit's mature crown, and the trunk inside its height and spread. A limb may
  fork from trunk that's outside the crown, if its first shoot ends inside.
- A habit whose `branch_angle` is within 5 degrees of 0 or 180 may never fork, and grow as a pole.
- Trees only compete by shade. Their branches may cross, and two may be planted at one spot.
- Pruning a branch that's already dead is refused.
- An hour of partial shade counts in proportion to the light that gets through.
- A spot that's exactly on a roof or a sunny wall is lit, and one inside a building isn't. No light
  gets along a wall's face, or the seam between two blocks that touch.
- There's no terrain. Give a hill as a building if its shadow matters.
- Cubes under 400 mm are refused, because they'd report too much sun.
- A habit's lengths are at most 200 m, and its growth and twig spacing at least 10 mm.
