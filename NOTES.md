# Notes

## Open questions about the spec
- **When is a season dark for a limb that has no leaves of its own?** We count it as dark only if no
  leaves on the limb or beyond it got enough light. Otherwise a shaded limb would take lit twigs
  with it, and those would die without their dark seasons.
- **How long is a season?** We take it to be one year's growing season, so fifty years is fifty
  seasons. Trees are always in leaf, so a bare winter crown isn't modelled.
- **Does a branch's thickness count towards a clearance?** We keep its centre line out. A clearance
  that needs a margin has to include it.
- **Can a building go up after the trees are planted?** Not in the same plan, since the spec doesn't
  say what should happen to the branches in its way.

## Rules that must always hold
1. **Connected.** Every living branch connects to its trunk through living branches.
2. **Exact pruning.** Pruning removes the branch and its descendants, and nothing else.
3. **Kept out.** No part of a shoot is in a building or a reserved clearance.
4. **Patient shedding.** A branch dies of shade only after the set number of dark seasons in a row.
5. **Honest sun.** A spot never gets more hours than the sun gave, and gets none through a building.
6. **Repeatable.** The same plan grows the same trees, on any number of cores.

## Other rules
- A branch is one season's shoot, or one joint of the planted stem. Its id is never used again.
- A tree is planted as a bare, upright stem, in any season. It's refused if that would touch a block,
  so a tree on a roof starts 1 mm above it.
- Leaves grow on wood that's under two seasons old, or within a metre of the furthest tip it carries.
  Only that wood has buds, so a stump sprouts again but a limb cut from an old trunk isn't replaced.
- A twig's light is a share of what an open field gets from the same suns. A habit's `dark_below` and
  `sprout_above` are compared with that, so the total hours don't affect growth.
- Within its own cube, a twig or a spot is only shaded by leaves that are higher than it. Any other
  cube's leaves fill that cube.
- A season with no sun above the horizon is refused, and isn't counted as dark.
- A tree whose trunk starves is dead for good, and its skeleton is empty.
- Limbs stay inside the habit's mature crown, and the trunk inside its height and spread. A limb may
  fork from trunk that's outside the crown, if its first shoot ends inside.
- A habit whose `branch_angle` is within 5 degrees of 0 or 180 may never fork, and grow as a pole.
- Trees only compete by shade. Their branches may cross, and two may be planted at one spot.
- Pruning a branch that's already dead is refused.
- An hour of partial shade counts in proportion to the light that gets through.
- A spot on a roof or a sunny wall is lit, and one inside a building isn't. No light gets along the
  seam between two blocks that touch.
- There's no terrain. Give a hill as a building if its shadow matters.
- Cubes under 400 mm are refused, because they'd report too much sun.
- A habit's lengths are at most 200 m, and its growth and twig spacing at least 10 mm.
