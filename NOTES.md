# Notes

## Open questions about the spec
- **When is a season dark for a limb that has no leaves of its own?** We count it as dark only if no
  leaves on the limb or beyond it got enough light. Otherwise a shaded limb would take lit twigs
  with it, and those would die without their dark seasons.
- **How long is a season?** We take it to be one year's growing season, so fifty years is fifty
  seasons. Trees are always in leaf, so a bare winter crown isn't modelled.
- **Does a branch's thickness count towards a clearance?** We keep its centre line out. A clearance
  that needs a margin has to include it.

## Rules that must always hold
1. **Connected.** Every living branch connects to its trunk through living branches.
2. **Exact pruning.** Pruning removes the branch and its descendants, and nothing else.
3. **Kept out.** No part of a shoot is in a building or a reserved clearance.
4. **Patient shedding.** A branch dies of shade only after the set number of dark seasons in a row.
5. **Honest sun.** A spot never gets more hours than the sun gave, and gets none through a building.
6. **Repeatable.** The same plan grows the same trees, on any number of cores.
