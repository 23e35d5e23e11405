# Trees Growing Into Shade

A library for C++ design tools. It grows a planting plan branch by branch, as the trees compete for
light, and says how much sun reaches your benches and beds after five, twenty or fifty years.

You supply buildings, clearances, tree habits, sun directions and pruning. Each season it casts light
through a grid of cubes, extends well-lit buds and sheds starved branches. You get back branch
skeletons to draw, and hours of sun at chosen spots, in full leaf or on any day of the year.

## Build it and run the demo

```sh
stet release shade.stet --lib c -o out
cc -O2 -c out/shade_rt.c -o out/rt.o
cc -O2 -c out/shade_try.c -o out/try.o
c++ -std=c++20 -O2 -iquote out hosts/cpp/square.cpp out/rt.o out/try.o out/libshade.a -pthread -o out/square
out/square
```

The demo grows a town square, and prints a table and a map of its sun in years 5, 20 and 50, with
the hours on its benches and beds in March, June and December.

## Use it

Include [hosts/cpp/shade.hpp](hosts/cpp/shade.hpp), and build as above with `-iquote hosts/cpp`.
Lengths are in millimetres and z is up. The generated out/shade.h explains every field.

```cpp
#include <cstdio>

#include "habits.hpp"    // Sample habits. This includes shade.hpp.
#include "sun_path.hpp"  // A sample sun model.

int main() {
  shade::Block library = {{{8000, -9000}, {20000, -9000}, {20000, 9000}, {8000, 9000}}, 0, 9000};
  shade::Plan plan({.buildings = {library}});
  auto tree = plan.plant({.base = {0, 0, 0}, .height = 3500, .habit = lime, .seed = 1});

  for (int year = 0; year < 20; year++) plan.grow(growing_season(51.5));
  plan.prune(tree, plan.branches(tree).back().id);

  shade::Point bench = {0, 3000, 450};
  auto june_lunchtime = sun_path(51.5, 23.4, 12, 14, 24);
  std::printf("%.1f of 2 hours\n", plan.sun_hours({bench}, june_lunchtime)[0]);

  auto hours = plan.sun_hours_by_date({bench}, {whole_day(51.5, 172, 48), whole_day(51.5, 355, 48)});
  std::printf("%.1f hours on 21 June, and %.1f on 21 December\n", hours[0][0], hours[1][0]);
}
```

There are two calls for hours of sun.

| Call | Use it for | Leaves | Wood | It returns |
|-|-|-|-|-|
| `sun_hours` | Quick, large maps of summer shade | All in full leaf | Casts no shade | `hours[spot]` |
| `sun_hours_by_date` | Winter and spring, comparing months, or spots near a trunk | As each tree's calendar says | Casts its exact shadow | `hours[day][spot]` |

In both, leaves never shade a spot that's as high as they are. Nor do a tree's leaves take any of a
sun if the spot's ray, seen from above, stays more than 215 mm outside the smallest convex outline round
them. So a hedge that's wholly behind a brick wall doesn't shade its other face.

Even in full leaf, the call by date may give less sun. Each of its days is a day of the year, from 1
to 365, with its own suns. The date only sets the leaves, so it's up to you to give suns that match it.

- **A leaf calendar** gives the days of first leaf, full leaf, first fall and bare, and the share of the
  leaves that's kept all winter, as in `habit.calendar = shade::Calendar{100, 120, 280, 320, 0.25}`.
  Leaves come and go evenly between those days, which may cross the new year. A habit without one is
  evergreen. The sample lime and cherry have calendars for north of the equator. Trees always grow as
  if in full leaf, with no shade from wood.
- **To build in phases,** call `plan.add_building(block)` or `plan.add_clearance(block)` in any year.
  From then on the block acts like one of the site's, and a building casts shade at once. No time
  passes, and no tree changes. A bad block's number counts on from the site's buildings or clearances.
- **A cut** leaves each branch that stays with just the leaves that it had. A stump comes into leaf
  and sprouts in the next season.
- **Bad input** throws `shade::Refused`, which says what's wrong, and changes nothing.
- **To compare options,** copy a plan and treat the copies differently.
- **Buildings and clearances** are upright blocks with convex footprints, at any angle. Give an
  L-shaped building as two.
- **Put a spot 2 mm in front of a slanting wall,** or rounding may put it inside, with no sun.
- **Keep `cube_size` from 400 to 1000 mm.** Larger cubes are accepted, but make shadows too wide.
- **Give `grow` some patches of sky** as well as the sun, or a tree north of a building will starve.
- **Shade is dappled.** One spot under one sun may fall in a gap, so use many suns or several spots,
  and try more than one seed.
- **Shade is blurred near leaves,** since they fill their cubes. It can get through a fence that's
  under 215 mm thick, or a wall that the crown reaches over.
- **A tree is a bare pole until it passes its `clear_stem`,** with no limbs and hardly any shade.
- **A narrow tree that leans from a wall may stop short of its height,** since its trunk has to stay
  inside its spread. Less `light_seeking` keeps it upright.
- **A very fast plant is held back,** just enough to fill its crown. That only happens if its
  `growth` is over a third of its height or half of its spread.
- **Leaf sets a branch's thickness.** Its section is in proportion to all the leaf that it has ever
  carried. That's the habit's `leaf_area` times the length of the branch and all that grew from it,
  even if that has since been pruned or shed. The radius is 5.5 mm for 0.7 m², and ten times that for
  70 m². So trees of the same size and total leaf have much the same trunk, however fine their twigs.
- **It's a model.** A habit sets the mature size and the pace, and the samples aren't fitted to
  measured trees.

A block that would touch a living branch's centre line is refused, since the library never cuts a tree
unasked. The refusal names the first such branch, so you can try another place, or make room like
this. If a trunk is in the way, this cuts the trunk too. For a large block in the park below, going
one refusal at a time can take minutes.

```cpp
shade::Block lane = {{{1000, -9000}, {5000, -9000}, {5000, 9000}, {1000, 9000}}, 0, 4500};
for (;;) {
  try {
    plan.add_clearance(lane);
    break;
  } catch (const shade::Refused &refused) {
    if (refused.problem.kind != shade_Problem_branch_in_the_way) throw;
    plan.prune(refused.problem.branch_in_the_way.tree, refused.problem.branch_in_the_way.branch);
  }
}
```

On four cores, the demo takes under a second. [park.cpp](hosts/cpp/park.cpp) grows 100 trees among 200
buildings for fifty years in about 15 s, in about 125 MB. The time grows with the number of trees
times the number of buildings and other trees, however far off they are, so leave out what can't
shade the site. Ten trees take 1 s alone and 24 s with 10,000 buildings, and 8,000 trees take over a
minute for their first eight years.

In that park at year fifty, `sun_hours` maps 40,000 spots under 40 suns in about 0.15 s. By date, a
thousand spots on twelve days of 24 suns take under 2 s, and 40,000 take about 25 s and 200 MB. Each
call by date takes about half a second there to set up, so ask for all your days at once.
Adding a block there takes about 0.05 s, and making room for a lane with 140 cuts takes about 5 s.

## What's proved

These hold for every call to the library that returns. The C++ wrapper round it is only tested.

**Branches**
- Every living branch connects through living branches to the foot of its trunk, which stays where it
  was planted. A new tree is an upright stem of the height that was asked for.
- A skeleton lists each living branch once, in order of id, with its own parent, ends, order and count
  of dark seasons. It lists no dead ones.
- Any living branch can be pruned. That removes exactly it and its descendants, and leaves the other
  branches and trees as they were. Each branch that stays has the same leaf area in the skeleton as it
  had. That a cut takes no sun from a spot is only tested.

**Buildings and clearances**
- No living branch's centre line enters or touches a building or a clearance, whichever came first.
  A branch's thickness and its leaves may.
- Adding a block adds just that block, and changes no tree. If no tree has been planted yet, the plan
  is the very same as if the block had come with the site.
- Adding a clearance changes no spot's hours, in either call.
- A later block is only refused for a bad shape, with the number that it would have had, or for a
  living branch that's found in its way. That the branch really touches the block is only tested.

**Seasons**
- A season kills just the branches whose count of dark seasons has reached their habit's number.
- That count goes back to zero if any leaves on the branch, or beyond it, got the habit's `dark_below`
  share of the light. Otherwise it goes up by one.
- A shoot only grows from a branch whose own leaves got the `sprout_above` share.
- Only living wood has leaves, and in a season every living tip counts as having some.

**Hours of sun**
- Each spot gets one answer, or one for each day when you ask by date. It's from zero up to the hours
  of the suns that are above the horizon, however the sums round.
- A spot never gets more than the hours of the suns that no building hides from it. By date, suns that
  a living branch hides don't count either.
- These two are ceilings, so they don't show that a spot gets all the sun that it should.

**Refusals and copies**
- A tree is never planted with a calendar whose days are repeated, out of order or outside 1 to 365, or
  whose kept share is outside 0 to 1. Nor is any answer given for a day outside 1 to 365.
- A block, planting, pruning or season that's refused changes nothing.
- A copy of a plan starts out the same as the original.

The rules on seasons and hours take the light as the library works it out. How much reaches a twig, and
whether a building or a branch really hides a sun, are only tested.

## What's only tested

- How much light gets through. It's compared with plain versions, with Beer's law, with shadows worked
  out by hand and with exact geometry. A ray that just grazes a building's edge or a branch may
  round either way.
- That leaves don't shade a spot that's as high as they are, or a ray that stays clear of their outline.
  A ray that's exactly 215 mm from it may round either way.
- Each branch's radius and leaf area, and which wood has leaves besides the tips. That covers finer
  twigs leaving a trunk much the same.
- Each day's share in leaf, and the hours by date, against plain models. That covers pruned and shed
  wood casting nothing, and fewer leaves never meaning less sun.
- That a calendar changes neither how trees grow and shed, nor the answers of `sun_hours`.
- Whole seasons in partial shade, against a separate model of the light: each dark count, each shoot's
  length, each tip's direction and the hours on the ground.
- That well-lit buds do grow, and how. That covers each field of a habit, the seed, and growing around
  obstacles and away from neighbours, and a fast plant filling its crown.
- That adding a building gives no spot more sun than it had, and a cut gives none less.
- That the same plan gives the same trees and hours on any number of cores.
- Which sites, block shapes, plantings, days and suns are accepted, and what their refusals name.

Indexes and arithmetic are checked at run time. If a check fails or memory runs out, the call throws
`shade::Stopped`, and a plan that it was changing is lost.

## Where things are

| Path | What it has |
|-|-|
| shade.stet | The calls that C++ makes |
| src/skeleton.stet, src/geometry.stet | The rules for branches and obstacles |
| src/light.stet, src/foliage.stet, src/wood.stet | Shadows, the grid of cubes, and the shadows of wood |
| src/outline.stet | How far a tree's leaves can shade a spot |
| src/calendar.stet | When a tree is in leaf |
| src/habit.stet, src/tree.stet, src/growth.stet | How a tree is planted and grows |
| src/proofs/ | The lemmas that the claims in those files need |
| src/seasons.tests | The plain model that whole seasons and the sun by date are checked against |
| hosts/cpp/ | The wrapper, the demo and the C++ tests, which test/hosts.sh builds and runs |
