# Trees Growing Into Shade

This library tells a C++ design tool where a planting plan's shade will fall. It grows the trees branch
by branch, as they compete for light, and says how much sun reaches your benches and flower beds after
five, twenty or fifty years.

You supply the buildings, the clearances that trees have to keep out of, each tree's habit of growth,
the sun's directions and any pruning. Each season is one year's growth, in which the library casts light
through a grid of cubes, extends well-lit buds and sheds starved branches. You get back skeletons of
branches to draw, and the hours of sun at the spots that you choose.

## Grow a tree, and ask about its shade

The library is written in Stet. Build it once, from this folder:

```sh
stet release shade.stet --lib c -o out
cc -O2 -c out/shade_rt.c -o out/rt.o
cc -O2 -c out/shade_try.c -o out/try.o
```

This program plants a lime beside a building, grows it for twenty years, and asks about a bench to its
north. Lengths are in millimetres, and z is up. In the sample sun model, x is east and y is north.

```cpp
#include <cstdio>

#include "habits.hpp"    // Sample habits. This includes shade.hpp.
#include "sun_path.hpp"  // A sample sun model.

int main() {
  // A block has the corners of its footprint, and then the heights of its bottom and its top.
  shade::Block hall = {{{8000, -9000}, {20000, -9000}, {20000, 9000}, {8000, 9000}}, 0, 9000};
  shade::Plan plan({.buildings = {hall}});
  auto tree = plan.plant({.base = {0, 0, 0}, .height = 3500, .habit = lime, .seed = 1});

  double latitude = 51.5;
  for (int year = 0; year < 20; year++) plan.grow(growing_season(latitude));
  std::printf("The lime has %zu branches.\n", plan.branches(tree).size());

  // These are 24 suns from 12:00 to 14:00, at June's declination of 23.4 degrees.
  shade::Point bench = {0, 3000, 450};
  auto lunchtime = sun_path(latitude, 23.4, 12, 14, 24);
  std::printf("The bench gets %.1f of 2 hours at lunchtime.\n", plan.sun_hours({bench}, lunchtime)[0]);

  // These are days 172 and 355 of the year, with 48 suns each.
  std::vector days = {whole_day(latitude, 172, 48), whole_day(latitude, 355, 48)};
  auto hours = plan.sun_hours_by_date({bench}, days);
  std::printf("It gets %.1f hours on 21 June, and %.1f on 21 December.\n", hours[0][0], hours[1][0]);
}
```

Save it as out/bench.cpp, and then build and run it:

```sh
c++ -std=c++20 -O2 -iquote out -iquote hosts/cpp out/bench.cpp \
  out/rt.o out/try.o out/libshade.a -pthread -o out/bench
out/bench
```

It prints:

```text
The lime has 2156 branches.
The bench gets 0.6 of 2 hours at lunchtime.
It gets 7.8 hours on 21 June, and 5.9 on 21 December.
```

For a larger example, build [hosts/cpp/square.cpp](hosts/cpp/square.cpp) in the same way. It grows a
town square, and prints a table and a map of its sun in years 5, 20 and 50, with the hours on its
benches and beds in March, June and December. [hosts/cpp/shade.hpp](hosts/cpp/shade.hpp) has all the
calls, and the generated out/shade.h explains every field.

## What it does

### Hours of sun

There are two calls for hours of sun. In both, an hour of partial shade counts in proportion to the
light that gets through.

| Call | Use it for | Leaves | Wood | It returns |
|-|-|-|-|-|
| `sun_hours` | Quick, large maps of summer shade | All in full leaf | Casts no shade | `hours[spot]` |
| `sun_hours_by_date` | Winter and spring, comparing months, or spots near a trunk | As each tree's calendar says | Casts its exact shadow | `hours[day][spot]` |

Because it counts the wood, the call by date may give less sun even in full leaf. Each of its days is a
day of the year, from 1 to 365 with no leap day, and has its own suns.

Leaves never shade a spot that's as high as they are. Nor do a tree's leaves take any of a sun if the
spot's ray, seen from above, stays more than 215 mm outside the smallest convex outline round them. So
a hedge that's wholly behind a brick wall doesn't shade its other face.

### Leaf calendars

A calendar gives the days of first leaf, full leaf, first fall and bare, and the share of the leaves
that's kept all winter, as in `habit.calendar = shade::Calendar{100, 120, 280, 320, 0.25}`. Leaves come
and go evenly between those days, which may cross the new year. A habit without one is evergreen. The
sample lime and cherry have calendars for north of the equator.

### Pruning and thickness

`plan.prune(tree, branch)` cuts off a branch and all that grows from it, and `plan.branches(tree)` gives
the ids to choose from. Each branch that stays keeps just the leaves that it had. A stump comes into
leaf and sprouts in the next season.

A branch's section is in proportion to all the leaf that it has ever carried. That's the habit's
`leaf_area` times the length of the branch and all that grew from it, even if that has since been pruned
or shed. The radius is 5.5 mm for 0.7 m², and ten times that for 70 m². So trees of the same size and
total leaf have much the same trunk, however fine their twigs.

### Building in phases

You can call `plan.add_building(block)` or `plan.add_clearance(block)` in any year. From then on the
block acts like one of the site's, and a building casts shade at once. No time passes, and no tree
changes. A bad block's number counts on from the site's buildings or clearances.

A block that would touch a living branch's centre line is refused, since the library never cuts a tree
unasked. The refusal names the first such branch, so you can try another place, or make room like
this. If a trunk is in the way, this cuts the trunk too.

```cpp
shade::Block lane = {{{1000, -9000}, {5000, -9000}, {5000, 9000}, {1000, 9000}}, 0, 4500};
for (;;) {
  try {
    plan.add_clearance(lane);
    break;
  } catch (const shade::Refused &refused) {
    if (refused.problem.kind != shade_Problem_branch_in_the_way) throw;
    plan.prune(refused.problem.branch_in_the_way.tree, refused.problem.branch_in_the_way.branch);
  }
}
```

### When a call fails

Bad input throws `shade::Refused`, which says what's wrong, and changes nothing.

Indexes and arithmetic are checked at run time. If a check fails or memory runs out, the call throws
`shade::Stopped`, and a plan that it was changing is lost.

## Getting good answers

- To compare options, copy a plan and treat the copies differently.
- Give `grow` some patches of sky as well as the sun, or a tree north of a building will starve.
- Use many suns or several spots, and try more than one seed. Shade is dappled, so one spot under one
  sun may fall in a gap.
- Give each day the suns that match its date, since the date only sets the leaves.
- Keep `cube_size` from 400 to 1000 mm. Smaller cubes are refused, because they'd report too much sun.
  Larger ones are accepted, but a spruce's shadow is 15% too large with cubes of 1 m, 50% with 2 m,
  and triple with 5 m.
- Put a spot 2 mm in front of a slanting wall, or rounding may put it inside, with no sun.

## Limits

### The site

- Buildings and clearances are upright blocks with convex footprints, at any angle, so an L-shaped
  building has to be given as two. A block can't be moved or removed.
- There's no terrain, so give a hill as a building if its shadow matters.
- Only a branch's centre line is kept out of a block. A clearance that needs a margin has to include
  it, and a lime's trunk reaches a radius of over 300 mm.

### The shade

- Shade is blurred near leaves, since they fill their cubes. It can reach a spot through a fence that's
  under 215 mm thick, or a wall that the crown reaches over. A twig can be shaded through a thicker
  wall too.
- Trees always grow as if in full leaf, with no shade from wood.

### The trees

- The trees are a model. A habit sets the mature size and the pace, and the samples aren't fitted to
  measured trees.
- A mature tree can only be had by growing it. One that's planted at its full height is a bare stem,
  and a lime then casts under a tenth of its shade five years on.
- A tree is a bare pole until it passes its `clear_stem`, with no limbs and hardly any shade. It may
  also stay a pole if its `branch_angle` is within 5 degrees of 0 or 180.
- A narrow tree that leans from a wall may stop short of its height, since its trunk has to stay inside
  its spread. Less `light_seeking` keeps it upright.
- A very fast plant is held back, just enough to fill its crown. That only happens if its `growth` is
  over a third of its height or half of its spread. Its trunk can stop up to about an eighth short of
  its height, so it may stay a pole if its clear stem is higher than that.

### Time and memory

The library is meant for a square or a park. The time grows with the number of trees times the number
of buildings and other trees, however far off they are, so leave out what can't shade the site. Ten
trees take 1 s alone and 24 s with 10,000 buildings, and 8,000 trees take over a minute for their first
eight years. All of these times are on four cores, where the town square takes under a second.

[park.cpp](hosts/cpp/park.cpp) grows 100 trees among 200 buildings for fifty years in about 15 s, in
about 125 MB. In that park at year fifty, `sun_hours` maps 40,000 spots under 40 suns in about 0.15 s.
By date, a thousand spots on twelve days of 24 suns take under 2 s, and 40,000 take about 25 s and
200 MB. Each call by date takes about half a second there to set up, so ask for all your days at once.

Adding a block there takes about 0.05 s, and making room for a lane with 140 cuts takes about 5 s. For
a large block, going one refusal at a time can take minutes.

## What's proved

These hold for every call to the library that returns. The C++ wrapper round it is only tested.

**Branches**
- Every living branch connects through living branches to the foot of its trunk, which stays where it
  was planted. A new tree is an upright stem of the height that was asked for.
- A skeleton lists each living branch once, in order of id, with its own parent, ends, order and count
  of dark seasons. It lists no dead ones.
- Any living branch can be pruned. That removes exactly it and its descendants, and leaves the other
  branches and trees as they were. Each branch that stays has the same leaf area in the skeleton as it
  had. That a cut takes no sun from a spot is only tested.

**Buildings and clearances**
- No living branch's centre line enters or touches a building or a clearance, whichever came first.
  A branch's thickness and its leaves may.
- Adding a block adds just that block, and changes no tree. If no tree has been planted yet, the plan
  is the very same as if the block had come with the site.
- Adding a clearance changes no spot's hours, in either call.
- A later block is only refused for a bad shape, with the number that it would have had, or for a
  living branch that's found in its way. That the branch really touches the block is only tested.

**Seasons**
- A season kills just the branches whose count of dark seasons has reached their habit's number.
- That count goes back to zero if any leaves on the branch, or beyond it, got the habit's `dark_below`
  share of the light. Otherwise it goes up by one.
- A shoot only grows from a branch whose own leaves got the `sprout_above` share.
- Only living wood has leaves, and in a season every living tip counts as having some.

**Hours of sun**
- Each spot gets one answer, or one for each day when you ask by date. It's from zero up to the hours
  of the suns that are above the horizon, however the sums round.
- A spot never gets more than the hours of the suns that no building hides from it. By date, suns that
  a living branch hides don't count either.
- These two are ceilings, so they don't show that a spot gets all the sun that it should.

**Refusals and copies**
- A tree is never planted with a calendar whose days are repeated, out of order or outside 1 to 365, or
  whose kept share is outside 0 to 1. Nor is any answer given for a day outside 1 to 365.
- A block, planting, pruning or season that's refused changes nothing.
- A copy of a plan starts out the same as the original.

The rules on seasons and hours take the light as the library works it out. How much reaches a twig, and
whether a building or a branch really hides a sun, are only tested.

## What's only tested

- How much light gets through is compared with plain versions, with Beer's law, with shadows worked out
  by hand and with exact geometry. A ray that just grazes a building's edge or a branch may round
  either way.
- Leaves are tested not to shade a spot that's as high as they are, or a ray that stays clear of their
  outline. A ray that's exactly 215 mm from it may round either way.
- Tests check each branch's radius and leaf area, and which wood has leaves besides the tips. That
  covers finer twigs leaving a trunk much the same.
- Each day's share in leaf, and the hours by date, are compared with plain models. That covers pruned
  and shed wood casting nothing, and fewer leaves never meaning less sun.
- A calendar is tested to change neither how trees grow and shed, nor the answers of `sun_hours`.
- Whole seasons in partial shade are compared with a separate model of the light, for each dark count,
  each shoot's length, each tip's direction and the hours on the ground.
- Tests check that well-lit buds do grow, and how. That covers each field of a habit, the seed, growing
  around obstacles and away from neighbours, and a fast plant filling its crown.
- Tests check that adding a building gives no spot more sun than it had, and a cut gives none less.
- The same plan is tested to give the same trees and hours on any number of cores.
- Tests check which sites, block shapes, plantings, days and suns are accepted, and what their refusals
  name.

## Where things are

To check a change, run `stet prove --thorough` and then `stet test --thorough --scripts`.

| Path | What it has |
|-|-|
| shade.stet | The calls that C++ makes |
| src/skeleton.stet | The rules for branches |
| src/geometry.stet, src/obstacles.stet | The blocks that branches keep out of |
| src/habit.stet, src/tree.stet, src/growth.stet | How a tree is planted and grows |
| src/calendar.stet | When a tree is in leaf |
| src/sky.stet, src/light.stet | The suns, and how much of them reaches a point |
| src/buildings.stet, src/wood.stet | The exact shadows of buildings and of wood |
| src/twig_shade.stet | The rule for how leaves shade a twig |
| src/spot_shade.stet, src/outline.stet | The rule for how leaves shade a spot |
| src/leaves.stet, src/foliage.stet | The grid of cubes that both rules use |
| src/bounds.stet | The boxes that let a ray skip what it can't meet |
| src/proofs/ | The lemmas that the claims in those files need |
| shade.tests, src/*.tests | The tests of each module, and of whole plans by subject |
| src/seasons.tests | The plain model that whole seasons and the sun by date are checked against |
| src/testing/ | The samples, helpers and plain models that the tests share |
| hosts/cpp/ | The wrapper, the sample habits and sun, the town square and the park |
| hosts/cpp/tests/ | The C++ tests, with a file for each subject, which test/hosts.sh builds and runs |
