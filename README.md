# Trees Growing Into Shade

A library for C++ design tools. It grows a planting plan branch by branch, as the trees compete for
light, and says how much sun reaches your benches and beds after five, twenty or fifty years.

You supply buildings, clearances, tree habits, sun directions and pruning. Each season it casts light
through a grid of cubes, extends well-lit buds and sheds starved branches. You get back branch
skeletons to draw, and hours of sun at chosen spots.

## Build it and run the demo

```sh
stet release shade.stet --lib c -o out
cc -O2 -c out/shade_rt.c -o out/rt.o
cc -O2 -c out/shade_try.c -o out/try.o
c++ -std=c++20 -O2 -iquote out hosts/cpp/square.cpp out/rt.o out/try.o out/libshade.a -pthread -o out/square
out/square
```

The demo grows a town square, and prints a table and a map of its sun in years 5, 20 and 50.

## Use it

Include [hosts/cpp/shade.hpp](hosts/cpp/shade.hpp), and build as above with `-iquote hosts/cpp`.
Lengths are in millimetres and z is up. The generated out/shade.h explains every field.

```cpp
#include <cstdio>

#include "habits.hpp"    // Sample habits. This includes shade.hpp.
#include "sun_path.hpp"  // A sample sun model.

int main() {
  shade::Block library = {{{8000, -9000}, {20000, -9000}, {20000, 9000}, {8000, 9000}}, 0, 9000};
  shade::Plan plan({.buildings = {library}});
  auto tree = plan.plant({.base = {0, 0, 0}, .height = 3500, .habit = lime, .seed = 1});

  for (int year = 0; year < 20; year++) plan.grow(growing_season(51.5));
  plan.prune(tree, plan.branches(tree).back().id);

  shade::Point bench = {0, 3000, 450};
  auto june_lunchtime = sun_path(51.5, 23.4, 12, 14, 24);
  std::printf("%.1f of 2 hours\n", plan.sun_hours({bench}, june_lunchtime)[0]);
}
```

- **Bad input** throws `shade::Refused`, which says what's wrong, and changes nothing.
- **To compare options,** copy a plan and treat the copies differently.
- **Buildings and clearances** are upright blocks with convex footprints, at any angle. Give an
  L-shaped building as two.
- **Put a spot 2 mm in front of a slanting wall,** or rounding may put it inside, with no sun.
- **Keep `cube_size` from 400 to 1000 mm.** Larger cubes are accepted, but make shadows too wide.
- **Give `grow` some patches of sky** as well as the sun, or a tree north of a building will starve.
- **Shade is dappled.** One spot under one sun may fall in a gap, so use many suns or several spots,
  and try more than one seed.
- **It's a model.** A habit sets the mature size and the pace, and the samples aren't fitted to
  measured trees. Only leaves and buildings cast shade, and the leaves never fall.

On four cores, the demo takes under a second. [park.cpp](hosts/cpp/park.cpp) grows 100 trees among 200
buildings for fifty years in about 15 s, in about 125 MB. The time grows with the number of trees
times the number of buildings and other trees, however far off they are, so leave out what can't
shade the site. Ten trees take 1 s alone and 24 s with 10,000 buildings, and 8,000 trees take over a
minute for their first eight years.

## What's proved

These hold for every call that returns.

- Every living branch connects through living branches to the foot of its trunk, which stays where it
  was planted. A new tree is an upright stem of the height that was asked for.
- A skeleton lists each living branch once, in order of id, with its own parent, ends, order and count
  of dark seasons, and lists no dead ones. Its radii and leaf areas are only tested.
- Any living branch can be pruned. That removes exactly it and its descendants, and leaves the other
  branches and trees as they were.
- No point on a branch's centre line is in, or on the surface of, a building or a clearance.
- A season kills just the branches whose count of dark seasons has reached their habit's number. The
  count goes back to zero if any leaves on the branch or beyond it got the habit's `dark_below` share
  of the light, and otherwise goes up by one. A shoot only grows from a branch whose own leaves got
  `sprout_above`. These take the light that was worked out for each twig as given, and working it out
  is only tested.
- Only living wood has leaves, and every living tip counts as having some. Which other wood has them,
  and their area, are only tested.
- Each spot gets one answer, from zero up to the hours that the suns above the horizon gave, however
  the sums round.
- A spot never gets more than the hours of the suns that no building hides from it, whatever the trees
  and the other spots are. Whether one building hides one sun from one spot is worked out in floating
  point, and that's only tested. This rule and the last are ceilings, so they don't show that a spot
  gets all the sun that it should.
- A planting, pruning or season that's refused changes nothing, and a copy of a plan starts out the
  same as the original.

## What's only tested

- How much light gets through. It's compared with plain versions, with Beer's law, with shadows worked
  out by hand and with exact geometry. A ray that just grazes a building's edge may round either way.
- Whole seasons in partial shade, against a separate model of the light: each dark count, each shoot's
  length, each tip's direction and the hours on the ground.
- That well-lit buds do grow, and how. That covers each field of a habit, the seed, and growing around
  obstacles and away from neighbours.
- That the same plan gives the same trees and hours on any number of cores.
- Which sites, plantings and suns are accepted, and the C++ wrapper.

Indexes and arithmetic are checked at run time. If a check fails or memory runs out, the call throws
`shade::Stopped`, and a plan that it was changing is lost.

## Where things are

| Path | What it has |
|-|-|
| shade.stet | The calls that C++ makes |
| src/skeleton.stet, src/geometry.stet | The rules for branches and obstacles |
| src/light.stet, src/foliage.stet | Shadows, and the grid of cubes |
| src/habit.stet, src/tree.stet, src/growth.stet | How a tree is planted and grows |
| src/proofs/ | The lemmas that the claims in those files need |
| src/seasons.tests | The plain model that whole seasons are checked against |
| hosts/cpp/ | The wrapper, the demo and the C++ tests, which test/hosts.sh builds and runs |
