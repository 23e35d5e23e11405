// Three habits to start from. Their sizes are typical, but they aren't fitted to measured trees.
// The calendars are for north of the equator, and the spruce is evergreen.
#pragma once

#include "shade.hpp"

inline constexpr shade::Habit lime = {
    .height = 18000, .spread = 13000, .clear_stem = 2500, .crown = shade_Crown_round,
    .growth = 650, .twig_spacing = 700, .branch_angle = 55, .lift = 0.2, .light_seeking = 0.5,
    .leaf_area = 0.7, .dark_below = 0.28, .sprout_above = 0.38, .dark_seasons = 3,
    .calendar = shade::Calendar{
        .first_leaf = 100, .full_leaf = 120, .first_fall = 280, .bare = 320, .kept = 0}};

inline constexpr shade::Habit cherry = {
    .height = 8000, .spread = 9000, .clear_stem = 1800, .crown = shade_Crown_vase,
    .growth = 500, .twig_spacing = 500, .branch_angle = 45, .lift = 0.2, .light_seeking = 0.7,
    .leaf_area = 0.45, .dark_below = 0.35, .sprout_above = 0.45, .dark_seasons = 2,
    .calendar = shade::Calendar{
        .first_leaf = 95, .full_leaf = 120, .first_fall = 275, .bare = 310, .kept = 0}};

inline constexpr shade::Habit spruce = {
    .height = 20000, .spread = 7000, .clear_stem = 500, .crown = shade_Crown_conical,
    .growth = 700, .twig_spacing = 450, .branch_angle = 80, .lift = -0.05, .light_seeking = 0.2,
    .leaf_area = 0.8, .dark_below = 0.18, .sprout_above = 0.28, .dark_seasons = 5};
