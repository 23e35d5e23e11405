import random
import vectors { vec3 }
import ./testing/draws { pick }
import ./testing/samples { rowan }

// The crown is from 2 m to 12 m up, and 4 m out at its widest.
const oak = Habit { ..rowan, height: 12_000, spread: 8000, clear_stem: 2000 }

test "each crown has its own shape" {
  (crown, up, out) = each(
    (Crown.round, 6000.0, 4000.0),
    (Crown.round, 3600.0, 3200.0),
    (Crown.round, 10_800.0, 2400.0),
    (Crown.conical, 3000.0, 4000.0),
    (Crown.conical, 2200.0, 2400.0),
    (Crown.conical, 7500.0, 2000.0),
    (Crown.vase, 9000.0, 4000.0),
    (Crown.vase, 3400.0, 2400.0),
    (Crown.vase, 10_800.0, 3200.0),
  )

  habit = Habit { ..oak, crown }
  (east, north) = each((1.0, 0.0), (-0.6, 0.8))
  expect habit.has_room_for_limb(vec3(east * (out - 1.0), north * (out - 1.0), up))
  expect not habit.has_room_for_limb(vec3(east * (out + 1.0), north * (out + 1.0), up))
  expect not habit.has_room_for_limb(vec3(0.0, 0.0, each(1999.0, 12_001.0)))
}

test "a trunk may lean out of the crown, but not past its spread, its height or its foot" {
  expect oak.has_room_for_trunk(each(vec3(0.0, -4000.0, 1.0), vec3(4000.0, 0.0, 12_000.0)))
  outside = [vec3(0.0, -4001.0, 6000.0), vec3(0.0, 0.0, 12_001.0), vec3(100.0, 0.0, 0.0)]
  expect outside.all(offset => not oak.has_room_for_trunk(offset))
}

test "a shoot's length is in proportion to the habit's growth, and falls as the tree fills out" {
  growth = each(100.0, 1000.0)
  habit = Habit { ..oak, growth: i32(growth.to_int() else panic("it's whole")) }
  (foot, halfway) = (vec3(0.0, 0.0, 0.0), each(vec3(0.0, 0.0, 6000.0), vec3(2000.0, 0.0, 9.0)))
  expect habit.trunk_shoot_length(foot) == growth
  expect habit.trunk_shoot_length(halfway).is_near(0.65 * growth, 1e-9)
  expect habit.limb_shoot_length(foot, vec3(0.0, 0.0, 1.0)).is_near(0.8 * growth, 1e-9)
  expect habit.limb_shoot_length(foot, vec3(1.0, 0.0, 0.0)).is_near(0.5 * growth, 1e-9)
}

type Length = i32 where 30 <= it <= 200_000

test "a growth of up to a third of the height and the spread is never held back" (
  height: Length,
  spread: Length,
  seed: u32,
) {
  var rng = random.new(seed)
  growths = [min(height, spread) / 3, rng.between(10, min(height, spread) / 3)]
  growth = i32(pick(edit rng, growths))
  habit = Habit { ..oak, height, spread, clear_stem: i32(rng.below(height)), growth }
  up = F64(rng.between(1, height))
  full_length = F64(growth) * (1.0 - 0.7 * (up / F64(height)))
  expect habit.trunk_shoot_length(vec3(0.0, 0.0, up)) == full_length
  expect habit.limb_shoot_length(vec3(0.0, 0.0, up), vec3(0.0, 0.0, 1.0))
    .is_near(0.8 * full_length, 1e-9)
}

fn with_field(field: HabitField, value: F64) -> Habit {
  whole = i32(value.to_int() else 0)
  match field {
    :height => Habit { ..oak, clear_stem: 0, height: whole }
    :spread => Habit { ..oak, spread: whole }
    :clear_stem => Habit { ..oak, clear_stem: whole }
    :growth => Habit { ..oak, growth: whole }
    :twig_spacing => Habit { ..oak, twig_spacing: whole }
    :branch_angle => Habit { ..oak, branch_angle: value }
    :lift => Habit { ..oak, lift: value }
    :light_seeking => Habit { ..oak, light_seeking: value }
    :leaf_area => Habit { ..oak, leaf_area: value }
    :dark_below => Habit { ..oak, sprout_above: 1.0, dark_below: value }
    :sprout_above => Habit { ..oak, sprout_above: value }
    :dark_seasons => Habit { ..oak, dark_seasons: whole }
    :crown => panic("a crown is only a number in C++, which has its own test")
  }
}

test "each field is accepted at both ends of its range, and refused just past them" {
  (field, least, most, step) = each(
    (HabitField.height, 1.0, 200_000.0, 1.0),
    (HabitField.spread, 1.0, 200_000.0, 1.0),
    (HabitField.clear_stem, 0.0, 11_999.0, 1.0),
    (HabitField.growth, 10.0, 200_000.0, 1.0),
    (HabitField.twig_spacing, 10.0, 200_000.0, 1.0),
    (HabitField.branch_angle, 0.0, 180.0, 1e-9),
    (HabitField.lift, -1.0, 1.0, 1e-9),
    (HabitField.light_seeking, 0.0, 1.0, 1e-9),
    (HabitField.leaf_area, 1e-9, 100.0, 1e-9),
    (HabitField.dark_below, 0.0, 1.0, 1e-9),
    (HabitField.sprout_above, oak.dark_below, 1.0, 1e-9),
  )

  for value in [least, most] { expect with_field(field, value).bad_field() is none }
  for value in [least - step, most + step] { expect with_field(field, value).bad_field() == field }
  if step < 1.0 { expect with_field(field, F64.nan()).bad_field() == field }
}

expect with_field(:dark_seasons, 1.0).bad_field() is none
