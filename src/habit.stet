// How a kind of tree grows.

import vectors { Vec3 }
import ./calendar { Calendar }
import ./geometry { Millimetres }

// The shape that a crown fills as it matures.
pub table Crown | widest_share_up: F64 | is_pointed: Bool {
  round         | 0.4                  | false
  conical       | 0.1                  | true
  vase          | 0.7                  | false
}

// A crown is a number below this. Any other stops the call that it's passed to.
export const crown_count = Crown.all.size

// How a kind of tree grows. Lengths are in millimetres, and at most 200 m.
pub data Habit {
  height: Millimetres,      // The mature height.
  spread: Millimetres,      // The mature crown's diameter.
  clear_stem: Millimetres,  // The height of bare trunk, from 0 to less than `height`.
  crown: Crown,
  // How much taller a young tree gets in a good season. It's at least 10. If it's over a third of
  // the height or half of the spread, shoots are kept short enough to fill the crown.
  growth: Millimetres,
  twig_spacing: Millimetres,  // About how far apart twigs end. It's at least 10, and 500 is usual.
  // The degrees between a side shoot and its parent, from 0 to 180. Within 5 of either, the tree
  // may never fork.
  branch_angle: F64,
  lift: F64,           // How much shoots bend, from -1 (weeping) to 1 (upright).
  light_seeking: F64,  // How much shoots turn away from shade, from 0 to 1.
  // The square metres of leaf on each metre of twig. It's above 0, and up to 100. Leaf is also what
  // thickens the wood that carries it.
  leaf_area: F64,
  dark_below: F64,    // Leaves with less than this share of the open field's light are dark.
  sprout_above: F64,  // A bud needs this share to grow. It's from `dark_below` to 1.
  dark_seasons: i32,  // How many dark seasons in a row kill a branch. It's at least 1.
  // When it's in leaf, or none for an evergreen. This has no effect on growth.
  calendar: Calendar? = none,
}

pub type HabitField =
  | height
  | spread
  | clear_stem
  | growth
  | twig_spacing
  | branch_angle
  | lift
  | light_seeking
  | leaf_area
  | dark_below
  | sprout_above
  | dark_seasons
  | crown  // Only a host can make a bad one, so it's the host's wrapper that reports this.

// No tree comes near this, so a longer length is a mistake.
const max_length = 200_000

// A shorter shoot would lose its direction when its end is rounded to a millimetre.
const min_step = 10

// Returns the first number that's out of its range, leaving aside the calendar. A NaN is out of
// every range.
pub fn Habit.bad_field(self) -> HabitField? {
  if not 1 <= @height <= max_length { return :height }
  if not 1 <= @spread <= max_length { return :spread }
  if not 0 <= @clear_stem < @height { return :clear_stem }
  if not min_step <= @growth <= max_length { return :growth }
  if not min_step <= @twig_spacing <= max_length { return :twig_spacing }
  if not 0.0 <= @branch_angle <= 180.0 { return :branch_angle }
  if not -1.0 <= @lift <= 1.0 { return :lift }
  if not 0.0 <= @light_seeking <= 1.0 { return :light_seeking }
  if not 0.0 < @leaf_area <= 100.0 { return :leaf_area }
  if not 0.0 <= @dark_below <= 1.0 { return :dark_below }
  if not @dark_below <= @sprout_above <= 1.0 { return :sprout_above }
  if @dark_seasons < 1 { return :dark_seasons }
  none
}

pub fn Habit.share_in_leaf(self, day: i32) -> F64 {
  if @calendar is some(calendar) { calendar.share_in_leaf(day) } else { 1.0 }
}

// In the rest of this file, `offset` is a position measured from the foot of the trunk.

fn Habit.crown_radius(self) -> F64 { F64(@spread) / 2.0 }
fn Habit.share_out(self, offset: Vec3<F64>) -> F64 { offset.xy().length() / @crown_radius() }

// Says whether the trunk may reach a position. It's free to lean out of the crown's shape.
pub fn Habit.has_room_for_trunk(self, offset: Vec3<F64>) -> Bool {
  0.0 < offset.z <= F64(@height) and @share_out(offset) <= 1.0
}

// Says whether a position is inside the mature crown.
pub fn Habit.has_room_for_limb(self, offset: Vec3<F64>) -> Bool {
  share_up = (offset.z - F64(@clear_stem)) / F64(@height - @clear_stem)
  widest = @crown.widest_share_up
  is_above = share_up > widest
  from_widest = if is_above {
    (share_up - widest) / (1.0 - widest)
  } else {
    1.0 - share_up / widest
  }

  out = @share_out(offset)
  if is_above and @crown.is_pointed { return out + from_widest <= 1.0 }
  out * out + from_widest * from_widest <= 1.0
}

// A shoot at the full height or spread is this much shorter than a young tree's.
const slowing = 0.7

// A limb that points straight up grows at this share of the trunk's speed, so it doesn't overtake.
const upright_limb_speed = 0.8

// A level limb grows this much faster than it would need to for the young crown to have the mature
// one's proportions, since it starts later than the trunk.
const level_limb_speed = 1.5

fn Habit.vigour(self, offset: Vec3<F64>) -> F64 {
  1.0 - slowing * max(offset.z / F64(@height), @share_out(offset))
}

// A shoot that would end outside the crown isn't grown, so long ones would leave it empty. At least
// this many have to fit in the mature tree's height, and this many across its spread.
const shoots_in_height = 3.0
const shoots_in_spread = 2.0

// The habit's growth, or as much of it as suits its crown.
fn Habit.crown_growth(self) -> F64 {
  longest_that_fits = min(F64(@height) / shoots_in_height, F64(@spread) / shoots_in_spread)
  min(F64(@growth), longest_that_fits)
}

// At least this many of a fast trunk's shoots have to fit in the height that it has still to gain.
const shoots_to_the_top = 3.0

// Returns how far a trunk may go in one shoot, if it outpaces its crown. It stops at the crown's
// foot and slows towards the top, which leaves it joints at both ends for limbs to fork from.
fn Habit.longest_fast_shoot(self, offset: Vec3<F64>) -> F64 {
  to_the_foot = F64(@clear_stem) - offset.z
  towards_the_top = (F64(@height) - offset.z) / shoots_to_the_top
  if to_the_foot > 0.0 { min(to_the_foot, towards_the_top) } else { towards_the_top }
}

// A trunk may go faster than its crown, and never goes slower.
pub fn Habit.trunk_shoot_length(self, offset: Vec3<F64>) -> F64 {
  vigour = @vigour(offset)
  at_the_crowns_pace = @crown_growth() * vigour
  at_its_own_pace = min(F64(@growth) * vigour, @longest_fast_shoot(offset))
  max(at_the_crowns_pace, at_its_own_pace)
}

// `direction` has to be of unit length.
pub fn Habit.limb_shoot_length(self, offset: Vec3<F64>, direction: Vec3<F64>) -> F64 {
  level = min(level_limb_speed * @crown_radius() / F64(@height), 1.0)
  upness = max(direction.z, 0.0).powi(2)
  @crown_growth() * @vigour(offset) * (level + (upright_limb_speed - level) * upness)
}
