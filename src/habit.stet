// How a kind of tree grows.

import ./geometry { Millimetres }

// The outline that a crown fills as it matures.
pub table Crown | widest_share_up: F64 | is_pointed: Bool {
  round         | 0.4                  | false
  conical       | 0.1                  | true
  vase          | 0.7                  | false
}

// How a kind of tree grows. Lengths are in millimetres, and at most 200 m.
pub data Habit {
  height: Millimetres,      // The mature height.
  spread: Millimetres,      // The mature crown's diameter.
  clear_stem: Millimetres,  // The height of bare trunk, from 0 to less than `height`.
  crown: Crown,
  growth: Millimetres,  // How much taller a young tree gets in a good season. It's at least 10.
  twig_spacing: Millimetres,  // About how far apart twigs end. It's at least 10, and 500 is usual.
  branch_angle: F64,  // The degrees between a side shoot and its parent, from 0 to 180.
  lift: F64,  // How much shoots bend, from -1 (weeping) to 1 (upright).
  light_seeking: F64,  // How much shoots turn away from shade, from 0 to 1.
  leaf_area: F64,  // The square metres of leaf on each metre of twig. It's above 0, and up to 100.
  dark_below: F64,  // Leaves with less than this share of the open field's light are dark.
  sprout_above: F64,  // A bud needs this share to grow. It's from `dark_below` to 1.
  dark_seasons: i32,  // How many dark seasons in a row kill a branch. It's at least 1.
}

pub type HabitField =
  | height
  | spread
  | clear_stem
  | growth
  | twig_spacing
  | branch_angle
  | lift
  | light_seeking
  | leaf_area
  | dark_below
  | sprout_above
  | dark_seasons

// No tree comes near this, so a longer length is a mistake.
const max_length = 200_000

// A shorter shoot would lose its direction when its end is rounded to a millimetre.
const min_step = 10

// Returns the first field that's out of its range. A NaN is out of every range.
pub fn Habit.bad_field(self) -> HabitField? {
  if not 1 <= @height <= max_length { return :height }
  if not 1 <= @spread <= max_length { return :spread }
  if not 0 <= @clear_stem < @height { return :clear_stem }
  if not min_step <= @growth <= max_length { return :growth }
  if not min_step <= @twig_spacing <= max_length { return :twig_spacing }
  if not 0.0 <= @branch_angle <= 180.0 { return :branch_angle }
  if not -1.0 <= @lift <= 1.0 { return :lift }
  if not 0.0 <= @light_seeking <= 1.0 { return :light_seeking }
  if not 0.0 < @leaf_area <= 100.0 { return :leaf_area }
  if not 0.0 <= @dark_below <= 1.0 { return :dark_below }
  if not @dark_below <= @sprout_above <= 1.0 { return :sprout_above }
  if @dark_seasons < 1 { return :dark_seasons }
  none
}
