// When a kind of tree is in leaf.

// There's no leap day.
pub const days_in_year = 365

pub fn is_day_of_year(day: Int) -> Bool { 1 <= day <= days_in_year }

// Four different days of the year, from 1 to 365. They come in this order within a year of
// `first_leaf`, and may cross the new year.
pub data Calendar {
  first_leaf: i32,  // From this day, the share in leaf rises evenly from `kept`.
  full_leaf: i32,   // It reaches 1.
  first_fall: i32,  // It starts to drop evenly.
  bare: i32,        // It's back at `kept`.
  kept: F64,        // The share of its leaves that the tree keeps all winter, from 0 to 1.
}

pub fn Calendar.is_valid(self) -> Bool {
  // Going round the four days in order, the date drops just once, at the new year.
  claim result == {
    (a, b, c, d) = (@first_leaf, @full_leaf, @first_fall, @bare)
    (a < b < c < d or b < c < d < a or c < d < a < b or d < a < b < c)
      and 1 <= min(min(a, b), min(c, d))
      and max(max(a, b), max(c, d)) <= 365
      and 0.0 <= @kept <= 1.0
  }

  [@first_leaf, @full_leaf, @first_fall, @bare].all(day => is_day_of_year(day))
    and 0 < @days_until(@full_leaf) < @days_until(@first_fall) < @days_until(@bare)
    and 0.0 <= @kept <= 1.0
}

// Counts on from the day of first leaf, through the new year if need be.
fn Calendar.days_until(self, day: i32) -> Int { (Int(day) - @first_leaf).floor_mod(days_in_year) }

// Returns the share of its leaves that a tree has on a day. The calendar has to be valid.
pub fn Calendar.share_in_leaf(self, day: i32) -> F64 {
  (now, full_leaf) = (@days_until(day), @days_until(@full_leaf))
  (first_fall, bare) = (@days_until(@first_fall), @days_until(@bare))
  if now < full_leaf { return @part_way(now, full_leaf) }
  if now <= first_fall { return 1.0 }
  if now < bare { @part_way(bare - now, bare - first_fall) } else { @kept }
}

// Returns the share that's some days along an even slope from the kept share up to 1.
fn Calendar.part_way(self, days: Int, slope_days: Int) -> F64 {
  @kept + (1.0 - @kept) * (F64(days) / F64(slope_days))
}
