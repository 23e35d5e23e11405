import random
import ./testing/draws { pick }
import ./testing/samples { calendar_of, northern }

test "a calendar's days have to differ, and come in order" {
  (a, b, c, d) = (each(0..4), each(0..4), each(0..4), each(0..4))
  days = each([1, 2, 3, 4], [1, 2, 364, 365], [100, 120, 280, 320])
  is_in_order = [[0, 1, 2, 3], [1, 2, 3, 0], [2, 3, 0, 1], [3, 0, 1, 2]].has([a, b, c, d])
  expect calendar_of(days[a], days[b], days[c], days[d]).is_valid() == is_in_order
}

test "a day outside the year is refused, even if it would be in order" {
  var days = [100, 120, 280, 320]
  days[each(0..4)] += each(-365, 365, 365 * 5_000_000)
  expect not calendar_of(days[0], days[1], days[2], days[3]).is_valid()
}

test "the kept share is from 0 to 1" {
  for kept in [0.0, 1.0] { expect Calendar { ..northern, kept }.is_valid() }
  for kept in [-1e-9, 1.0 + 1e-9, F64.nan()] { expect not Calendar { ..northern, kept }.is_valid() }
}

// This walks round the year a day at a time, and does no arithmetic on dates.
test "the share in leaf moves evenly from each of the four days to the next" (seed: u32) {
  var rng = random.new(seed), days = List.filled_by(365, n => n + 1)
  if rng.below(4) == 0 { days = [1, 2, 3, 363, 364, 365] }
  rng.shuffle(edit days)
  in_order = days[..4].sorted()
  turn = rng.below(4)
  marks = List.filled_by(5, n => in_order[(turn + n) % 4])
  kept_shares = [0.0, 1.0, rng.float(), rng.float()]
  kept = pick(edit rng, kept_shares)
  calendar = Calendar { ..calendar_of(marks[0], marks[1], marks[2], marks[3]), kept }
  expect calendar.is_valid()

  for stretch, (from, to) in [(kept, 1.0), (1.0, 1.0), (1.0, kept), (kept, kept)] {
    var walked = List<Int>(), day = marks[stretch]
    while day != marks[stretch + 1] {
      walked.push(day)
      day = if day == 365 { 1 } else { day + 1 }
    }

    shares = walked.map(passed => calendar.share_in_leaf(i32(passed)))
    expect shares[0] == from and shares.all(share => kept <= share <= 1.0)
    for gone, share in shares {
      expect share.is_near(from + (to - from) * F64(gone) / F64(walked.size), 1e-12)
    }
  }
}
