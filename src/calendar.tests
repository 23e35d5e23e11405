import ./samples { calendar_of }

test "a calendar's days have to differ, and come in order" {
  (a, b, c, d) = (each(0..4), each(0..4), each(0..4), each(0..4))
  days = each([1, 2, 3, 4], [1, 2, 364, 365], [100, 120, 280, 320])
  is_in_order = [[0, 1, 2, 3], [1, 2, 3, 0], [2, 3, 0, 1], [3, 0, 1, 2]].has([a, b, c, d])
  expect calendar_of(days[a], days[b], days[c], days[d]).is_valid() == is_in_order
}

test "a day outside the year is refused, even if it would be in order" {
  var days = [100, 120, 280, 320]
  days[each(0..4)] += each(-365, 365, 365 * 5_000_000)
  expect not calendar_of(days[0], days[1], days[2], days[3]).is_valid()
}

test "the kept share is from 0 to 1" {
  usual = calendar_of(100, 120, 280, 320)
  for kept in [0.0, 1.0] { expect Calendar { ..usual, kept }.is_valid() }
  for kept in [-1e-9, 1.0 + 1e-9, F64.nan()] { expect not Calendar { ..usual, kept }.is_valid() }
}
