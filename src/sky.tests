import ./testing/samples { sun }

test "a sun that has set gives nothing, and any other direction counts" {
  expect Sky([sun(1.0, 0.0, 0.0, 5.0), sun(0.0, 0.0, -1.0, 5.0)]).open_field().hours == 0.0
  expect Sky([sun(1e308, 0.0, 1e308, 1.0), sun(0.0, 0.0, 1e-320, 2.0)]).open_field().hours == 3.0
}

test "a sun with no direction or impossible hours is refused" {
  bad = each(
    sun(0.0, 0.0, 0.0, 1.0),
    sun(F64.nan(), 0.0, 1.0, 1.0),
    sun(0.0, F64.infinity(), 1.0, 1.0),
    sun(0.0, 0.0, 1.0, -1.0),
    sun(0.0, 0.0, 1.0, F64.nan()),
    sun(0.0, 0.0, 1.0, 1e308),
  )

  expect Sky([sun(0.0, 0.0, 1.0, 1e308), bad]) fails BadSun { index: 1 }
}
