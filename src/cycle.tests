test "times are compared exactly, and shown rounded down" {
  third = CycleTime { seconds: 200, garments: 3 }
  same = CycleTime { seconds: 400, garments: 6 }
  expect third.rounded_down() == 66.66
  expect third.exceeds(CycleTime { seconds: 66.66 }) and CycleTime { seconds: 66.67 }.exceeds(third)
  expect not third.exceeds(same) and not same.exceeds(third)
}

test "the largest times can be compared" {
  most = Int.max_value()
  expect CycleTime { seconds: Seconds.units(most), garments: most - 1 }.exceeds(CycleTime {
    seconds: Seconds.units(most),
    garments: most,
  })
}

type Small = Int where 1 <= it <= 12

test "the excess is the least work that a station has to lose" (
  limit_units: Small,
  limit_garments: Small,
  is_strict: Bool,
  units: Small,
  garments: Small,
) {
  limit = Limit {
    time: CycleTime { seconds: Seconds.units(limit_units), garments: limit_garments },
    is_strict,
  }

  time = CycleTime { seconds: Seconds.units(units), garments }
  var lightened = copy time
  while not limit.allows(lightened) { lightened.seconds -= 0.01 }
  expect limit.excess(time) == time.seconds - lightened.seconds
}
