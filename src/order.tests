import ./samples { date, two_weeks }

test "the pace is the sewing seconds divided by the garments, rounded down" {
  expect two_weeks(7200).pace().rounded_down() == 48
  expect two_weeks(7201).pace().rounded_down() == 47.99
  expect Order { ..two_weeks(7200), hours: 7.5, efficiency: 80 }.pace().rounded_down() == 36
}

test "days off and holidays aren't worked, and none is taken off twice" {
  order = two_weeks(1)
  holidays = Set.of(["2027-01-15", "2027-01-17", "2027-03-01"].map(text => date(text)))
  expect order.working_days() == 12
  expect Order { ..order, days_off: [] }.working_days() == 13
  expect Order { ..order, days_off: [:fri, :sat, :sat] }.working_days() == 9
  expect Order { ..order, holidays }.working_days() == 11
  expect Order { ..order, ship: order.start }.working_days() == 1
  expect Order { ..order, ship: date("2027-01-10") }.working_days() == 0
}

test "a line exactly at the pace is on time, and a hundredth slower is late" {
  expect two_weeks(7200).forecast(CycleTime { seconds: 48 })
    == Forecast { is_on_time: true, garments_by_shipping: 7200, finish: date("2027-01-23") }
  expect two_weeks(7200).forecast(CycleTime { seconds: 48.01 })
    == Forecast { is_on_time: false, garments_by_shipping: 7198, finish: date("2027-01-25") }
}

test "a time between two hundredths is compared with the exact pace" {
  third = CycleTime { seconds: 100, garments: 3 }
  expect two_weeks(each(10_368, 10_369)).pace().rounded_down() == third.rounded_down()
  expect two_weeks(10_368).forecast(third)
    == Forecast { is_on_time: true, garments_by_shipping: 10_368, finish: date("2027-01-23") }
  expect two_weeks(10_369).forecast(third)
    == Forecast { is_on_time: false, garments_by_shipping: 10_368, finish: date("2027-01-25") }
}

test "an order that outlasts the calendar has no finish date" {
  tallest = CycleTime { seconds: each(Seconds(1), Seconds(1_000_000)), garments: each(1, 198) }
  expect two_weeks(Int.max_value()).forecast(tallest).finish is none
}

type Small = Int where 1 <= it <= 40
type Few = Int where 1 <= it <= 3

test "the forecast matches sewing one day at a time" (
  hundreds: Small,
  seconds: Small,
  workers: Few,
  day_off: Weekday,
  holiday: Small,
) {
  var order = Order { ..two_weeks(hundreds * 100), hours: 2, days_off: [day_off] }
  order.holidays.add(order.start.plus_days(holiday - 1) else panic("it's in 2027"))

  var day = 0, work_left = hundreds * 100 * seconds
  loop {
    if day % 7 != Int(day_off) and day != holiday - 1 { work_left -= 7200 * workers }
    if work_left <= 0 { break }
    day += 1
  }

  forecast = order.forecast(CycleTime { seconds: Seconds(seconds), garments: workers })
  expect forecast.finish == order.start.plus_days(day)
  expect forecast.is_on_time == (day <= 12)
}
