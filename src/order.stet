// An order, the pace that its shipping date asks for, and when a line would finish it.
import time { Date, date_of_epoch_day, epoch_day }
import ./cycle { CycleTime, Quantity, Seconds }

pub type Hundredths = Decimal(2)
pub type Hours = Hundredths where 0 < it <= 24, "has to be above 0 and at most 24"
pub type Percent = Int where 1 <= it <= 100
pub type Weekday = mon | tue | wed | thu | fri | sat | sun

pub data Order {
  quantity: Quantity,
  start: Date,
  ship: Date,
  hours: Hours,         // The length of a working day.
  efficiency: Percent,  // The share of that day that's spent sewing.
  days_off: List<Weekday>,
  holidays: Set<Date>,
}

// In claims, a day is a number, counted from Thursday 1970-01-01. This one is 9999-12-31.
const last_day = 2_932_896

spec fn weekday_on(day: Int) -> Weekday {
  match day.floor_mod(7) {
    0 => :thu
    1 => :fri
    2 => :sat
    3 => :sun
    4 => :mon
    5 => :tue
    else => :wed
  }
}

spec fn is_worked(order: Order, day: Int) -> Bool {
  not order.days_off.has(weekday_on(day)) and not order.holidays.has(date_of_epoch_day(day))
}

// The working days from the order's start to the end of `day`.
spec fn days_worked(order: Order, day: Int) -> Int {
  range_list(epoch_day(order.start), day + 1).count(each => is_worked(order, each))
}

// The hundredths of a second that a station has spent sewing by the end of `day`. The hours are in
// hundredths too, and a percent of an hour is 36 seconds.
pub spec fn time_sewn(order: Order, day: Int) -> Int {
  days_worked(order, day) * order.hours.units * order.efficiency * 36
}

// A station that takes `each` for a garment has sewn the whole order by the end of `day`.
pub spec fn is_done_by(order: Order, each: CycleTime, day: Int) -> Bool {
  each.seconds.units * order.quantity <= time_sewn(order, day) * each.garments
}

// `finish` is the first date by which it has, or none if the calendar has no such date.
pub spec fn is_finish_of(finish: Date?, order: Order, each: CycleTime) -> Bool {
  date = finish else return not is_done_by(order, each, last_day)
  is_done_by(order, each, epoch_day(date)) and not is_done_by(order, each, epoch_day(date) - 1)
}

proof fn time_only_grows(order: Order, day: Int, later: Int) {
  claim if day <= later { time_sewn(order, day) <= time_sewn(order, later) }
}

proof fn finish_agrees(finish: Date?, order: Order, each: CycleTime) {
  require is_finish_of(finish, order, each)
  claim is_done_by(order, each, epoch_day(order.ship))
    == (finish is some(date) and date <= order.ship)

  time.epoch_day_round_trip(order.ship)
  time_only_grows(order, epoch_day(order.ship), last_day)
  if finish is some(date) {
    time_only_grows(order, epoch_day(date), epoch_day(order.ship))

    // The other way round: what wasn't done the day before a later finish wasn't done at shipping.
    time_only_grows(order, epoch_day(order.ship), epoch_day(date) - 1)
  }
}

fn Order.is_working_day(self, date: Date) -> Bool {
  claim result == is_worked(self, epoch_day(date))

  not @days_off.has(Weekday.all[date.weekday() - 1]) and not @holidays.has(date)
}

// The first day and the shipping date both count.
pub fn Order.working_days(self) -> Size {
  claim result == days_worked(self, epoch_day(@ship))

  @start.through(@ship).count(date => @is_working_day(date))
}

fn Order.seconds_a_day(self) -> Seconds {
  claim result.units * 100 == @hours.units * 3600 * @efficiency

  Seconds.units(@hours.units * 36 * @efficiency)
}

// The time that's available for each garment.
pub fn Order.pace(self) -> CycleTime {
  claim result.seconds.units == time_sewn(self, epoch_day(@ship)) and result.garments == @quantity

  CycleTime { seconds: @seconds_a_day() * @working_days(), garments: @quantity }
}

pub data Forecast {
  is_on_time: Bool,
  garments_by_shipping: Int,  // It can be more than the order.
  finish: Date?,              // It's none if the calendar ends first, in the year 9999.
}

// What a line would do whose slowest station takes `tallest` for each garment.
pub fn Order.forecast(self, tallest: CycleTime) -> Forecast {
  require tallest.seconds > 0

  // The order is on time exactly when that station's work fits in its workers' sewing hours.
  claim result.is_on_time
    == (tallest.seconds.units * @quantity * 100
      <= @working_days() * @hours.units * 3600 * @efficiency * tallest.garments)
  claim result.is_on_time == (result.garments_by_shipping >= @quantity)
  claim result.is_on_time == is_done_by(self, tallest, epoch_day(@ship))

  // It counts every whole garment that there's time for, and finishes on the first day that it can.
  spec garments = result.garments_by_shipping
  claim garments * tallest.seconds.units
    <= time_sewn(self, epoch_day(@ship)) * tallest.garments
    < (garments + 1) * tallest.seconds.units
  claim is_finish_of(result.finish, self, tallest)

  // The verdict never contradicts the date beside it.
  claim result.is_on_time == (result.finish is some(date) and date <= @ship)

  // Whatever the calendar, an order that needs more than every second until shipping is late.
  spec seconds_left = (epoch_day(@ship) - epoch_day(@start) + 1) * 86_400
  claim if tallest.seconds.units * @quantity > seconds_left * 100 * tallest.garments {
    not result.is_on_time
  }

  finish = @finish_date(tallest)
  proof finish_agrees(finish, self, tallest)
  pace = @pace()
  Forecast {
    is_on_time: not tallest.exceeds(pace),
    garments_by_shipping: pace.seconds.units * tallest.garments / tallest.seconds.units,
    finish,
  }
}

fn Order.finish_date(self, tallest: CycleTime) -> Date? {
  require tallest.seconds > 0
  claim is_finish_of(result, self, tallest)

  proof time.epoch_day_round_trip(@start)

  // If the days that it needs overflow, they're far more than the calendar has.
  prove days_worked(self, last_day) <= 4_000_000

  work_a_day = @seconds_a_day().units * tallest.garments
  var days_left = try tallest.seconds.units.mul_div(@quantity, work_a_day, :up), date = @start
  spec days_needed = days_left
  loop {
    invariant epoch_day(@start) <= epoch_day(date) and days_left > 0
    invariant days_left == days_needed - days_worked(self, epoch_day(date) - 1)

    if @is_working_day(date) { days_left -= 1 }
    if days_left <= 0 { return date }
    date = try date.plus_days(1)
  }
}
