// An order, the pace that its shipping date asks for, and when a line would finish it.
import time { Date }
import ./line { Seconds }

pub type Quantity = Int where it >= 1
pub type Hundredths = Decimal(2)
pub type Hours = Hundredths where 0 < it <= 24, "has to be above 0 and at most 24"
pub type Percent = Int where 1 <= it <= 100
pub type Weekday = mon | tue | wed | thu | fri | sat | sun

pub data Order {
  quantity: Quantity,
  start: Date,
  ship: Date,
  hours: Hours,         // The length of a working day.
  efficiency: Percent,  // The share of that day that's spent sewing.
  days_off: List<Weekday>,
  holidays: Set<Date>,
}

fn Order.is_working_day(self, date: Date) -> Bool {
  not @days_off.has(Weekday.all[date.weekday() - 1]) and not @holidays.has(date)
}

// The first day and the shipping date both count.
pub fn Order.working_days(self) -> Size {
  @start.through(@ship).count(date => @is_working_day(date))
}

fn Order.seconds_a_day(self) -> Seconds {
  claim result.units * 100 == @hours.units * 3600 * @efficiency

  Seconds.units(@hours.units * 36 * @efficiency)
}

// The seconds available for each garment. It's rounded down to the hundredths that timings are
// given in, so comparing a stack with it is exact.
pub fn Order.pace(self) -> Seconds {
  spec available = @working_days() * @seconds_a_day().units
  claim result.units * @quantity <= available < (result.units + 1) * @quantity

  (@seconds_a_day() * @working_days()).div(@quantity, :down)
}

pub data Forecast {
  is_on_time: Bool,
  garments_by_shipping: Int,  // It can be more than the order.
  finish: Date?,              // It's none if the calendar ends first, in the year 9999.
}

// What a line would do whose slowest station takes `tallest` for each garment.
pub fn Order.forecast(self, tallest: Seconds) -> Forecast {
  require tallest > 0

  // The order is on time exactly when that station's work fits in the sewing hours.
  claim result.is_on_time
    == (tallest.units * @quantity * 100 <= @working_days() * @hours.units * 3600 * @efficiency)
  claim result.is_on_time == (result.garments_by_shipping >= @quantity)

  Forecast {
    is_on_time: tallest <= @pace(),
    garments_by_shipping: (@seconds_a_day() * @working_days()).units / tallest.units,
    finish: @finish_date(tallest),
  }
}

fn Order.finish_date(self, tallest: Seconds) -> Date? {
  var days_left = try tallest.units.mul_div(@quantity, @seconds_a_day().units, :up), date = @start
  loop {
    if @is_working_day(date) { days_left -= 1 }
    if days_left <= 0 { return date }
    date = try date.plus_days(1)
  }
}
