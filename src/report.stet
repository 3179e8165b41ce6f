// What was found, in the sentences that the chart and the terminal share.
import ./balance
import ./line { Line, Seconds }
import ./order { Forecast, Order }

pub type Report {
  pub readonly order: Order,
  pub readonly present: Line,
  pub readonly proposed: Line,
}
  claim line.is_rearrangement(@present, @proposed)
  claim every load in @proposed.loads {
    any present_load in @present.loads { load <= present_load }
  }

pub fn Report.new(take order: Order, take present: Line) -> Report {
  require present.operations.size > 0

  proposed = balance.balance(present)
  Report { order, present, proposed }
}

pub fn show_seconds(seconds: Seconds) -> Text { "{seconds.text().without_trailing_zeros()} s" }

fn garments(count: Int) -> Text {
  "{count.with_commas()} {if count == 1 { "garment" } else { "garments" }}"
}

pub fn Report.describe_order(self) -> Text {
  days = @order.working_days().with_noun("working day", "working days")
  hours = @order.hours.text().without_trailing_zeros()
  "{garments(@order.quantity)} from {@order.start} to ship on {@order.ship}: "
    + "{days} of {hours} h at {@order.efficiency}% efficiency allow {show_seconds(@order.pace())} each."
}

pub fn Report.forecast(self, arrangement: Line) -> Forecast {
  @order.forecast(arrangement.tallest())
}

pub fn Report.verdict(self, arrangement: Line) -> Str {
  if @forecast(arrangement).is_on_time { "On time" } else { "Late" }
}

pub fn Report.describe_line(self, arrangement: Line) -> Text {
  tallest = arrangement.tallest()
  slowest = arrangement.loads.find(tallest) else panic("some station is the tallest")
  forecast = @forecast(arrangement)
  finish = if forecast.finish is some(date) { "on {date}" } else { "after the year 9999" }
  short = @order.quantity - forecast.garments_by_shipping
  shortfall = if forecast.is_on_time { "" } else { ", {garments(short)} short at shipping" }
  "Station {arrangement.stations[slowest].number} is slowest at {show_seconds(tallest)}. "
    + "The order is finished {finish}{shortfall}."
}

// A sentence for each move, and then what stands in the way if the order is still late.
pub fn Report.advice(self) -> List<Text> {
  moved = balance.moved_operations(@present, @proposed)
  var sentences =
    moved.sorted_by(at => @present.operations[at].station).map(at => @describe_move(at))
  if moved.is_empty() {
    sentences.push("No moves or swaps were found that lower the tallest stack.")
  }

  if @obstacle() is some(obstacle) { sentences.push(obstacle) }
  sentences
}

fn Report.describe_move(self, at: Size) -> Text {
  operation = @present.operations[at]
  from = @present.stations[operation.station].number
  to = @proposed.stations[@proposed.operations[at].station].number
  "Move {operation.name} (#{operation.id}, {show_seconds(operation.seconds)}) from station {from} to station {to}."
}

// A reason why no arrangement at all could keep the pace, if there's a simple one.
fn Report.obstacle(self) -> Text? {
  pace = @order.pace()
  longest = try @present.operations.max_by(operation => operation.seconds)
  if longest.seconds > pace {
    return "No arrangement can keep the pace: {longest.name} alone takes {show_seconds(longest.seconds)}."
  }

  needed = @present.total().units.ceil_div(pace.units)
  if needed <= @present.stations.size { return none }
  "No arrangement can keep the pace: {show_seconds(@present.total())} of work needs at least {needed} stations."
}

pub fn Report.summary(self) -> List<Text> {
  var lines: List<Text> = [
    @describe_order(),
    "Present line: {@verdict(@present)}. {@describe_line(@present)}",
    "Proposed line: {@verdict(@proposed)}. {@describe_line(@proposed)}",
  ]
  lines + @advice()
}
