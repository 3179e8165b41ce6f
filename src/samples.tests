// Lines for the other tests to share.
import time { Date }
import ./line { Line, Operation, Seconds, Station }
import ./order { Order, Quantity }

pub fn operation(
  seconds: Seconds,
  station: Size,
  take after: List<Size> = [],
  take machine: Text? = none,
) -> Operation {
  Operation { id: "{seconds}", name: "Sew", seconds, machine, after, station }
}

// Stations with no machines, for handwork.
pub fn tables(count: Size) -> List<Station> {
  List.filled_by(count, at => Station { number: at + 1, machines: [] })
}

pub fn date(text: Str) -> Date { Date.read(text) else panic("that's a date") }

// Twelve working days of 28,800 seconds, from a Monday to a Saturday.
pub fn two_weeks(quantity: Quantity) -> Order {
  Order {
    quantity,
    start: date("2027-01-11"),
    ship: date("2027-01-23"),
    hours: 8,
    efficiency: 100,
    days_off: [:sun],
    holidays: Set(),
  }
}
