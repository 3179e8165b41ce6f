// Lines for the other tests to share.
import ./line { Line, Operation, Seconds, Station }

pub fn operation(
  seconds: Seconds,
  station: Size,
  take after: List<Size> = [],
  take machine: Text? = none,
) -> Operation {
  Operation { id: "{seconds}", name: "Sew", seconds, machine, after, station }
}

// Stations with no machines, for handwork.
pub fn tables(count: Size) -> List<Station> {
  List.filled_by(count, at => Station { number: at + 1, machines: [] })
}
