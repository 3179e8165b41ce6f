// Cycle times: the seconds from one finished garment to the next.

pub type Seconds = Decimal(2)
pub type Quantity = Int where it >= 1

// This many garments take this many seconds. It's kept as a fraction, since a station whose three
// workers share 100 s is slower than one of 33.33 s.
pub data CycleTime { seconds: Seconds, garments: Quantity = 1 }

pub fn CycleTime.exceeds(self, other: CycleTime) -> Bool {
  claim result == (@seconds.units * other.garments > other.seconds.units * @garments)

  i128(@seconds.units) * other.garments > i128(other.seconds.units) * @garments
}

// The seconds for one garment, as they're shown.
pub fn CycleTime.rounded_down(self) -> Seconds {
  claim result.units * @garments <= @seconds.units < (result.units + 1) * @garments

  @seconds.div(@garments, :floor)
}
