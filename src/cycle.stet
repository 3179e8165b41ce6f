// Cycle times: the seconds from one finished garment to the next.

pub type Seconds = Decimal(2)
pub type Quantity = Int where it >= 1

// This many garments take this many seconds. It's kept as a fraction, since a station whose three
// workers share 100 s is slower than one of 33.33 s.
pub data CycleTime { seconds: Seconds, garments: Quantity = 1 }

pub fn CycleTime.exceeds(self, other: CycleTime) -> Bool {
  claim result == (@seconds.units * other.garments > other.seconds.units * @garments)

  i128(@seconds.units) * other.garments > i128(other.seconds.units) * @garments
}

pub proof fn is_transitive(low: CycleTime, middle: CycleTime, high: CycleTime) {
  claim if not low.exceeds(middle) and not middle.exceeds(high) { not low.exceeds(high) }
}

// A time as a whole number, for proving that a loop ends. Two times of at most `most` garments each
// are equal or at least one tick apart.
pub spec fn ticks(time: CycleTime, most: Int) -> Int {
  time.seconds.units * (most * most) / time.garments
}

pub proof fn ticks_keep_order(fast: CycleTime, slow: CycleTime, most: Int) {
  require fast.seconds >= 0, fast.garments <= most, slow.garments <= most, slow.exceeds(fast)
  claim 0 <= ticks(fast, most) < ticks(slow, most)

  quotients_differ(
    fast.seconds.units,
    fast.garments,
    slow.seconds.units,
    slow.garments,
    most * most,
  )
}

// If a / b is below c / d, they're at least 1 / (b * d) apart.
proof fn quotients_differ(a: Int, b: Int, c: Int, d: Int, scale: Int) {
  require a >= 0, b >= 1, d >= 1, a * d < c * b, b * d <= scale
  claim 0 <= a * scale / b < c * scale / d

  low = a * scale / b
  prove low * b * d <= a * scale * d

  // So once they're scaled, the next whole number after the lower one is within the higher.
  prove (low + 1) * d <= c * scale
}

// A station's time once it's given more work.
pub fn CycleTime.plus(self, work: Seconds) -> CycleTime {
  CycleTime { ..self, seconds: @seconds + work }
}

// A station finishes a garment for each of its workers in its seconds, so its time holds their
// number.
pub fn CycleTime.workers(self) -> Quantity { @garments }

// A station's time once one more worker shares its work.
pub fn CycleTime.plus_worker(self) -> CycleTime { CycleTime { ..self, garments: @garments + 1 } }

// The seconds for one garment, as they're shown.
pub fn CycleTime.rounded_down(self) -> Seconds {
  claim result.units * @garments <= @seconds.units < (result.units + 1) * @garments

  @seconds.div(@garments, :floor)
}

// The same, as they're drawn.
pub fn CycleTime.float_seconds(self) -> F64 { F64(@seconds.units) / F64(@garments) / 100.0 }

// A time that every station should keep to, or be below if the limit is strict.
pub data Limit { time: CycleTime, is_strict: Bool = false }

pub fn Limit.allows(self, time: CycleTime) -> Bool {
  if @is_strict { @time.exceeds(time) } else { not time.exceeds(@time) }
}

// The seconds of work that a station with this time has to lose, to be within the limit.
pub fn Limit.excess(self, time: CycleTime) -> Seconds {
  if @allows(time) { return 0 }
  room = i128(@time.seconds.units) * time.garments - if @is_strict { 1 } else { 0 }
  time.seconds - Seconds.units(Int(room / @time.garments))
}
