// One section's readings, and what they say about any minute of the firing.

// This is wide enough to count minutes from 1970 to any date that has a four-digit year.
pub type Minute = Int where -5_000_000_000 <= it <= 5_000_000_000

pub const most_degrees = 3500

// Tenths of a degree, from a winter morning to beyond any pottery kiln, in either scale.
pub type Tenths = Int where -1000 <= it <= 10 * most_degrees

// The page draws and calculates with `tenths`, but it only ever prints a reading as `written`.
// One that the crew put a question mark after is set aside, and any other is counted.
pub data Reading { minute: Minute, tenths: Tenths, written: Text, is_set_aside: Bool = false }

// What's known about one minute. Across a short gap, the heat is taken to move in a straight line.
pub type Heat = logged(Reading) | between(Tenths) | ash

pub fn Heat.tenths(self) -> Tenths? {
  claim (result is none) == (self is :ash)

  // The claims on delays and stalls see each minute's temperature only through this.
  claim if self is :logged(reading) { result == reading.tenths }
  claim if self is :between(tenths) { result == tenths }

  match self {
    :logged(reading) => reading.tenths
    :between(tenths) => tenths
    :ash => none
  }
}

pub type Curve { pub readonly readings: List<Reading> }
  claim every later in 0..@readings.size {
    every earlier in 0..later { @readings[earlier].minute < @readings[later].minute }
  }

pub fn Curve.new() -> Curve { Curve { readings: [] } }

// Returns false if that minute has a reading already.
pub fn Curve.add(edit self, reading: Reading) -> Bool {
  claim result == (every other in old @readings { other.minute != reading.minute })
  claim if result { is_permutation(@readings, old @readings + [reading]) }
  claim if not result { identical(self, old self) }

  at = @count_before(reading.minute)
  if at < @readings.size and @readings[at].minute == reading.minute { return false }
  @readings.insert(at, reading)
  true
}

fn Curve.count_before(self, minute: Int) -> Int {
  claim 0 <= result <= @readings.size
  claim every i in 0..@readings.size { (i < result) == (@readings[i].minute < minute) }

  @readings.partition_point(reading => reading.minute < minute)
}

pub fn Curve.reading_at(self, minute: Int) -> Reading? {
  claim every reading in @readings { (result == reading) == (reading.minute == minute) }
  claim if result is some(reading) { @readings.has(reading) }

  reading = try @readings.get(@count_before(minute))
  if reading.minute == minute { reading } else { none }
}

pub fn Curve.last_before(self, minute: Int) -> Reading? { @readings.get(@count_before(minute) - 1) }
pub fn Curve.first_after(self, minute: Int) -> Reading? { @readings.get(@count_before(minute + 1)) }

// A minute is readable if it has a reading, or lies in a gap that's no longer than `longest_gap`.
pub spec fn Curve.is_readable(self, minute: Int, longest_gap: Int) -> Bool {
  (any reading in @readings { reading.minute == minute })
    or (any i in 1..@readings.size {
      @readings[i - 1].minute < minute < @readings[i].minute
        and @readings[i].minute - @readings[i - 1].minute <= longest_gap
    })
}

pub fn Curve.heat_at(self, minute: Int, longest_gap: Int) -> Heat {
  // Every reading comes back unchanged at its own minute, and nothing else passes for a reading.
  claim every reading in @readings {
    if reading.minute == minute { result == :logged(reading) }
  }

  claim if result is :logged(reading) { @readings.has(reading) and reading.minute == minute }
  claim (result is :ash) == not @is_readable(minute, longest_gap)

  // An estimate is never hotter or colder than both of the readings around it.
  claim if result is :between(tenths) {
    every i in 1..@readings.size {
      if @readings[i - 1].minute < minute < @readings[i].minute {
        @readings[i - 1].tenths <= tenths <= @readings[i].tenths
          or @readings[i].tenths <= tenths <= @readings[i - 1].tenths
      }
    }
  }

  // It's on the straight line between them, less any fraction of a tenth.
  claim if result is :between(tenths) {
    every i in 1..@readings.size {
      (from, to) = (@readings[i - 1], @readings[i])
      if from.minute < minute < to.minute {
        tenths - from.tenths
          == (to.tenths - from.tenths) * (minute - from.minute) / (to.minute - from.minute)
      }
    }
  }

  at = @count_before(minute)
  next = @readings.get(at) else return :ash
  if next.minute == minute { return :logged(next) }
  previous = @readings.get(at - 1) else return :ash
  if next.minute - previous.minute > longest_gap { return :ash }
  :between(interpolate(previous, next, minute))
}

fn interpolate(from: Reading, to: Reading, minute: Int) -> Tenths {
  require from.minute < minute < to.minute
  claim min(from.tenths, to.tenths) <= result <= max(from.tenths, to.tenths)

  from.tenths + (to.tenths - from.tenths) * (minute - from.minute) / (to.minute - from.minute)
}

// The hottest reading, where heating ends. Of several, it's the last.
pub fn Curve.peak(self) -> Reading? {
  claim (result is none) == @readings.is_empty()
  claim if result is some(peak) {
    @readings.has(peak) and (every other in @readings { other.tenths <= peak.tenths })
  }

  claim if result is some(peak) {
    every other in @readings { other.minute <= peak.minute or other.tenths < peak.tenths }
  }

  @readings.max_by(reading => (reading.tenths, reading.minute))
}
