// Where minutes and temperatures fall on the chart, in CSS pixels.
import ../rules/curve { Reading }
import ../rules/firing { Firing }
import ./brush { Surface }

// The margins hold the axes' labels.
pub const left = 58.0
pub const top = 10.0
const right_margin = 14.0
const bottom_margin = 26.0

// The pointer picks a reading from this many pixels away.
const reach = 14.0

// The room that a label takes on the axis of temperatures.
pub const label_height = 15.0

const tenths_steps = [10, 20, 50, 100, 200, 500, 1000, 2000, 5000, 10_000]

const minute_steps = [
  1, 5, 10, 15, 30, 60, 120, 180, 360, 720, 1440, 2880, 5760, 11_520, 23_040, 46_080, 92_160,
  184_320,
]

// `from` and `to` are minutes, and `low` and `high` are tenths of a degree.
pub data Plot {
  right: F64,
  bottom: F64,
  from: Int,
  to: Int,
  low: Int,
  high: Int,
  slides: List<Int>,
}

pub fn Plot.new(surface: Surface, firing: Firing, slides: [Int]) -> Plot {
  var low = 0, high = 0
  for section in firing.sections {
    section.for_each_reading(reading => {
      low = min(low, reading.tenths)
      high = max(high, reading.tenths)
    })
  }

  (from, to) = firing.span(slides)
  right = max(surface.width - right_margin, left + 1.0)
  bottom = max(surface.height - bottom_margin, top + 1.0)
  Plot { right, bottom, from, to, low, high: high + (high - low) / 25 + 1, slides }
}

pub fn Plot.x(self, minute: Int) -> F64 {
  left + (@right - left) * F64(minute - @from) / F64(@to - @from)
}

pub fn Plot.y(self, tenths: Int) -> F64 {
  @bottom - (@bottom - top) * F64(tenths - @low) / F64(@high - @low)
}

pub fn Plot.place(self, section: Int, reading: Reading) -> (F64, F64) {
  (@x(reading.minute - @slides[section]), @y(reading.tenths))
}

pub fn Plot.minute_at(self, x: F64) -> Int {
  @from + ((x - left) / (@right - left) * F64(@to - @from)).round().to_int_clamped(0, @to - @from)
}

// Whether a section has more readings than the chart has pixels across, as a data logger's may.
pub fn Plot.is_crowded(self, reading_count: Int) -> Bool { F64(reading_count) > @right - left }

pub data Pick { section: Int, reading: Reading }

// The nearest reading to a point, if any is within reach. Of several, it's the one drawn on top.
pub fn Plot.pick(self, firing: Firing, x: F64, y: F64) -> Pick? {
  var nearest: Pick? = none, least_distance = reach
  for i, section in firing.sections {
    section.for_each_reading(reading => {
      (reading_x, reading_y) = @place(i, reading)

      // Most readings are far to one side, which is quicker to tell than their distance is.
      if (reading_x - x).abs() > reach { return }
      distance = (reading_x - x).hypot(reading_y - y)
      if distance < least_distance or (distance == least_distance and covers(reading, nearest)) {
        nearest = Pick { section: i, reading }
        least_distance = distance
      }
    })
  }

  nearest
}

// A reading is drawn over one that came before it, except that no dot is drawn over a cross.
fn covers(reading: Reading, earlier: Pick?) -> Bool {
  reading.is_set_aside or earlier?.reading.is_set_aside != true
}

pub fn Plot.time_ticks(self, label_width: F64) -> List<Int> {
  ticks(@from, @to, minute_steps, (@right - left) / label_width)
}

pub fn Plot.temperature_ticks(self) -> List<Int> {
  ticks(@low, @high, tenths_steps, (@bottom - top) / 24.0)
}

// Where to label these rising temperatures. Each is at its own height, or as near as it has room.
pub fn Plot.label_ys(self, rising_tenths: [Int]) -> List<F64> {
  var ys = List<F64>(), lowest = @bottom
  for i, tenths in rising_tenths {
    highest = top + label_height * F64(rising_tenths.size - 1 - i)
    ys.push(max(min(@y(tenths), lowest), highest))
    lowest = ys[i] - label_height
  }

  ys
}

// The multiples of the finest step that doesn't crowd the axis.
fn ticks(from: Int, to: Int, steps: [Int], room: F64) -> List<Int> {
  step = steps.first_where(size => F64(to - from) / F64(size) <= room) else steps[steps.size - 1]
  first = from.ceil_div(step)
  List.filled_by(to.floor_div(step) - first + 1, i => (first + i) * step)
}

expect ticks(-70, 130, minute_steps, 4.0) == [-60, 0, 60, 120]
