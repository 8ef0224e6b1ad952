// All that a notebook says about one firing.
import ./clock
import ./curve { Curve, Reading }

pub table Scale | symbol: Str {
  celsius       | "°C"
  fahrenheit    | "°F"
}

pub fn Scale.to_celsius(self, tenths: Int) -> F64 {
  degrees = F64(tenths) / 10.0
  if self == :celsius { degrees } else { (degrees - 32.0) / 1.8 }
}

pub fn Scale.quote(self, reading: Reading) -> Text { "{reading.written}{@symbol}" }

pub data Section { name: Text, curve: Curve }
pub data Note { minute: Int, text: Text }

// The sections run uphill from the firebox. `start` and `end` are the first and last logged times.
pub data Firing {
  title: Text,
  scale: Scale,
  style: clock.Style,
  sections: List<Section>,
  notes: List<Note>,
  start: Int,
  end: Int,
} where sections.size >= 2 and start < end

pub fn Firing.length(self) -> Int { @end - @start }

// The first minute after this one at which any section was read.
pub fn Firing.next_reading(self, minute: Int) -> Int? {
  @sections.filter_map(section => section.curve.first_after(minute)?.minute).min()
}

pub fn Firing.previous_reading(self, minute: Int) -> Int? {
  @sections.filter_map(section => section.curve.last_before(minute)?.minute).max()
}
