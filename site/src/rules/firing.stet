// All that a notebook says about one firing.
import ./clock
import ./curve { Curve, Reading }

pub table Scale | symbol: Str {
  celsius       | "°C"
  fahrenheit    | "°F"
}

pub fn Scale.to_celsius(self, tenths: Int) -> F64 {
  degrees = F64(tenths) / 10.0
  if self == :celsius { degrees } else { (degrees - 32.0) / 1.8 }
}

// How many of this scale's tenths make a difference of so many degrees Celsius.
pub fn Scale.tenths_in(self, celsius_degrees: Int) -> Int {
  celsius_degrees * if self == :celsius { 10 } else { 18 }
}

pub fn Scale.quote(self, reading: Reading) -> Text {
  spec plain = reading.written + (if self == :celsius { "°C" } else { "°F" })
  claim result == if reading.is_set_aside { plain + "?" } else { plain }

  "{reading.written}{@symbol}{if reading.is_set_aside { "?" } else { "" }}"
}

pub fn Scale.label(self, degrees: Int) -> Text { "{degrees}{@symbol}" }

// Every figure is worked out from `curve`, which has the counted readings. The rest are only shown.
pub type Section {
  pub readonly name: Text,
  pub readonly curve: Curve,
  pub readonly set_aside: Curve,
}
  claim every reading in @curve.readings { not reading.is_set_aside }
  claim every reading in @set_aside.readings { reading.is_set_aside }
  claim every counted in @curve.readings {
    every other in @set_aside.readings { counted.minute != other.minute }
  }

pub fn Section.new(name: Str) -> Section { Section { name, curve: Curve(), set_aside: Curve() } }

// All of its readings, counted or not.
pub spec fn Section.logged(self) -> [Reading] { @curve.readings + @set_aside.readings }

// Returns false if that minute has a reading already, of either kind.
pub fn Section.add(edit self, reading: Reading) -> Bool {
  claim @name == old @name
  claim result == (every other in (old self).logged() { other.minute != reading.minute })
  claim if result { is_permutation(@logged(), (old self).logged() + [reading]) }
  claim if reading.is_set_aside { identical(@curve, old @curve) }

  if reading.is_set_aside {
    @curve.reading_at(reading.minute) is none and @set_aside.add(reading)
  } else {
    @set_aside.reading_at(reading.minute) is none and @curve.add(reading)
  }
}

pub fn Section.reading_count(self) -> Int {
  claim result == @logged().size

  @curve.readings.size + @set_aside.readings.size
}

// Goes through all of its readings in order of time, without copying them into one list.
pub fn Section.for_each_reading(self, visit: fn(Reading)) {
  others = @set_aside.readings
  var next = 0
  for counted in @curve.readings {
    while next < others.size and others[next].minute < counted.minute {
      visit(others[next])
      next += 1
    }

    visit(counted)
  }

  for other in others[next..] { visit(other) }
}

// The minutes of its first and last readings, of either kind.
fn Section.span(self) -> (Int, Int)? {
  (counted, others) = (@curve.readings[..], @set_aside.readings[..])
  first = try earlier_of(counted.first()?.minute, others.first()?.minute)
  (first, try later_of(counted.last()?.minute, others.last()?.minute))
}

// The minutes of its nearest readings to this one, of either kind.
fn Section.next_minute(self, minute: Int) -> Int? {
  earlier_of(@curve.first_after(minute)?.minute, @set_aside.first_after(minute)?.minute)
}

fn Section.previous_minute(self, minute: Int) -> Int? {
  later_of(@curve.last_before(minute)?.minute, @set_aside.last_before(minute)?.minute)
}

fn earlier_of(a: Int?, b: Int?) -> Int? { min(a else return b, b else return a) }
fn later_of(a: Int?, b: Int?) -> Int? { max(a else return b, b else return a) }

pub data Note { minute: Int, text: Text }

// A line of the notebook that has a time, which is `written` there. It may hold only a note.
pub data LogLine { number: Size, written: Text, minute: Int, has_readings: Bool }

// The sections run uphill from the firebox. `start` and `end` are the first and last logged times.
pub data Firing {
  title: Text,
  scale: Scale,
  style: clock.Style,
  sections: List<Section>,
  notes: List<Note>,
  lines: List<LogLine>,
  start: Int,
  end: Int,
} where sections.size >= 2 and start < end

pub fn Firing.length(self) -> Int { @end - @start }

pub fn Firing.latest_note(self, minute: Int) -> Note? {
  @notes.last_where(note => note.minute <= minute)
}

// In these, each section is moved earlier by its own number of minutes in `slides`.

// The first and last minutes to show, which reach every reading wherever it has been slid.
pub fn Firing.span(self, slides: [Int]) -> (Int, Int) {
  require slides.size == @sections.size
  claim result.0 <= @start and @end <= result.1
  claim every i, section in @sections {
    every reading in section.logged() { result.0 <= reading.minute - slides[i] <= result.1 }
  }

  var from = @start, to = @end
  for i, section in @sections {
    (first, last) = section.span() else continue
    from = min(from, first - slides[i])
    to = max(to, last - slides[i])
  }

  (from, to)
}

pub spec fn Firing.shows_reading(self, slides: [Int], minute: Int) -> Bool {
  require slides.size == @sections.size

  any i, section in @sections {
    any reading in section.logged() { reading.minute - slides[i] == minute }
  }
}

// The first minute after this one at which any section shows a reading.
pub fn Firing.next_reading(self, slides: [Int], minute: Int) -> Int? {
  require slides.size == @sections.size
  claim if result is some(found) { found > minute and @shows_reading(slides, found) }

  // No reading is stepped over.
  claim every i, section in @sections {
    every reading in section.logged() {
      shown = reading.minute - slides[i]
      if shown > minute { result is some(found) and shown >= found }
    }
  }

  var minutes = List<Int>()
  for i, section in @sections {
    invariant every done in 0..i {
      every other in @sections[done].logged() {
        shown = other.minute - slides[done]
        if shown > minute {
          any nearest in minutes { nearest <= shown }
        }
      }
    }

    next = section.next_minute(minute + slides[i]) else continue
    minutes.push(next - slides[i])
  }

  minutes.min()
}

pub fn Firing.previous_reading(self, slides: [Int], minute: Int) -> Int? {
  require slides.size == @sections.size
  claim if result is some(found) { found < minute and @shows_reading(slides, found) }

  // No reading is stepped over.
  claim every i, section in @sections {
    every reading in section.logged() {
      shown = reading.minute - slides[i]
      if shown < minute { result is some(found) and shown <= found }
    }
  }

  var minutes = List<Int>()
  for i, section in @sections {
    invariant every done in 0..i {
      every other in @sections[done].logged() {
        shown = other.minute - slides[done]
        if shown < minute {
          any nearest in minutes { nearest >= shown }
        }
      }
    }

    previous = section.previous_minute(minute + slides[i]) else continue
    minutes.push(previous - slides[i])
  }

  minutes.max()
}
