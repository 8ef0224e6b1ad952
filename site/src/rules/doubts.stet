// What looks wrong in a log that was accepted. The page asks about these, and changes nothing.
import ./curve { Curve, Reading }
import ./firing { Firing, LogLine, Scale }

// A wild reading is over this many degrees Celsius from both of those around it.
const widest_swing = 300

pub data WildReading { section: Int, reading: Reading }

// The whole rule, with its own numbers.
spec fn is_wild(curve: Curve, position: Int, scale: Scale, longest_gap: Int) -> Bool {
  readings = curve.readings
  far = if scale == :celsius { 3000 } else { 5400 }
  0 < position < readings.size - 1
    and (every i in position..=position + 1 {
      readings[i].minute - readings[i - 1].minute <= longest_gap
    })
    and (any sign in [-1, 1] {
      sign * (readings[position].tenths - readings[position - 1].tenths) > far
        and sign * (readings[position].tenths - readings[position + 1].tenths) > far
    })
}

pub fn wild_readings(firing: Firing, longest_gap: Int) -> List<WildReading> {
  // Every wild reading is listed, and nothing else is.
  claim every i, section in firing.sections {
    every position, reading in section.curve.readings {
      if is_wild(section.curve, position, firing.scale, longest_gap) {
        result.has(WildReading { section: i, reading })
      }
    }
  }

  claim every wild in result {
    firing.sections.get(wild.section) is some(section)
      and (any position, reading in section.curve.readings {
        reading == wild.reading and is_wild(section.curve, position, firing.scale, longest_gap)
      })
  }

  claim every i in 1..result.size { result[i - 1].reading.minute <= result[i].reading.minute }

  // The crew is never asked about a reading that it has set aside already.
  claim every wild in result { not wild.reading.is_set_aside }

  // A section that only ever climbed is never doubted, however fast it went.
  claim every wild in result {
    firing.sections.get(wild.section) is some(section)
      and (any i in 1..section.curve.readings.size {
        section.curve.readings[i].tenths < section.curve.readings[i - 1].tenths
      })
  }

  far = firing.scale.tenths_in(widest_swing)
  var found = List<WildReading>()
  for section in 0..firing.sections.size {
    readings = firing.sections[section].curve.readings
    for i in 1..readings.size - 1 {
      (before, reading, after) = (readings[i - 1], readings[i], readings[i + 1])
      if max(reading.minute - before.minute, after.minute - reading.minute) > longest_gap {
        continue
      }

      (low, high) = (min(before.tenths, after.tenths), max(before.tenths, after.tenths))
      if reading.tenths < low - far or reading.tenths > high + far {
        found.push(WildReading { section, reading })
      }
    }
  }

  found.sorted_by(wild => wild.reading.minute)
}

// Whether a line's time is earlier than that of the nearest line of readings above it.
spec fn runs_backward(lines: [LogLine], position: Int) -> Bool {
  0 <= position < lines.size
    and (any above in 0..position {
      lines[above].has_readings
        and (every between in above + 1..position { not lines[between].has_readings })
        and lines[position].minute < lines[above].minute
    })
}

spec fn backward_before(lines: [LogLine], end: Int) -> [LogLine] {
  range_list(0, end).flat_map(i => if runs_backward(lines, i) { [lines[i]] } else { [] })
}

pub fn backward_lines(lines: [LogLine]) -> List<LogLine> {
  spec is_newest_first = every i in 1..lines.size { lines[i].minute <= lines[i - 1].minute }
  claim if is_newest_first {
    result.is_empty()
  } else {
    result == backward_before(lines, lines.size)
  }

  // A crew that kept its log in order is never told otherwise.
  spec is_oldest_first = every i, line in lines {
    every above in 0..i { lines[above].minute <= line.minute }
  }

  claim if is_oldest_first { result.is_empty() }

  if not ever_runs_forward(lines) { return [] }
  var found = List<LogLine>(), last_read: Int? = none
  for i, line in lines {
    invariant found == backward_before(lines, i)
    invariant if last_read is some(above) { 0 <= above < i and lines[above].has_readings }
    invariant every since in (last_read else -1) + 1..i { not lines[since].has_readings }

    if last_read is some(above) and line.minute < lines[above].minute { found.push(line) }
    if line.has_readings { last_read = i }
  }

  found
}

fn ever_runs_forward(lines: [LogLine]) -> Bool {
  claim result == (any i in 1..lines.size { lines[i].minute > lines[i - 1].minute })

  for i in 1..lines.size {
    if lines[i].minute > lines[i - 1].minute { return true }
  }

  false
}
