// What looks wrong in a log that was accepted. The page asks about these, and changes nothing.
import ./curve { Curve, Reading }
import ./firing { Firing, Scale }

// A wild reading is over this many degrees Celsius from both of those around it.
const widest_swing = 300

pub data WildReading { section: Int, reading: Reading }

// The whole rule, with its own numbers.
spec fn is_wild(curve: Curve, position: Int, scale: Scale, longest_gap: Int) -> Bool {
  readings = curve.readings
  far = if scale == :celsius { 3000 } else { 5400 }
  0 < position < readings.size - 1
    and (every i in position..=position + 1 {
      readings[i].minute - readings[i - 1].minute <= longest_gap
    })
    and (any sign in [-1, 1] {
      sign * (readings[position].tenths - readings[position - 1].tenths) > far
        and sign * (readings[position].tenths - readings[position + 1].tenths) > far
    })
}

pub fn wild_readings(firing: Firing, longest_gap: Int) -> List<WildReading> {
  // Every wild reading is listed, and nothing else is.
  claim every i, section in firing.sections {
    every position, reading in section.curve.readings {
      if is_wild(section.curve, position, firing.scale, longest_gap) {
        result.has(WildReading { section: i, reading })
      }
    }
  }

  claim every wild in result {
    firing.sections.get(wild.section) is some(section)
      and (any position, reading in section.curve.readings {
        reading == wild.reading and is_wild(section.curve, position, firing.scale, longest_gap)
      })
  }

  claim every i in 1..result.size { result[i - 1].reading.minute <= result[i].reading.minute }

  far = firing.scale.tenths_in(widest_swing)
  var found = List<WildReading>()
  for section in 0..firing.sections.size {
    readings = firing.sections[section].curve.readings
    for i in 1..readings.size - 1 {
      (before, reading, after) = (readings[i - 1], readings[i], readings[i + 1])
      if max(reading.minute - before.minute, after.minute - reading.minute) > longest_gap {
        continue
      }

      (low, high) = (min(before.tenths, after.tenths), max(before.tenths, after.tenths))
      if reading.tenths < low - far or reading.tenths > high + far {
        found.push(WildReading { section, reading })
      }
    }
  }

  found.sorted_by(wild => wild.reading.minute)
}
