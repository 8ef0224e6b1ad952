// The words on the hill: each section's name, and its delay or lag behind the one below.
import browser

import ../rules/study { Study }
import ../rules/timing { Timing }
import ../rules/wording
import ./brush
import ./colors
import ./slope { Slope }

// A chamber that's narrower than this many pixels gets just a dot of its color.
const least_room = 76.0

// `behind` has the delay, or the lag while the lever lines up by a milestone.
pub data Sign { name: Text, behind: Text }

pub fn of(studied: Study, lined_up: Timing?) -> List<Sign> {
  List.filled_by(studied.firing.sections.size, i => Sign {
    name: studied.firing.sections[i].name,
    behind: match lined_up {
      none => studied.delays.get(i - 1).map(wording.delay_label) else ""
      some(timed) => timed.lags.get(i - 1).map(wording.lag_label) else ""
    },
  })
}

pub fn paint(pen: CanvasRenderingContext2D, hill: Slope, signs: [Sign]) {
  room = hill.chamber_width() * hill.pixels_a_unit
  for i, sign in signs {
    x = hill.chamber_center(i)
    brush.at(pen, x, hill.ground(x), () => {
      pen.rotate(-hill.gradient().atan())
      pen.scale(1.0 / hill.pixels_a_unit, 1.0 / hill.pixels_a_unit)
      pen.fill_style = colors.of_section(i)
      if room < least_room { brush.dot(pen, 0.0, 10.0, 3.0) } else { write(pen, sign, room * 0.8) }
    })
  }
}

fn write(pen: CanvasRenderingContext2D, sign: Sign, width: F64) {
  pen.text_align = :center
  pen.shadow_color = "black"
  pen.shadow_blur = 5
  pen.font = "600 12px system-ui, sans-serif"
  pen.fill_text(sign.name, 0, 37, width)
  pen.fill_style = "#f1e2cc"
  pen.font = "13px system-ui, sans-serif"
  pen.fill_text(sign.behind, 0, 52, width)
}
