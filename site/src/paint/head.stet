// The dragon's head, whose open mouth is the stoke hole. The origin is the ground under its neck.
import browser

import ./body { crest, gilt, paint_part }
import ./brush
import ./colors { glow, progress }
import ./flames

const skull = """
  M14 -20C32 -50 26 -104 -6 -122C-22 -132 -44 -134 -58 -127C-66 -138 -84 -134 -90 -117
  C-102 -106 -122 -102 -138 -106C-144 -123 -166 -125 -172 -109C-183 -103 -181 -86 -170 -80
  C-150 -72 -126 -82 -104 -76C-80 -72 -56 -68 -44 -48C-52 -30 -80 -22 -106 -22
  C-126 -22 -142 -22 -156 -28C-166 -22 -160 -7 -146 -3C-110 4 -30 8 14 -20Z
  """

const mouth = "M-162 -82L-38 -80V-18L-150 -20C-136 -40 -140 -64 -162 -82Z"

const teeth = """
  M-167 -80Q-166 -64 -159 -56Q-159 -68 -153 -78ZM-146 -78l6 11l5 -12ZM-130 -79l6 11l5 -11Z
  M-113 -79l5 12l6 -10ZM-96 -76l4 12l7 -10ZM-79 -72l3 11l7 -7Z
  M-152 -26Q-153 -38 -147 -45Q-146 -33 -139 -22ZM-128 -21l4 -10l6 10ZM-108 -21l4 -10l6 10Z
  M-88 -22l3 -10l7 8Z
  """

const horn = """
  M-46 -124C-36 -150 -18 -160 -2 -166C0 -178 -4 -188 -10 -197C4 -190 9 -181 10 -171
  C28 -178 42 -188 52 -205C50 -180 32 -166 12 -156C-6 -147 -16 -138 -24 -120Z
  """

const creases = """
  M-170 -88C-148 -80 -126 -90 -102 -84C-74 -80 -46 -74 -34 -48C-42 -24 -74 -14 -110 -14
  M-12 -88C8 -78 8 -48 -8 -44C-22 -42 -24 -60 -12 -62M-130 -101q4 4 2 9M-119 -101q4 4 2 9
  M-108 -104q5 4 3 10
  """

const brow = "M-92 -112C-84 -130 -62 -124 -36 -138C-40 -122 -58 -116 -70 -117Q-82 -118 -92 -112Z"
const eye = "M-86 -105Q-74 -119 -54 -112Q-62 -96 -86 -105Z"
const ear = "M-26 -104C-18 -122 4 -124 22 -132C16 -112 -2 -98 -26 -104Z"
const nostril = "M-166 -104Q-160 -116 -149 -108Q-154 -100 -166 -104Z"
const lock = "M0 -15C26 -24 44 4 74 -16C62 14 28 10 0 15Z"

pub fn paint_mane(pen: CanvasRenderingContext2D) {
  for i in 0..7 {
    brush.at(pen, -34.0 + F64(min(i, 3)) * 4.0, -116.0 + F64(i) * 14.0, () => {
      pen.rotate(-0.62 + F64(i) * 0.17)
      paint_part(pen, Path2D(lock), if i % 2 == 0 { crest } else { "#b04c24" })
    })
  }
}

// The mouth has the heat of the lowest section.
pub fn paint(pen: CanvasRenderingContext2D, celsius: F64?, seconds: F64) {
  pen.fill_style = celsius.map(heat => glow(heat * 0.74).css()) else "#68686a"
  pen.fill(Path2D(mouth))
  if celsius is some(heat) {
    brush.at(pen, -98.0, -20.0, () => flames.paint_hearth(pen, heat, seconds))
  }

  paint_part(pen, Path2D(teeth), "#efe2c2")
  brush.at(pen, -20.0, 2.0, () => paint_part(pen, Path2D(horn), "#6f5228"))
  paint_face(pen)
  paint_eye(pen, celsius)
  paint_whiskers(pen, seconds)
}

fn paint_face(pen: CanvasRenderingContext2D) {
  face = Path2D(skull)
  paint_part(pen, face, body.hide)
  pen.fill_style = brush.shades(pen, -135.0, 0.0, ["#3f7d6b", "#27594f", "#1a3d39"])
  pen.fill(face)
  pen.line_cap = :round
  pen.line_width = 1.8
  pen.stroke_style = "#8a7440"
  pen.stroke(Path2D(creases))
  paint_part(pen, Path2D(horn), gilt)
  paint_part(pen, Path2D(ear), "#316a5d")
  paint_part(pen, Path2D(brow), crest)
  paint_part(pen, Path2D(nostril), "#1a0d0a")
}

// The dragon sleeps while it's cold, and its eye opens as the fire takes.
fn paint_eye(pen: CanvasRenderingContext2D, celsius: F64?) {
  brush.at(pen, 0.0, -106.0, () => {
    pen.scale(1, 0.05 + 0.95 * progress(celsius else 0.0, 60.0, 600.0))
    pen.translate(0, 106)
    paint_part(pen, Path2D(eye), "#ffcf5a")
    pen.fill_style = body.outline
    pen.fill(Path2D("M-70 -115Q-75 -108 -70 -101Q-66 -108 -70 -115Z"))
  })
}

fn paint_whiskers(pen: CanvasRenderingContext2D, seconds: F64) {
  pen.line_width = 1.8
  pen.stroke_style = "#d9ab58"
  sway = 5.0 * (seconds * 0.9).sin()
  pen.begin_path()
  pen.move_to(-174, -98)
  pen.bezier_curve_to(-214, -96, -184.0 + sway, -156, -226, -158.0 - sway)
  pen.move_to(-146, -96)
  pen.bezier_curve_to(-104, -112, -158.0 - sway, -162, -108.0 + sway, -178)
  pen.stroke()
}
