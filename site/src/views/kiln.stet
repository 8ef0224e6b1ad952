// The canvas with the dragon on it.
import browser

import ../lever
import ../logbook
import ../paint/brush { Surface }
import ../paint/dragon
import ../paint/signs { Sign }
import ../paint/slope { Slope }
import ../replay

live heats: List<F64?> = List.filled_by(logbook.shown.sections.size, i => {
  logbook.shown.scale.to_celsius(try logbook.studied.heat_at(i, replay.minute_of(i)).tenths())
})

live hill_signs = signs.of(logbook.studied, lever.lined_up)

pub view Kiln() {
  <canvas
    id="dragon"
    role="img"
    aria-label="The kiln as a dragon on a hill, cut open to show each section's glow"
    on.mount={await animate(element)}
  ></canvas>
}

// The still layer is kept on a canvas of its own, and a frame that would be the same is skipped.
fn animate(canvas: HTMLCanvasElement) {
  still = document.create_element("canvas")
  (some(pen), some(still_pen)) = (canvas.get_context("2d"), still.get_context("2d")) else return
  var laid_out_for: (Surface, Int)? = none, painted: (List<F64?>, List<Sign>, F64)? = none
  loop {
    now = await Window.next_frame()
    surface = brush.measure(canvas)
    hill = Slope(surface, @heats.size)
    if laid_out_for != (surface, @heats.size) {
      fit(pen, surface, hill)
      fit(still_pen, surface, hill)
      dragon.paint_still(still_pen, hill)
      laid_out_for = (surface, @heats.size)
      painted = none
    }

    is_calm = Window.matches_media("(prefers-reduced-motion: reduce)")
    seconds = if is_calm { 0.0 } else { now / 1000.0 }
    if painted == (@heats, @hill_signs, seconds) { continue }
    pen.draw_image(still, 0, 0, hill.width, hill.height)
    dragon.paint_fire(pen, hill, @heats, seconds)
    signs.paint(pen, hill, @hill_signs)
    painted = (@heats, @hill_signs, seconds)
  }
}

fn fit(pen: CanvasRenderingContext2D, surface: Surface, hill: Slope) {
  brush.resize(pen.canvas, surface)
  pen.scale(hill.pixels_a_unit * surface.density, hill.pixels_a_unit * surface.density)
}
