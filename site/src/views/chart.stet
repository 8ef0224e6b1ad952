// The chart's canvas, with the playhead and the reading under the pointer laid over it. Those two
// are elements, so that the curves needn't be repainted as they move.
import browser

import ../lever
import ../logbook
import ../milestones
import ../paint/brush { Surface }
import ../paint/curves
import ../paint/plot { Pick, Plot }
import ../replay
import ../rules/wording
import ./section_name { SectionName }

// A press that moves no more than this many pixels isn't a drag.
const tremor = 3.0

var surface = Surface { width: 1.0, height: 1.0, density: 1.0 }
var pointer: (F64, F64)? = none

type Grip = released | pressed(x: F64) | dragging

var grip = Grip.released

live layout = Plot(@surface, logbook.shown, lever.slides)
live picked: Pick? = if @pointer is some((x, y)) { @layout.pick(logbook.shown, x, y) } else { none }

// A press near a reading goes to its exact minute, which a pixel is too coarse to name.
fn press(event: PointerEvent) {
  if event.button != 0 { return }
  @pointer = (event.x, event.y)
  @grip = :pressed(event.x)
  if @picked is some(pick) {
    replay.seek_in(pick.section, pick.reading.minute)
  } else {
    replay.seek(@layout.minute_at(event.x))
  }
}

fn move(event: PointerEvent) {
  @pointer = (event.x, event.y)
  if @grip is :pressed(x) and (event.x - x).abs() > tremor { @grip = :dragging }
  if @grip is :dragging { replay.seek(@layout.minute_at(event.x)) }
}

fn watch_size(canvas: HTMLCanvasElement) {
  ResizeObserver(_ => @surface = brush.measure(canvas)).observe(canvas)
}

pub view Chart() {
  task repaint {
    // The log and the gap stand for the study, which would be slow to copy and compare.
    restart on @surface, @layout, logbook.shown, logbook.studied.longest_gap, milestones.timings

    await next_draw()
    canvas = document.element("canvas#curves")
    pen = canvas.get_context("2d") else return
    brush.resize(canvas, @surface)
    pen.scale(@surface.density, @surface.density)
    curves.paint(pen, @layout, logbook.studied, milestones.timings)
  }

  <div>
    <div class="chart">
      <canvas
        id="curves"
        role="img"
        aria-label="Each section's temperature over time. The tables below have the figures."
        on.mount={watch_size(element)}
        on.pointerdown={press(event)}
        on.pointermove={move(event)}
        on.pointerup={@grip = :released}
        on.pointercancel={(@grip, @pointer) = (:released, none)}
        on.pointerleave={if not event.touch { @pointer = none }}
      ></canvas>
      if lever.lined_up is none and lever.slides.any(slide => slide != 0) {
        <p class="caption over">{wording.slid_caption(logbook.studied)}</p>
      }
      <div class="playhead" style.left="{@layout.x(replay.minute)}px"></div>
      if @picked is some(pick) { <Tag pick={pick}/> }
    </div>
    // This may name eleven sections, so it goes under the curves and not over them.
    if lever.lined_up is some(timed) {
      <p class="caption under">{wording.lined_up_caption(logbook.studied, timed)}</p>
    }
  </div>
}

view Tag(pick: Pick) {
  (x, y) = @layout.place(pick.section, pick.reading)
  (scale, style) = (logbook.shown.scale, logbook.shown.style)

  <div class="ring" style.left="{x}px" style.top="{y}px"></div>
  <p
    class="tag"
    class.flipped={x > @surface.width / 2.0}
    style.--x="{x}px"
    style.--y="{y}px"
    style.--chart-height="{@surface.height}px"
  >
    <SectionName section={pick.section}/>
    <span>"{scale.quote(pick.reading)} at " <time>{style.format(pick.reading.minute)}</time></span>
    if pick.reading.is_set_aside { <em>"set aside"</em> }
  </p>
}
