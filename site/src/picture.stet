// The picture, which is a stack of canvases. Each is painted again only when what it shows changes.
import browser
import ./daylight { daylight, full_sun }
import ./hands
import ./performance
import ./scenery/bridges { Span }
import ./scenery/crowds
import ./scenery/figures { paint_figures }
import ./scenery/landscape
import ./scenery/pen { Pen }
import ./scenery/stage { Stage }
import ./scenery/water
import ./tuning { Gate }

// A larger canvas than this costs frames, and looks no better.
const most_pixels = 4_000_000.0

const opening_ms = 50.0
const shutting_ms = 220.0

var stage: Stage? = none

// When the browser's graphics restart, it gives each canvas back blank and with its pen reset, and
// the sheets of figures are lost. So everything is painted afresh whenever this goes up.
var restorations = 0

live light = F64(daylight(performance.latest.arrived)) / F64(full_sun)

pub view Picture() {
  <div
    class="picture"
    role="img"
    aria-label="Eight floating bridges cross a wide river, toward a hill with temples."
    style.--gloom={1.0 - @light}
    on.mount={
      element.on_contextrestored(_ => note_restoration(), capture: true)
      await keep_measuring(element)
    }
  >
    <canvas id="landscape"></canvas>
    <div class="tinted">
      <canvas id="far-bank"></canvas>
      <canvas id="river"></canvas>
      <canvas id="near-bank"></canvas>
    </div>
    <div class="film"></div>
  </div>
}

// The canvases come back one after another, and a slow GPU shouldn't paint them all for each.
action note_restoration() {
  restart if running

  await sleep(50ms)
  @restorations += 1
}

// Moving the window to another screen can change its pixel ratio and not its size.
fn keep_measuring(element: HTMLElement) {
  ResizeObserver(_ => measure(element)).observe(element)
  loop {
    ratio = window.device_pixel_ratio
    _ = await Window.next_frame()
    if window.device_pixel_ratio != ratio { measure(element) }
  }
}

fn measure(element: HTMLElement) {
  (width, height) = (F64(element.client_width), F64(element.client_height))
  if width < 1.0 or height < 1.0 { return }
  sharpness = min(window.device_pixel_ratio, (most_pixels / (width * height)).sqrt())
  @stage = Stage { width, height, sharpness }
}

// Wipes a canvas and fits it to the stage.
fn fresh_pen(canvas: HTMLCanvasElement?, size: Stage) -> Pen? {
  found = try canvas
  found.width = (size.width * size.sharpness).round()
  found.height = (size.height * size.sharpness).round()
  pen = try found.get_context("2d")
  pen.scale(size.sharpness, size.sharpness)
  pen
}

task paint_landscape {
  restart on @stage, @restorations, @light

  size = @stage else return
  pen = fresh_pen(document.element("canvas#landscape"), size) else return
  landscape.draw(pen, size, @light)
}

task paint_river {
  restart on @stage, @restorations

  size = @stage else return
  pen = fresh_pen(document.element("canvas#river"), size) else return
  figures = await paint_figures(size.stature() * size.sharpness)
  var openings = List.filled(Gate.all.size, 0.0), now = 0.0, elapsed = 0.0
  loop {
    is_still = Window.matches_media("(prefers-reduced-motion: reduce)")
    seconds = if is_still { 0.0 } else { now / 1000.0 }
    pen.clear_rect(0, 0, size.width, size.height)
    water.draw_glints(pen, size, @light, seconds)
    is_finale = performance.latest.waiting == 0
    for i, gate in Gate.all {
      swing = if hands.intent.gates.has(gate) or performance.looped_gates.has(gate) {
        elapsed / opening_ms
      } else {
        -elapsed / shutting_ms
      }

      openings[i] = (openings[i] + swing).clamp(0.0, 1.0)
      span = Span { stage: size, gate, seconds, opening: openings[i], is_finale }
      span.draw(pen, performance.latest.bridge(gate), figures)
    }

    elapsed = await Window.next_frame() - now
    now += elapsed
  }
}

task paint_far_bank {
  restart on @stage, @restorations

  size = @stage else return
  pen = fresh_pen(document.element("canvas#far-bank"), size) else return
  var drawn = 0
  loop {
    specks = crowds.specks_for(performance.latest.arrived)
    if specks < drawn {
      pen.clear_rect(0, 0, size.width, size.height)
      drawn = 0
    }

    crowds.draw_arrived(pen, size, drawn, specks)
    drawn = specks
    await until crowds.specks_for(performance.latest.arrived) != specks
  }
}

task paint_near_bank {
  restart on @stage, @restorations

  size = @stage else return
  pen = fresh_pen(document.element("canvas#near-bank"), size) else return
  figures = await paint_figures(1.7 * size.stature() * size.sharpness)
  loop {
    waiting = performance.latest.waiting
    pen.clear_rect(0, 0, size.width, size.height)
    crowds.draw_waiting(pen, size, performance.latest, figures)
    await until performance.latest.waiting != waiting
  }
}
