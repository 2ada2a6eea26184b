// The two canvases, and the loop that keeps them painted.
import browser
import ../paint/brush { Pen }
import ../paint/scene { Scene }
import ../rules/land

// A canvas is never coarser than this, so that it stays sharp when a phone zooms in on it.
const fewest_pixels = 1500
const most_pixels = 2600

pub fn prefers_stillness() -> Bool { Window.matches_media("(prefers-reduced-motion: reduce)") }

pub view Picture(scene: Scene, label: Str) {
  live current = scene

  fn keep_land_painted(canvas: HTMLCanvasElement) {
    pen = canvas.get_context("2d") else return
    var painted: Scene? = none
    loop {
      if painted != @current or canvas.width != pixels_across(canvas) {
        wipe(canvas, pen)
        @current.paint_land(pen)
        painted = @current
      }

      _ = await Window.next_frame()
    }
  }

  fn keep_air_painted(canvas: HTMLCanvasElement) {
    pen = canvas.get_context("2d") else return
    var seconds = 0.0
    loop {
      wipe(canvas, pen)
      @current.paint_air(pen, seconds)
      now = await Window.next_frame()
      if not prefers_stillness() { seconds = now / 1000.0 }
    }
  }

  <canvas
    id="land"
    role="img"
    aria-label={label}
    on.mount={await keep_land_painted(element)}
  ></canvas>
  <canvas id="air" aria-hidden="true" on.mount={await keep_air_painted(element)}></canvas>
}

fn pixels_across(canvas: HTMLCanvasElement) -> Int {
  (F64(canvas.client_width) * window.device_pixel_ratio).to_int_clamped(fewest_pixels, most_pixels)
}

// Clears a canvas, and sets its pen to measure in paces.
fn wipe(canvas: HTMLCanvasElement, pen: Pen) {
  pixels = pixels_across(canvas)
  if canvas.width != pixels {
    canvas.width = pixels
    canvas.height = pixels * land.height / land.width
  }

  scale = F64(pixels) / F64(land.width)
  pen.set_transform(scale, 0, 0, scale, 0, 0)
  pen.clear_rect(0, 0, land.width, land.height)
  pen.line_cap = :round
  pen.line_join = :round
}
