// The two canvases, and the loop that keeps them painted.
import browser
import ../motion
import ../paint/brush { Pen }
import ../paint/postcard { Postcard }
import ../paint/scene { Scene }
import ../rules/land

const fewest_pixels = 300
const most_pixels = 2600

pub type Subject = the_move(Scene) | the_tour(Postcard)
type Layer = land | air

pub view Picture(subject: Subject, label: Str) {
  live current = subject

  fn keep_painted(canvas: HTMLCanvasElement, layer: Layer) {
    pen = canvas.get_context("2d") else return
    var painted: (Subject, F64)? = none, seconds = 0.0
    loop {
      if painted != (@current, seconds) or canvas.width != pixels_across(canvas) {
        wipe(canvas, pen)
        paint(pen, @current, layer, seconds)
        painted = (@current, seconds)
      }

      now = await Window.next_frame()
      if layer == :air and not motion.prefers_stillness() { seconds = now / 1000.0 }
    }
  }

  <canvas
    id="land"
    role="img"
    aria-label={label}
    on.mount={await keep_painted(element, :land)}
  ></canvas>
  <canvas id="air" aria-hidden="true" on.mount={await keep_painted(element, :air)}></canvas>
}

fn paint(pen: Pen, subject: Subject, layer: Layer, seconds: F64) {
  match (subject, layer) {
    (:the_move(scene), :land) => scene.paint_land(pen)
    (:the_move(scene), :air) => scene.paint_air(pen, seconds)
    (:the_tour(postcard), :land) => postcard.paint_land(pen)
    (:the_tour(postcard), :air) => postcard.paint_air(pen, seconds)
  }
}

// The width on the screen includes any zoom, so the picture stays sharp.
fn pixels_across(canvas: HTMLCanvasElement) -> Int {
  pixels = canvas.get_bounding_client_rect().width * window.device_pixel_ratio
  pixels.round().to_int_clamped(fewest_pixels, most_pixels)
}

// Clears a canvas, and sets its pen to measure in paces.
fn wipe(canvas: HTMLCanvasElement, pen: Pen) {
  pixels = pixels_across(canvas)
  pixels_down = pixels * land.height / land.width
  if (canvas.width, canvas.height) != (pixels, pixels_down) {
    canvas.width = pixels
    canvas.height = pixels_down
  }

  scale = F64(pixels) / F64(land.width)
  pen.set_transform(scale, 0, 0, scale, 0, 0)
  pen.clear_rect(0, 0, land.width, land.height)
  pen.line_cap = :round
  pen.line_join = :round
}
