// The big canvas, with the bowl on it.
import browser
import ./cook
import ./frames { each_frame }
import ./gestures
import ./picture/cookware
import ./picture/image { Image }
import ./picture/painter { Painter }
import ./picture/scene

// The canvas has this many pixels to each unit of the picture.
const sharpness = 1.5

// The sauce as it was last painted. Its peaks can stand above its edge, and a press has to find
// them.
var sauce_image = Image()

// Whether the browser has reset its graphics, which wipes a canvas, since the cooking last moved
// on.
var has_lost_picture = false

pub view Worktop() {
  <canvas
    width={scene.width * sharpness}
    height={scene.height * sharpness}
    aria-hidden="true"
    on.mount={keep_backdrop(element)}
  ></canvas>
  <canvas
    id="worktop"
    width={scene.width * sharpness}
    height={scene.height * sharpness}
    class.pointing={gestures.is_over_prop}
    role="img"
    aria-label="The bowl of sauce: {cook.summary.stage().label}"
    on.pointerdown={gestures.press(event, @sauce_image)}
    on.pointermove={gestures.move(event, @sauce_image)}
    on.pointerup={gestures.release(event)}
    on.pointercancel={gestures.cancel(event.id)}
    on.pointerleave={gestures.drop_whisk(event.id)}
    on.mount={await run_frames(element)}
  ></canvas>
}

// A reset also loses the pen's scale, so a pen isn't kept from one drawing to the next.
fn pen_for(canvas: HTMLCanvasElement) -> CanvasRenderingContext2D? {
  pen = try canvas.get_context("2d")
  pen.set_transform(sharpness, 0, 0, sharpness, 0, 0)
  pen
}

fn keep_backdrop(canvas: HTMLCanvasElement) {
  canvas.on_contextrestored(_ => cookware.draw_backdrop(pen_for(canvas) else return))
  cookware.draw_backdrop(pen_for(canvas) else return)
}

// Each frame moves the cooking on, unless a dialog has paused it, and then shows it.
fn run_frames(canvas: HTMLCanvasElement) {
  canvas.on_contextrestored(_ => @has_lost_picture = true)
  var painter = Painter()
  await each_frame(seconds => {
    if cook.interlude is none {
      cook.advance(seconds)
      update_picture(edit painter, seconds)
    }

    // Behind a dialog the canvas just keeps its last picture, unless that has been lost.
    if cook.interlude is none or @has_lost_picture { draw_picture(painter, canvas) }
  })
}

fn update_picture(edit painter: Painter, seconds: F64) {
  is_calm = Window.matches_media("(prefers-reduced-motion: reduce)")
  painter.advance(cook.attempt, seconds, is_calm)
  @sauce_image = painter.paint_sauce()
  @has_lost_picture = false
}

fn draw_picture(painter: Painter, canvas: HTMLCanvasElement) {
  painter.draw(pen_for(canvas) else return, cook.attempt, @sauce_image, cook.lens_place)
}
