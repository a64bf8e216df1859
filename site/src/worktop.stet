// The big canvas, with the bowl on it.
import browser
import ./cook
import ./picture/cookware
import ./picture/scene { Level }

// The canvas has this many pixels to each unit of the picture.
const sharpness = 1.5

pub view Worktop() {
  <canvas
    id="worktop"
    width={scene.width * sharpness}
    height={scene.height * sharpness}
    role="img"
    aria-label="The bowl"
    on.mount={await animate(element)}
  ></canvas>
}

fn animate(canvas: HTMLCanvasElement) {
  pen = canvas.get_context("2d") else return
  var last_frame = await Window.next_frame()
  loop {
    now = await Window.next_frame()

    // A hidden tab gets no frames, and the sauce shouldn't spoil while the cook is away.
    seconds = min(now - last_frame, 250.0) / 1000.0
    last_frame = now
    cook.advance(seconds)

    pen.set_transform(sharpness, 0, 0, sharpness, 0, 0)
    pen.clear_rect(0, 0, scene.width, scene.height)
    cookware.draw_stove(pen, cook.attempt.flame, cook.attempt.seconds)
    cookware.draw_bowl(pen, Level.of(cook.attempt.bowl))
    cookware.within_bowl(pen, () => {})
  }
}
