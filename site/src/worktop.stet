// The big canvas, with the bowl on it.
import browser
import ./cook
import ./frames { each_frame }
import ./picture/cookware
import ./picture/painter { Painter }
import ./picture/scene { Level, Prop }
import ./rules/vector { Vector }

// The canvas has this many pixels to each unit of the picture.
const sharpness = 1.5

var pointed_prop: Prop? = none

pub view Worktop() {
  <canvas
    width={scene.width * sharpness}
    height={scene.height * sharpness}
    aria-hidden="true"
    on.mount={cookware.draw_backdrop(pen_for(element) else return)}
  ></canvas>
  <canvas
    id="worktop"
    width={scene.width * sharpness}
    height={scene.height * sharpness}
    class.pointing={@pointed_prop is not none}
    role="img"
    aria-label="The bowl"
    on.pointerdown={press(event)}
    on.pointermove={move_hand(event)}
    on.pointerleave={cook.move_hand(none)}
    on.mount={await animate(element)}
  ></canvas>
}

fn pixel_of(event: PointerEvent) -> Vector {
  Vector(event.x, event.y) * (scene.width / event.width)
}

fn press(event: PointerEvent) {
  if event.button != 0 { return }
  move_hand(event)
  match @pointed_prop else return {
    :jug => cook.toggle_pouring()
    :water => cook.add_water()
    :eggs => cook.add_yolk()
  }
}

// The whisk stays in a hand that swings a good way wide of the bowl.
fn move_hand(event: PointerEvent) {
  point = Level.of(cook.attempt.bowl).to_sauce(pixel_of(event))
  @pointed_prop = scene.prop_at(pixel_of(event), cook.attempt.is_pouring())
  is_near = Vector(point.x, point.y * 0.65).length() < 1.3
  cook.move_hand(if is_near { point } else { none })
}

fn pen_for(canvas: HTMLCanvasElement) -> CanvasRenderingContext2D? {
  pen = try canvas.get_context("2d")
  pen.set_transform(sharpness, 0, 0, sharpness, 0, 0)
  pen
}

fn animate(canvas: HTMLCanvasElement) {
  pen = pen_for(canvas) else return
  var painter = Painter()
  await each_frame(seconds => {
    cook.advance(seconds)
    painter.advance(cook.attempt, seconds, Window.matches_media("(prefers-reduced-motion: reduce)"))
    painter.draw(pen, cook.attempt, cook.lens_place)
  })
}
