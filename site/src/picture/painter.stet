// Puts the whole picture together, and keeps the parts of it that are only for show.
import browser
import ../rules/grid { Place }
import ../rules/kitchen { Kitchen }
import ../rules/summary { Summary }
import ../rules/vector { Vector }
import ./cookware
import ./field { ramp, within }
import ./image { Image }
import ./jug
import ./magnifier
import ./pantry
import ./drawing { Pen }
import ./relief { side }
import ./sauce_top { SauceTop }
import ./scene { Level, squash }
import ./splashes { Splashes }
import ./whisk

pub unique type Painter {
  top: SauceTop,
  sheet: OffscreenCanvas,
  splashes: Splashes = Splashes(),
  whisk_resting: F64 = 1.0,
}

pub fn Painter.new() -> Painter {
  Painter { top: SauceTop(), sheet: OffscreenCanvas(side, image.rows) }
}

pub fn Painter.advance(edit self, now: Kitchen, seconds: F64, is_calm: Bool) {
  @top.advance(now.bowl.patches, now.whisk, seconds, not is_calm)
  @splashes.advance(now, seconds)
  @whisk_resting =
    within(@whisk_resting + seconds * (if now.whisk.is_dipped { -8.0 } else { 1.6 }), 1.0)
}

pub fn Painter.paint_sauce(self) -> Image { Image { bytes: @top.paint() } }

pub fn Painter.draw(self, pen: Pen, now: Kitchen, sauce_image: Image, lens_place: Place) {
  level = Level.of(now.bowl)
  pen.clear_rect(0, 0, scene.width, scene.height)
  cookware.draw_flame(pen, now.flame, now.seconds)
  pantry.draw(pen, now.counter)
  cookware.within_bowl(pen, () => @draw_sauce(pen, level, sauce_image))
  @splashes.draw(pen, level)
  magnifier.draw(pen, level.to_picture(grid.center_of(lens_place)))
  cookware.draw_heat_wisps(pen, level, Summary.of(now.bowl).warmth, now.seconds)
  jug.draw(pen, now, level)
  @draw_whisk(pen, level, now.whisk.position)
}

// When the cook lets go, the whisk lifts out, and comes down to lean on the side of the bowl.
fn Painter.draw_whisk(self, pen: Pen, level: Level, held_at: Vector) {
  at = held_at + (Vector(0.76, 0.12) - held_at) * ramp(@whisk_resting, 0.15, 0.9)
  whisk.draw(pen, level.to_picture(at), 4.0 * @whisk_resting * (1.0 - @whisk_resting))
}

fn Painter.draw_sauce(self, pen: Pen, level: Level, sauce_image: Image) {
  cookware.draw_tide_mark(pen, level)
  sheet_pen = @sheet.get_context("2d") else return
  sheet_pen.put_image_data(ImageData(Uint8ClampedArray(sauce_image.bytes), side), 0, 0)
  half_height = level.radius * squash * F64(image.rows) / F64(side)
  (left, top) = (level.center.x - level.radius, level.center.y - half_height)
  pen.draw_image(@sheet, left, top, 2.0 * level.radius, 2.0 * half_height)
}
