// The top of the sauce, from one frame to the next. This is the heavy work, so it runs as Wasm.
import ../rules/grid
import ../rules/patch { Patch }
import ../rules/vector { Vector }
import ../rules/whisk { Whisk }
import ./color
import ./field { Field, ramp }
import ./look { Look }
import ./peaks { Peaks }
import ./relief { Relief }
import ./surface

// `quiver` is how much the sauce has lately been shaken, from 0 to 1.
pub unique type SauceTop {
  look: Look = Look {},
  relief: Relief,
  peaks: Peaks = Peaks(),
  whisk_was: Vector? = none,
  quiver: F64 = 0.0,
  seconds: F64 = 0.0,
}

export fn SauceTop.new() -> SauceTop { SauceTop { relief: Relief() } }

// A sauce that `trembles` never quite stops moving.
export fn SauceTop.advance(
  edit self,
  patches: [Patch],
  whisk: Whisk,
  seconds: F64,
  trembles: Bool,
) {
  @look.follow(patches, seconds)
  @relief.flow(whisk, @look, seconds)
  at = whisk.position
  @relief.comb(@whisk_was else at, at, @look.thickness.sample(at))
  @whisk_was = if whisk.is_dipped { at } else { none }
  @peaks.advance(whisk, @look, seconds)

  shaking = max(min(whisk.effort(), 1.0), if trembles { 0.25 } else { 0.0 })
  @quiver = max(@quiver * (-0.8 * seconds).exp(), shaking)
  @seconds += seconds
}

// Returns the bytes of an image.
export fn SauceTop.paint(self) -> List<u8> {
  var picture = surface.paint(@relief, @look, @swell())
  for peak in @peaks.standing {
    peak.paint(edit picture, color.of_sauce(@look.paleness.sample(peak.at)), @wobble(peak.at))
  }

  picture.bytes
}

// Only a thick sauce is springy enough to wobble.
fn SauceTop.wobble(self, point: Vector) -> F64 {
  wave = (@seconds * 17.0 + point.x * 4.0 + point.y * 2.5).sin()
  wave * @quiver * @look.thickness.sample(point)
}

fn SauceTop.swell(self) -> Field {
  Field.of(grid.side, point => 0.016 * @wobble(point) * ramp(point.length(), 0.95, 0.6))
}
