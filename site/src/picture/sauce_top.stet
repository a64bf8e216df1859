// The top of the sauce, from one frame to the next. This is the heavy work, so it runs as Wasm.
import ../rules/patch { Patch }
import ../rules/vector { Vector }
import ../rules/whisk { Whisk }
import ./look { Look }
import ./relief { Relief }
import ./surface

pub unique type SauceTop { look: Look = Look {}, relief: Relief, whisk_was: Vector? = none }

export fn SauceTop.new() -> SauceTop { SauceTop { relief: Relief() } }

export fn SauceTop.advance(edit self, patches: [Patch], whisk: Whisk, seconds: F64) {
  @look.follow(patches, seconds)
  @relief.flow(whisk, @look, seconds)
  at = whisk.position
  @relief.comb(@whisk_was else at, at, @look.thickness.sample(at))
  @whisk_was = at
}

export fn SauceTop.paint(self) -> List<u8> { surface.paint(@relief, @look) }
