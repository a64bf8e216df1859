// The fine shape of the sauce's top. It's only for show, and never changes the patches.
import ../rules/vector { Vector }
import ../rules/whisk { Whisk }
import ./field { Field, mix, ramp }
import ./look { Look }

pub const side = 320

// Half the width of the whisk's track.
const track_radius = 0.21

// Grease shows first where `grain` is lowest, so stirring the grain draws pools out into streaks.
pub data Relief { height: Field, grain: Field, resting_grain: Field }

pub fn Relief.new() -> Relief {
  grain = Field.blotches(side, 34.0, 7)
  Relief { height: Field(side), grain, resting_grain: grain }
}

// Carries the surface along with the currents, and lets it settle. A thin sauce levels itself at
// once, and a thick one keeps its marks.
pub fn Relief.flow(edit self, whisk: Whisk, look: Look, seconds: F64) {
  (drift_x, drift_y) = drift(whisk, look, seconds)
  var height = Field(side), grain = copy @resting_grain
  beading = min(seconds * 1.1, 1.0)
  sharpening = min(seconds * whisk.effort() * 3.0, 0.3)
  for row in 1..side - 1 {
    y = height.middle_of(row)
    (across, down) = (drift_x.line_at(y, side), drift_y.line_at(y, side))
    thickness = look.thickness.line_at(y, side)
    (first, end) = height.span_of(row)
    for column in first..end {
      from = height.locate(F64(column) - across[column], F64(row) - down[column])
      runny = 1.0 - thickness[column]
      height.set(column, row, @height.blend(from) * (1.0 - seconds * 3.5 * runny * runny))
      carried = @grain.blend(from)
      sharpened = mix(carried, ramp(carried, 0.0, 1.0), sharpening)
      grain.set(column, row, mix(sharpened, @resting_grain.get(column, row), beading))
    }
  }

  @height = height
  @grain = grain
}

// How many cells the surface moves in this frame, across and down.
fn drift(whisk: Whisk, look: Look, seconds: F64) -> (Field, Field) {
  var across = Field(40), down = Field(40)
  for row in 0..across.side {
    for column in 0..across.side {
      point = Vector(across.middle_of(column), across.middle_of(row))
      looseness = (1.0 - 0.7 * look.thickness.sample(point)) * ramp(point.length(), 1.02, 0.7)
      step = (whisk.current(point) * (seconds * looseness)).limited_to(0.06) * F64(side / 2)
      across.set(column, row, step.x)
      down.set(column, row, step.y)
    }
  }

  (across, down)
}

// Leaves the grooves of the wires along a stroke of the whisk.
pub fn Relief.comb(edit self, from: Vector, to: Vector, thickness: F64) {
  length = (to - from).length()
  if length < 0.001 { return }
  heading = (to - from) / length
  middle = (from + to) / 2.0
  (top, bottom) = @height.lines_near(middle.y, length / 2.0 + track_radius * 1.3)
  (left, right) = @height.lines_near(middle.x, length / 2.0 + track_radius * 1.3)
  for row in top..bottom {
    for column in left..right {
      offset = Vector(@height.middle_of(column), @height.middle_of(row)) - middle
      aside = heading.cross(offset) / track_radius
      beyond = offset.cross(heading.quarter_turn()).abs() - length / 2.0
      pressure = ramp(aside.abs(), 1.0, 0.6) * ramp(beyond, 0.13, 0.0) * min(length * 16.0, 1.0)
      if pressure == 0.0 { continue }
      groove = track_profile(aside) * (0.45 + 0.55 * thickness)
      @height.set(column, row, mix(@height.get(column, row), groove, pressure))
    }
  }
}

// A trough with a bank on each side, and a groove for each wire.
fn track_profile(aside: F64) -> F64 {
  0.012 - 0.02 * (aside * 4.2).cos() - 0.009 * (aside * 14.0).cos()
}
