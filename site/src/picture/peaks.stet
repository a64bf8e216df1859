// The peaks that a whisk pulls up behind it, once the sauce is thick enough to stand.
import math { pi }
import ../rules/vector { Vector }
import ../rules/whisk { Whisk }
import ./color { Color }
import ./field { mix, ramp }
import ./image { Image, margin, rows, rows_per_height }
import ./look { Look }
import ./relief { side }

const tallest = 0.36
const foot_radius = 0.2
const least_gap = 0.4

// `firmness` and `stature` run from 0 to 1. `curl` is which way the tip droops.
pub data Peak { at: Vector, curl: F64, firmness: F64 = 1.0, stature: F64 = 0.0 }

// They're kept in order from back to front.
pub type Peaks { pub readonly standing: List<Peak> = [] }

pub fn Peaks.new() -> Peaks { Peaks {} }

pub fn Peaks.advance(edit self, whisk: Whisk, look: Look, seconds: F64) {
  for edit peak in @standing { peak.advance(whisk, look.thickness.sample(peak.at), seconds) }
  @standing.retain(peak => peak.firmness > 0.05 or peak.stature > 0.05)

  has_room = @standing.all(peak => (peak.at - whisk.position).length() > least_gap)
  if has_room and whisk.effort() > 0.0 and look.thickness.sample(whisk.position) > 0.65 {
    @standing.push(Peak { at: whisk.position, curl: whisk.velocity.x.sign() })
    @standing.sort_by(peak => peak.at.y)
  }
}

fn Peak.advance(edit self, whisk: Whisk, thickness: F64, seconds: F64) {
  clearance = if whisk.is_dipped { ramp((@at - whisk.position).length(), 0.2, 0.34) } else { 1.0 }

  // The whisk flattens a peak as it passes, and then pulls it up afresh.
  if clearance == 0.0 { @firmness = 1.0 }
  @firmness *= (-4.0 * (1.0 - thickness) * seconds).exp()
  target = @firmness * clearance * ramp(thickness, 0.5, 1.05)
  @stature = mix(@stature, target, min(seconds * (if target > @stature { 5.0 } else { 18.0 }), 1.0))
}

// Paints a fluted cone with hollow sides. `sway` bends it, from -1 to 1.
pub fn Peak.paint(self, edit picture: Image, sauce_color: Color, sway: F64) {
  foot = (@at + Vector(1.0, 1.0)) * F64(side / 2) + Vector(0.0, F64(margin))
  foot_width = foot_radius * F64(side / 2)
  height = tallest * rows_per_height * @stature * (0.8 + 0.2 * (@at.x * 40.0).sin()) + 1.0
  (left, right) =
    ((foot.x - foot_width).to_int_clamped(0), (foot.x + foot_width).to_int_clamped(0, side))

  for row in (foot.y - height).to_int_clamped(0)..(foot.y + foot_width).to_int_clamped(0, rows) {
    // `below` runs from 0 at the tip to 1 at the front of the foot.
    below = (F64(row) - foot.y + height) / (height + foot_width * 0.5)
    if not (0.0 < below < 1.0) { continue }
    above = 1.0 - below
    spine = foot.x + @stature * (@curl * 15.0 * above.powi(4) + sway * 7.0 * above * above)
    half_width = foot_width * (0.3 * below.sqrt() + 0.4 * below + 0.5 * below.powi(3))

    for column in left..right {
      aside = (F64(column) - spine) / half_width
      if aside.abs() > 1.0 { continue }
      outward = (F64(column) - foot.x) / foot_width
      rooted = ramp(below + 0.3 * outward * outward, 1.0, 0.72) * ramp(outward.abs(), 1.0, 0.7)
      edge = ramp((1.0 - aside.abs()) * half_width, 0.0, 1.2)
      shade = sauce_color.lit(flank(aside, below) * @stature, 0.7)
      picture.cover(column, row, shade, edge * rooted * ramp(@stature, 0.05, 0.3))
    }
  }
}

// Which way a peak's side leans. The wires leave flutes in it, which twist toward the tip.
fn flank(aside: F64, below: F64) -> Vector {
  around = aside * 1.3 + 0.42 * rough_sine(aside * 8.0 + below * 5.0)
  forward = 0.3 * rough_sine(around + pi / 2.0) - 0.25 + 0.9 * ramp(aside.abs(), 0.68, 1.05)
  Vector(rough_sine(around) + 0.25, forward) * (1.35 - below * below)
}

// This is made of parabolas, since a true sine is too slow to take for every pixel.
fn rough_sine(angle: F64) -> F64 {
  turns = angle * (0.5 / pi)
  part = turns - (turns + 0.5).floor()
  16.0 * part * (0.5 - part.abs())
}

test "a rough sine is near a true one" {
  for tenths in -100..100 {
    expect rough_sine(F64(tenths) / 10.0).is_near((F64(tenths) / 10.0).sin(), 0.06)
  }
}
