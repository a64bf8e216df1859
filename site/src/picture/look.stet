// The patches as the eye sees them, smoothed so that their edges and their ticks don't show.
import ../rules/grid
import ../rules/mixture { Mixture }
import ../rules/patch { Patch }
import ../rules/texture
import ../rules/vector { Vector }
import ./color { Color }
import ./field { Field, mix }

// Each of these runs from 0 to 1. `grease` and `curds` are how much of the top they cover.
pub data Look {
  paleness: Field = Field(grid.side),
  thickness: Field = Field(grid.side),
  grease: Field = Field(grid.side),
  curds: Field = Field(grid.side),
}

pub fn Look.follow(edit self, patches: [Patch], seconds: F64) {
  share = min(seconds * 12.0, 1.0)
  for row in 0..grid.side {
    for column in 0..grid.side {
      point = Vector(@paleness.middle_of(column), @paleness.middle_of(row))
      contents = patches[grid.place_at(point)].mixture
      ease(edit @paleness, column, row, F64(texture.paleness(contents)) / 100.0, share)
      ease(edit @thickness, column, row, F64(texture.thickness(contents)) / 100.0, share)
      ease(edit @grease, column, row, grease_cover(contents), share)
      ease(edit @curds, column, row, min(F64(contents.curds) / 150.0, 0.5), share)
    }
  }
}

fn ease(edit values: Field, column: Int, row: Int, target: F64, share: F64) {
  values.set(column, row, mix(values.get(column, row), target, share))
}

fn grease_cover(contents: Mixture) -> F64 { F64(contents.pool) / F64(max(contents.volume(), 1)) }

// The first few droplets make the most difference to the eye.
pub fn Look.color_at(self, x: F64, y: F64) -> Color {
  pale = @paleness.sample(x, y)
  yellowed = color.raw_yolk.toward(Color(253.0, 216.0, 62.0), min(pale * 2.2, 1.0))
  yellowed.toward(color.finished_sauce, pale * pale)
}
