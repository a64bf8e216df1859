// The patches as the eye sees them, smoothed so that their edges and their ticks don't show.
import ../rules/grid
import ../rules/mixture { Mixture }
import ../rules/patch { Patch }
import ../rules/texture
import ../rules/vector { Vector }
import ./field { Field, Side, mix }

// Each of these runs from 0 to 1. `grease` and `curds` are how much of the top they cover.
pub data Look {
  paleness: Field = Field(grid.side),
  streaks: Field = Field(grid.side),
  thickness: Field = Field(grid.side),
  grease: Field = Field(grid.side),
  curds: Field = Field(grid.side),
}

pub fn Look.follow(edit self, patches: [Patch], seconds: F64) {
  share = min(seconds * 12.0, 1.0)
  for row in 0..grid.side {
    for column in 0..grid.side {
      point = Vector(@paleness.middle_of(column), @paleness.middle_of(row))
      contents = patches[grid.place_at(point)].mixture
      ease(edit @paleness, column, row, paleness_of(contents), share)
      ease(edit @streaks, column, row, streakiness(contents), share)
      ease(edit @thickness, column, row, F64(texture.thickness(contents)) / 100.0, share)
      ease(edit @grease, column, row, grease_cover(contents), share)
      ease(edit @curds, column, row, min(F64(contents.curds) / 150.0, 0.5), share)
    }
  }
}

// One line across the sauce, with a value for each of `count` pixels.
pub data Strip { paleness: List<F64>, streaks: List<F64>, grease: List<F64>, curds: List<F64> }

pub fn Look.strip_at(self, y: F64, count: Side) -> Strip {
  Strip {
    paleness: @paleness.line_at(y, count),
    streaks: @streaks.line_at(y, count),
    grease: @grease.line_at(y, count),
    curds: @curds.line_at(y, count),
  }
}

fn ease(edit values: Field, column: Int, row: Int, target: F64, share: F64) {
  values.set(column, row, mix(values.get(column, row), target, share))
}

// What's left of a split sauce shows as pale flecks in the grease.
fn paleness_of(contents: Mixture) -> F64 {
  curdling = grease_cover(contents) * min(F64(contents.spent_yolk) / 40.0, 1.0)
  max(F64(texture.paleness(contents)) / 100.0, curdling)
}

// Butter that's only just been whisked in hasn't yet colored the sauce evenly.
fn streakiness(contents: Mixture) -> F64 {
  min(F64(2 * contents.droplets.large + contents.droplets.medium) * 0.03, 0.2)
}

fn grease_cover(contents: Mixture) -> F64 { F64(contents.pool) / F64(max(contents.volume(), 1)) }
