// The jug of melted butter: how much it holds, how fast it pours and where that lands.
import ./grid
import ./portion { Count, units_per_gram }
import ./vector { Vector }

pub const jugful = 150 * units_per_gram
pub const butter_warmth = 58.0

pub const pouring_spot = Vector { x: -0.4, y: -0.15 }
pub const under_jug = grid.places_within(pouring_spot, 0.13)

// There are 30 ticks in a second, so a thread is 3 grams a second.
pub table Pour | units_a_tick: Count | label: Str {
  stop         | 0                   | "Stop"
  drip         | 40                  | "Drip"
  thread       | 100                 | "Thread"
  stream       | 500                 | "Stream"
  glug         | 1000                | "Glug"
}
