// The state of the page, and the things that the cook can do.
import ./rules/addition { Addition }
import ./rules/grid { Place }
import ./rules/heat { Flame }
import ./rules/kitchen { Hand, Kitchen }
import ./rules/pouring { Pour }
import ./rules/summary { Summary }
import ./rules/vector { Vector }

// Views that remember anything about an attempt are keyed by its number, so they start over with
// it.
pub var attempt_number = 1
pub var attempt = new_kitchen()
pub live summary = Summary.of(@attempt.bowl)

pub var lens_place: Place = grid.place_at(Vector(-0.45, 0.45))
pub live magnified = @attempt.bowl.patches[@lens_place]

// The cooking waits while a dialog covers the bowl.
pub type Interlude = help | serving
pub var interlude: Interlude? = none

pub var is_whisking_itself = false
var pointer: Vector? = none

fn new_kitchen() -> Kitchen { Kitchen(Random.below(1_000_000)) }

pub fn start_over() {
  @attempt = new_kitchen()
  @attempt_number += 1
  @is_whisking_itself = false
  @interlude = none
}

fn hand() -> Hand {
  if @is_whisking_itself { return :circling }
  :at(@pointer else return :away)
}

pub fn advance(seconds: F64) { @attempt.advance(hand(), seconds) }

pub fn pause_for(reason: Interlude) { @interlude = reason }
pub fn resume() { @interlude = none }

pub fn look_at(point: Vector) { @lens_place = grid.place_at(point) }

pub fn move_hand(to: Vector?) {
  if hand() == :away and to is some(point) { @attempt.take_up_whisk(point) }
  @pointer = to
}

pub fn toggle_whisking() { @is_whisking_itself = not @is_whisking_itself }

pub fn set_pour(pour: Pour) { @attempt.set_pour(pour) }

pub fn toggle_pouring() {
  set_pour(if @attempt.pour == :stop { :thread } else { :stop })
}

pub fn refill() { @attempt.refill() }
pub fn set_flame(flame: Flame) { @attempt.flame = flame }
pub fn add(addition: Addition) { _ = @attempt.add(addition) }
pub fn take_back() { @attempt.take_back() }
