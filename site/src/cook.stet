// The state of the page, and the things that the cook can do.
import ./rules/bowl { Flame }
import ./rules/kitchen { Kitchen, Pour }
import ./rules/summary { Summary }

pub var attempt = Kitchen(Random.below(1_000_000))
pub live sauce = Summary.of(@attempt.bowl)

pub fn advance(seconds: F64) { @attempt.advance(:away, seconds) }

pub fn set_pour(pour: Pour) { @attempt.set_pour(pour) }
pub fn set_flame(flame: Flame) { @attempt.flame = flame }
