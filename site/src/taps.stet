// Presses that may yet turn out to be taps, each with the thing that it began on.
import ./rules/vector { Vector }

// A press is a tap until it has moved this many pixels of the screen, whatever the picture's size.
const slack = 10.0

type Tap<T> { from: Vector, began_on: T }

// Each pointer has its own, since several fingers can be down at once.
pub type Taps<T> { by_pointer: Map<Int, Tap<T>> }

pub fn Taps.new() -> Taps<T> { Taps { by_pointer: Map() } }

pub fn Taps.has(self, pointer: Int) -> Bool { @by_pointer.has(pointer) }

pub fn Taps.begin(edit self, pointer: Int, from: Vector, take began_on: T) {
  @by_pointer[pointer] = Tap { from, began_on }
}

// Returns what the press began on, if it was still a tap.
pub fn Taps.end(edit self, pointer: Int) -> T? { (try @by_pointer.swap_remove(pointer)).began_on }

// Does the same if the pointer has now moved too far for a tap, and otherwise nothing.
pub fn Taps.end_if_dragged(edit self, pointer: Int, to: Vector) -> T? {
  tap = try @by_pointer.get(pointer)
  if (to - tap.from).length() > slack { @end(pointer) } else { none }
}

pub fn Taps.clear(edit self) { @by_pointer.clear() }

test "a press is a tap for 10 pixels, and never again once it has gone further" {
  var taps = Taps<Char>()
  taps.begin(1, Vector(100.0, 100.0), 'a')
  taps.begin(2, Vector(0.0, 0.0), 'b')
  expect taps.end_if_dragged(1, Vector(106.0, 108.0)) is none and taps.has(1)
  expect taps.end_if_dragged(1, Vector(106.0, 108.1)) == 'a'
  expect taps.end_if_dragged(1, Vector(100.0, 100.0)) is none and taps.end(1) is none
  expect taps.end(2) == 'b' and not taps.has(2)
}
