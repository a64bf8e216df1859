// The button that takes back the latest addition, for as long as that's on offer.
import ./cook

pub view TakeBack() {
  live offered = cook.attempt.offered()

  if @offered is some(addition) {
    <button id="take-back" aria-keyshortcuts="Z" on.click={cook.take_back()}>
      "Take back the {addition.name}"
    </button>
  }
}
