// The line of advice above the bowl.
import ./cook
import ./rules/advice { advice_for, detail }

pub view Coach() {
  live latest = advice_for(cook.attempt)
  var shown = advice_for(cook.attempt)

  // Each piece of advice stays long enough to be read, even while the sauce is on a knife's edge.
  task keep_up {
    loop {
      await until @latest != @shown
      @shown = @latest
      await sleep(1500ms)
    }
  }

  <p class="coach {@shown.tone.name}" role="status">
    <strong>{@shown.headline}</strong>
    " "
    <span>{detail(@shown)}</span>
  </p>
}
