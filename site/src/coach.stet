// The line of advice above the bowl.
import ./cook
import ./rules/advice { advice_for, detail }

pub view Coach() {
  live latest = advice_for(cook.attempt)
  var shown = advice_for(cook.attempt)

  // Each piece of advice stays long enough to be read, even while the sauce is on a knife's edge.
  // But it's answered at once when the cook acts, or they might add a second yolk.
  task keep_up {
    restart on cook.attempt.flame,
      cook.attempt.pour,
      cook.attempt.spoonfuls_left,
      cook.attempt.yolks_left

    loop {
      await until @latest != @shown
      @shown = @latest
      await sleep(1500ms)
    }
  }

  <p class="coach {@shown.tone.name}" role="status">
    <strong>{@shown.headline}</strong>
    " "
    <span>{detail(@shown)}</span>
  </p>
}
