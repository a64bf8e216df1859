// The line of advice above the bowl.
import ./cook
import ./rules/advice { Advice, advice_for, words_for }
import ./rules/kitchen { Kitchen }

type Line { advice: Advice, words: Text }

fn line_for(now: Kitchen) -> Line {
  advice = advice_for(now)
  Line { advice, words: words_for(advice, now) }
}

pub view Coach() {
  live latest = line_for(cook.attempt)
  var shown = line_for(cook.attempt)

  // Praise isn't left up for a sauce that has lost its peaks, or is no longer ready.
  live is_false_praise = if @shown.advice == :done {
    @latest.advice != :done
  } else {
    @shown.advice.tone == :delighted and cook.summary.stage() != :peaks
  }

  // Each piece of advice stays long enough to be read, even while the sauce is on a knife's edge.
  // But it's answered at once when the cook acts, or they might add a second yolk.
  task keep_up {
    restart on cook.attempt.flame, cook.attempt.pour, cook.attempt.bowl.melted, cook.attempt.counter

    loop {
      await until @latest != @shown
      @shown = @latest
      await race(() => await sleep(1500ms), () => await until @is_false_praise)
    }
  }

  <p class="coach {@shown.advice.tone.name}" role="status">
    <strong>{@shown.advice.headline}</strong>
    " "
    <span>{@shown.words}</span>
  </p>
}
