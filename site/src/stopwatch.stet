// The time that this sauce has taken, and the best that the cook has done by hand.
import json { Json }
import storage
import ./cook

data Record { best_seconds: Size? = none }
Record is Json

live record = storage.slot("record", Record {})

task keep_best {
  run while cook.attempt.has_peaked and not cook.attempt.was_helped

  seconds = cook.attempt.seconds_taken()
  @record.change(it => it.best_seconds = min(it.best_seconds else seconds, seconds))
}

pub fn as_clock(seconds: Int) -> Text { "{seconds / 60}:{(seconds % 60).zero_pad(2)}" }

pub view Stopwatch() {
  <p id="stopwatch">
    "Time " <b>{as_clock(cook.attempt.seconds_taken())}</b>
    if @record.value.best_seconds is some(best) { " · Best by hand " <b>{as_clock(best)}</b> }
  </p>
}
