// The time that this sauce has taken, and the best that the cook has done by hand.
import json { Json }
import storage
import ./cook

data Record { best_seconds: Size? = none }
Record is Json

fn Record.enter(edit self, seconds: Size) {
  @best_seconds = min(@best_seconds else seconds, seconds)
}

test "the first time is a record, and only a faster one replaces it" {
  var kept = Record {}
  for (seconds, best) in [(50, 50), (70, 50), (40, 40)] {
    kept.enter(seconds)
    expect kept.best_seconds == best
  }
}

live record = storage.slot("record", Record {})

task keep_best {
  run while cook.attempt.has_peaked and not cook.attempt.was_helped

  seconds = cook.attempt.seconds_taken()
  @record.change(it => it.enter(seconds))
}

pub fn as_clock(seconds: Int) -> Text { "{seconds / 60}:{(seconds % 60).zero_pad(2)}" }

pub view Stopwatch() {
  <p id="stopwatch">
    "Time " <b>{as_clock(cook.attempt.seconds_taken())}</b>
    if @record.value.best_seconds is some(best) { " · Best by hand " <b>{as_clock(best)}</b> }
  </p>
}
