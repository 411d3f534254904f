// Has a long search take turns with the other apps on its core.
//
// `cores.compute` won't do, since it queues its work behind a dozen slow searches. Nor will
// `tasks.yield_now`, after which a request that has arrived still waits for many turns of each.
import tasks

// Most searches finish in their first turn, and those that don't give way to them.
const first_turn = 20ms
const later_turn = 1ms

// Reading the clock takes as long as searching a short title.
const strokes_per_look = 2000

type Turn { ends: MonotonicTime, strokes_left: Size = strokes_per_look }

// Runs `work`, and passes it a function to call with each count of strokes that it searches.
// That nearly always returns at once, but waits for the other apps when a turn is over.
pub inline fn taking_turns<R>(work: fn(fn(Size)) -> R) -> R {
  var turn = Turn { ends: Clock.monotonic() + first_turn }
  work(stroke_count => turn.spend(stroke_count))
}

// Counts some strokes as searched, and lets the others go first if the turn is over.
fn Turn.spend(edit self, stroke_count: Size) {
  if stroke_count < @strokes_left {
    @strokes_left -= stroke_count
    return
  }

  @strokes_left = strokes_per_look
  if Clock.monotonic() < @ends { return }

  // This is only canceled at the end of a shutdown, and the listener then stops the search.
  _ = tasks.sleep(0s)
  @ends = Clock.monotonic() + later_turn
}
