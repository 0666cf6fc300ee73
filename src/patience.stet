// How long to wait for a settled reading. The time starts afresh while a pour keeps arriving, and
// after the run has been paused.
import sockets

// The samples alone take a second, and the scale needs time to come to rest before them.
pub type Patience = Duration where it >= 2s, "must be at least 2s"

pub type Timer {
  patience: Patience,
  began: MonotonicTime,
  highest_mg: Int? = none,  // the most that the scale has shown while the dispenser was busy
}

pub type State = running | was_paused | run_out

pub fn Timer.start(patience: Patience) -> Timer { Timer { patience, began: Clock.monotonic() } }

// A large dose takes as long as it takes, provided that the weight keeps reaching new highs.
pub fn Timer.see_pour(edit self, weight_mg: Int) {
  if @highest_mg is some(mg) and weight_mg <= mg { return }
  @highest_mg = weight_mg
  @began = Clock.monotonic()
}

// `pauses` gets a signal whenever the run is continued after Ctrl-Z.
pub fn Timer.check(edit self, pauses: sockets.SignalQueue) -> State {
  // The clock is read first, or a pause that came between these two lines would end the wait.
  is_late = Clock.monotonic() - @began >= @patience
  if pauses.next(wait: 0s) is not none {
    @began = Clock.monotonic()
    return :was_paused
  }

  if is_late { :run_out } else { :running }
}
