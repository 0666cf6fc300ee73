// The dispenser and the scale together, and how to get a reading that can be trusted.
import sockets
import tasks
import ./dispenser { Dispenser, Status }
import ./plan { Finish, Supply, has_other_fallen }
import ./recipe { Mg }
import ./scale { Scale, Weight }

// A scale can still call its old reading stable as the pigment lands, so one sample isn't enough.
const samples_to_settle = 3
const sample_interval = 500ms

// No dose goes by an older weighing.
const max_age = 10s

// The samples alone take a second, and the scale needs time to come to rest before them.
pub type Patience = Duration where it >= 2s, "must be at least 2s"

pub data Rig {
  dispenser: Dispenser,
  scale: Scale,
  noise_mg: Mg,
  patience: Patience,
  grace: Duration,
  is_scale_only: Bool,  // the dispenser only estimates its levels, so they can't check the scale
  finish: Finish,
}

pub data Sample { status: Status, weight: Weight, asked_at: Stamp }

// A time by both clocks. One stands still while the computer sleeps, and the other can be set back.
pub data Stamp { monotonic: MonotonicTime, wall: Moment }

pub fn Stamp.is_stale(self) -> Bool {
  claim result or (last Clock.monotonic returned now and now - @monotonic <= 10s)

  Clock.now() - @wall > max_age or Clock.monotonic() - @monotonic > max_age
}

// Why there is no reading to go by.
pub type Trouble =
  | dispenser_failed(Text)
  | scale_failed(Text)
  | still_pouring
  | still_moving
  | dispenser_failed_too(Trouble, reason: Text)
  | stray_pour(dosed: Text, other: Text)
  | interrupted

// From a dose until its weighing, no other canister may fall below the most that it has shown.
pub data Watch { dosed: Text, highest: Supply }

// Whether some status has had another canister lower than at first, or than in an earlier status.
pub spec fn has_seen_stray_pour(at_first: Supply, dosed: Str) -> Bool {
  any Dispenser.status(_) returned status {
    has_other_fallen(status.remaining_mg, at_first.remaining_mg, dosed)
  }
    or not after Dispenser.status(_) returned earlier {
      every Dispenser.status(_) returned later {
        not has_other_fallen(later.remaining_mg, earlier.remaining_mg, dosed)
      }
    }
}

// Whether no status has shown a stray pour, and the watch has taken in every one.
pub spec fn is_watched(watch: Watch?, at_first: Watch?) -> Bool {
  if at_first is some(began) {
    watch is some(latest)
      and latest.dosed == began.dosed
      and plan.is_raised(latest.highest, began.highest, began.dosed)
      and not has_seen_stray_pour(began.highest, began.dosed)
      and every Dispenser.status(_) returned status {
        plan.covers(latest.highest.remaining_mg, status.remaining_mg, began.dosed)
      }
  } else {
    watch is none
  }
}

fn Watch.see(edit self, status: Status) {
  claim fails == has_other_fallen(status.remaining_mg, old @highest.remaining_mg, @dosed)

  seen = status.supply()
  if seen.other_pigment_used(@highest, @dosed) is some(other) {
    fail Trouble.stray_pour(@dosed, other)
  }

  @highest.raise_others(seen, @dosed)
}

pub fn Rig.sample(self, edit watch: Watch?) -> Sample {
  claim if succeeds { last Scale.read returned weight and weight == result.weight }
  claim if succeeds {
    last Dispenser.status returned status and identical(status, result.status)
  }

  // An idle dispenser only vouches for a weight that's read afterward.
  claim before Scale.read(_) { Dispenser.status returned _ }

  asked_at = Stamp { monotonic: Clock.monotonic(), wall: Clock.now() }
  status = @dispenser.status() catch e { fail Trouble.dispenser_failed(e.operator_message()) }
  if edit watch is some(canisters) { canisters.see(status) }
  weight = @scale.read() catch e { fail Trouble.scale_failed(e.operator_message()) }
  Sample { status, weight, asked_at }
}

// Whether nothing was pouring or moving in any of these samples, and their weights agree.
spec fn show_rest(samples: [Sample], noise_mg: Int) -> Bool {
  every sample in samples {
    sample.weight.is_stable
      and not sample.status.is_busy
      and every other in samples { sample.weight.mg - other.weight.mg <= noise_mg }
  }
}

// Whether nothing was pouring or moving in the last few of these consecutive samples.
fn is_at_rest(samples: [Sample], noise_mg: Mg) -> Bool {
  claim result == (samples.size >= 3 and show_rest(samples[samples.size - 3..], noise_mg))

  recent = samples.last_items(samples_to_settle)
  recent.size == samples_to_settle
    and recent.all(sample => not sample.status.is_busy)
    and is_steady(recent, noise_mg)
}

fn is_steady(samples: [Sample], noise_mg: Mg) -> Bool {
  samples.all(sample => sample.weight.is_stable)
    and samples.all(a => samples.all(b => a.weight.mg - b.weight.mg <= noise_mg))
}

// Waits until the dispenser is idle and the scale has settled, and returns the last sample. With a
// watch, it fails as soon as a status shows a stray pour.
pub fn Rig.settle(self, edit watch: Watch?) -> Sample {
  claim if succeeds { result.weight.is_stable and not result.status.is_busy }

  // It took three samples in a row that show rest, with no failed one between them.
  claim if succeeds {
    polls = Rig.sample.calls
    polls.size >= 3
      and polls[polls.size - 3].result is some(first)
      and polls[polls.size - 2].result is some(second)
      and polls[polls.size - 1].result is some(third)
      and show_rest([first, second, third], @noise_mg)
      and identical(result, third)
  }

  // Samples are at least half a second apart, which gives the scale time to notice a pour.
  claim before Rig.sample(_) {
    after Rig.sample(_) returned _ {
      any wait(time) returned _ { time >= 500ms }
    }
  }

  claim if succeeds { last Scale.read returned weight and weight == result.weight }
  claim if succeeds {
    last Dispenser.status returned status and identical(status, result.status)
  }

  claim if fails :stray_pour(_, _) { (old watch) is not none } else { is_watched(watch, old watch) }

  sockets.receive_signals([:cont], pauses => @poll(edit watch, pauses))
}

// `pauses` gets a signal whenever the run is continued after Ctrl-Z.
fn Rig.poll(self, edit watch: Watch?, pauses: sockets.SignalQueue) -> Sample {
  var recent = List<Sample>(), highest: Int? = none
  var waiting = Waiting { patience: @patience, began: Clock.monotonic() }
  loop {
    invariant recent.size <= 3 and recent.size <= Rig.sample.calls.size
    invariant every at, kept in recent {
      Rig.sample.calls[Rig.sample.calls.size - recent.size + at].result is some(taken)
        and identical(taken, kept)
    }

    invariant is_watched(watch, old watch)

    sample = @sample(edit watch) catch trouble {
      if trouble is :stray_pour(_, _) { fail trouble }
      recent.clear()
      waiting.go_on(trouble, pauses)
      continue
    }

    if recent.size == samples_to_settle { _ = recent.remove(0) }
    recent.push(sample)
    if is_at_rest(recent, @noise_mg) { return sample }

    // A large dose takes as long as it takes, provided that the pigment keeps arriving.
    if sample.status.is_busy and (highest is not some(mg) or sample.weight.mg > mg) {
      highest = sample.weight.mg
      waiting.began = Clock.monotonic()
    }

    if sample.status.is_busy {
      waiting.go_on(Trouble.still_pouring, pauses)
    } else if is_steady(recent, @noise_mg) {
      waiting.go_on(none, pauses)
    } else {
      waiting.go_on(Trouble.still_moving, pauses)
    }
  }
}

// A wait for a settled reading. `failed_read` is why the dispenser last couldn't be read.
type Waiting { patience: Patience, began: MonotonicTime, failed_read: Text? = none }

// Waits for the next sample, or fails with the last one's trouble if the time is up. A sample with
// none is on the way to a weighing, and ends nothing.
fn Waiting.go_on(edit self, trouble: Trouble?, pauses: sockets.SignalQueue) {
  is_late = Clock.monotonic() - @began >= @patience
  if pauses.next(wait: 0s) is not none {
    @began = Clock.monotonic()  // The run was suspended, which may even have made a read time out.
  } else if trouble is some(:dispenser_failed(reason)) {
    if is_late { fail Trouble.dispenser_failed(reason) }
    @failed_read = reason
  } else if is_late and trouble is some(found) {
    if @failed_read is some(reason) { fail Trouble.dispenser_failed_too(found, reason) }
    fail found
  }

  wait(sample_interval)
}

// Waits until a dose that went unanswered has begun, if it ever will. Until then, an idle dispenser
// and a still scale show nothing.
pub fn Rig.wait_for_late_dose(self) {
  claim if succeeds { wait(@grace) returned _ } else { fails :interrupted }

  wait(@grace)
}

fn wait(time: Duration) {
  if tasks.sleep(time) is not :woke { fail Trouble.interrupted }
}
