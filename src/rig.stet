// The dispenser and the scale together, and how to get a reading that can be trusted.
import sockets
import tasks
import ./dispenser { Dispenser, Status }
import ./open_dose { OpenDose, has_only_real_levels, is_real_stray_pour, is_same_dose, is_watched }
import ./patience { Patience, Timer }
import ./recipe { Mg }
import ./scale { Scale, Weight }
import ./stops { Stop, Trouble }

// A scale can still call its old reading stable as the pigment lands, so one sample isn't enough.
const samples_to_settle = 3
const sample_interval = 500ms

// No dose goes by an older weighing.
const max_age = 10s

pub data Rig {
  dispenser: Dispenser,
  scale: Scale,
  noise_mg: Mg,
  patience: Patience,
  grace: Duration,
}

pub data Sample { status: Status, weight: Weight, asked_at: Stamp }

// A time by both clocks. One stands still while the computer sleeps, and the other can be set back.
pub data Stamp { monotonic: MonotonicTime, wall: Moment }

pub fn Stamp.is_stale(self) -> Bool {
  claim result or (last Clock.monotonic returned now and now - @monotonic <= 10s)

  Clock.now() - @wall > max_age or Clock.monotonic() - @monotonic > max_age
}

// When a weighing is taken, which decides what has to come before it.
pub type Occasion =
  | first             // The addresses are untried, and a killed run's dose may be on its way.
  | dose_may_be_late  // A dose wasn't answered, and may still begin.
  | usual

// Weighs the container while no dose is open.
pub fn Rig.weigh(self, occasion: Occasion) -> Sample {
  var open: OpenDose? = none
  @weigh_and_watch(occasion, edit open) catch Stop(_) { panic("a stray pour needs an open dose") }
}

// Weighs the container, and shows every status to the dose that's open, if there is one. That fails
// with a Stop at a stray pour.
pub fn Rig.weigh_and_watch(self, occasion: Occasion, edit open: OpenDose?) -> Sample {
  claim if succeeds {
    last Rig.settle(used) returned settled
      and used.noise_mg == @noise_mg
      and identical(result, settled)
  }

  // It fails with a stray pour if, and only if, a status shows one.
  claim if fails Stop(stop) { is_real_stray_pour(stop, old open) }
  claim fails Stop(_) or is_watched(open, old open)
  claim is_same_dose(open, old open)

  // A wrong address is reported at once, and not when patience runs out.
  if occasion is :first { _ = @sample(edit open) }
  if occasion is :first | :dose_may_be_late { @wait_for_late_dose() }
  @settle(edit open)
}

fn Rig.sample(self, edit open: OpenDose?) -> Sample {
  claim if succeeds { last Scale.read returned weight and weight == result.weight }
  claim if succeeds {
    last Dispenser.status returned status and identical(status, result.status)
  }

  claim if fails Stop(stop) { is_real_stray_pour(stop, old open) }
  claim fails Stop(_) or is_watched(open, old open)
  claim is_same_dose(open, old open)
  claim has_only_real_levels(open, old open)

  // An idle dispenser only vouches for a weight that's read afterward.
  claim before Scale.read(_) { Dispenser.status returned _ }

  asked_at = Stamp { monotonic: Clock.monotonic(), wall: Clock.now() }
  status = @dispenser.status() catch e { fail Trouble.dispenser_failed(e.operator_message()) }
  if edit open is some(dose) { dose.watch(status) }
  weight = @scale.read() catch e { fail Trouble.scale_failed(e.operator_message()) }
  Sample { status, weight, asked_at }
}

// Whether nothing was pouring or moving in any of these samples, and their weights agree.
spec fn show_rest(samples: [Sample], noise_mg: Int) -> Bool {
  every sample in samples {
    sample.weight.is_stable
      and not sample.status.is_busy
      and every other in samples { sample.weight.mg - other.weight.mg <= noise_mg }
  }
}

// Whether nothing was pouring or moving in the last few of these consecutive samples.
fn is_at_rest(samples: [Sample], noise_mg: Mg) -> Bool {
  claim result == (samples.size >= 3 and show_rest(samples[samples.size - 3..], noise_mg))

  recent = samples.last_items(samples_to_settle)
  recent.size == samples_to_settle
    and recent.all(sample => not sample.status.is_busy)
    and is_steady(recent, noise_mg)
}

fn is_steady(samples: [Sample], noise_mg: Mg) -> Bool {
  samples.all(sample => sample.weight.is_stable)
    and samples.all(a => samples.all(b => a.weight.mg - b.weight.mg <= noise_mg))
}

// Waits until the dispenser is idle and the scale has settled, and returns the last sample.
fn Rig.settle(self, edit open: OpenDose?) -> Sample {
  claim if succeeds { result.weight.is_stable and not result.status.is_busy }

  // It took three samples in a row that show rest, with no failed one between them.
  claim if succeeds {
    polls = Rig.sample.calls
    polls.size >= 3
      and polls[polls.size - 3].result is some(first)
      and polls[polls.size - 2].result is some(second)
      and polls[polls.size - 1].result is some(third)
      and show_rest([first, second, third], @noise_mg)
      and identical(result, third)
  }

  // Samples are at least half a second apart, which gives the scale time to notice a pour.
  claim before Rig.sample(_) {
    after Rig.sample(_) returned _ {
      any wait(time) returned _ { time >= 500ms }
    }
  }

  claim if succeeds { last Scale.read returned weight and weight == result.weight }
  claim if succeeds {
    last Dispenser.status returned status and identical(status, result.status)
  }

  claim if fails Stop(stop) { is_real_stray_pour(stop, old open) }
  claim fails Stop(_) or is_watched(open, old open)
  claim is_same_dose(open, old open)

  sockets.receive_signals([:cont], pauses => @poll(edit open, pauses))
}

fn Rig.poll(self, edit open: OpenDose?, pauses: sockets.SignalQueue) -> Sample {
  var recent = List<Sample>(), timer = Timer.start(@patience)
  var failed_status: Text? = none  // why the dispenser last couldn't be read
  loop {
    invariant recent.size <= 3 and recent.size <= Rig.sample.calls.size
    invariant every at, kept in recent {
      Rig.sample.calls[Rig.sample.calls.size - recent.size + at].result is some(taken)
        and identical(taken, kept)
    }

    invariant is_watched(open, old open)
    invariant has_only_real_levels(open, old open)

    trouble: Trouble? = {
      sample = @sample(edit open)
      if recent.size == samples_to_settle { _ = recent.remove(0) }
      recent.push(sample)
      if is_at_rest(recent, @noise_mg) { return sample }

      if sample.status.is_busy { timer.see_pour(sample.weight.mg) }
      unrest(recent, @noise_mg)
    } catch Trouble(failure) {
      recent.clear()
      failure
    }

    // A sample with no trouble is on the way to a weighing, and never ends the wait. Nor does one
    // that was paused, since the pause itself may have made a read time out.
    match (timer.check(pauses), trouble) {
      (:run_out, some(found)) => fail blame(found, failed_status)
      (:running, some(:dispenser_failed(reason))) => failed_status = reason
      else => {}
    }

    wait(sample_interval)
  }
}

// What keeps these samples from settling, or none if there are just too few of them.
fn unrest(samples: [Sample], noise_mg: Mg) -> Trouble? {
  if samples.last() is some(latest) and latest.status.is_busy { return :still_pouring }
  if is_steady(samples, noise_mg) { none } else { :still_moving }
}

// The reason to give when patience runs out: the last sample's, and any status that had failed.
fn blame(latest: Trouble, failed_status: Text?) -> Trouble {
  if latest is :dispenser_failed(_) { return latest }
  if failed_status is some(reason) { :dispenser_failed_too(latest, reason) } else { latest }
}

// Waits until a dose that went unanswered has begun, if it ever will. Until then, an idle dispenser
// and a still scale show nothing.
fn Rig.wait_for_late_dose(self) {
  claim if succeeds { wait(@grace) returned _ } else { fails :interrupted }

  wait(@grace)
}

fn wait(time: Duration) {
  if tasks.sleep(time) is not :woke { fail Trouble.interrupted }
}
