// The terms that the claims about a run are written in. None of this is built into the program.
part of mixing

// ## The latest weighing, which gives a weight, the canisters' levels and a time

// Whether a batch's weight is within `slack_mg` of the latest weighing's.
pub spec fn has_latest_weight(batch: Batch, slack_mg: Int) -> Bool {
  last Rig.settle returned settled and (settled.weight.mg - batch.last_reading).abs() <= slack_mg
}

// After a resume, or after weighing again, and until the next dose, the old weight may stand for
// one that's within the noise. Otherwise it has to be exact.
pub spec fn allowed_slack_mg(devices: Rig) -> Int {
  was_resumed = restore returned _ and Dispenser.dose never called
  was_weighed_again = Run.weigh_again returned _
    and after Dispenser.dose(_, _, _) returned _ { Run.weigh_again returned _ }
  if was_resumed or was_weighed_again { devices.noise_mg } else { 0 }
}

pub spec fn has_latest_levels(supply: Supply) -> Bool {
  last Rig.settle returned settled
    and supply.min_dose_mg == settled.status.min_dose_mg
    and identical(supply.remaining_mg, settled.status.remaining_mg)
}

pub spec fn has_latest_time(run: Run) -> Bool {
  last Rig.settle returned settled and run.weighed_at == settled.asked_at
}

// A claim can't see a weighing from before its function began. So this asks for the latest weight
// and levels if the function has weighed or dosed, and otherwise for those that it began with.
spec fn keeps_up(batch: Batch, supply: Supply, began: Run, devices: Rig) -> Bool {
  (Rig.settle never called
      and Dispenser.dose never called
      and batch.last_reading == began.batch.last_reading
      and identical(supply, began.supply))
    or (has_latest_weight(batch, allowed_slack_mg(devices)) and has_latest_levels(supply))
}

// ## Weighing every dose

pub spec fn is_every_dose_weighed() -> Bool {
  after Dispenser.dose(_, _, _) returned _ { Rig.settle returned _ }
}

pub spec fn has_waited_for_late_doses() -> Bool {
  after Dispenser.dose(_, _, _) returned :unanswered(_) { Rig.wait_for_late_dose returned _ }
}

// Whether a credit is for the portion that was last sent, by the settled reading that followed it.
pub spec fn is_for_last_dose(current: Batch, index: Int, reading: Int) -> Bool {
  was_last_sent(current, index)
    and last Rig.settle returned settled
    and reading == settled.weight.mg
    and is_every_dose_weighed()
}

// Whether the last dose was of this portion. If this run has sent none, that's the open one.
spec fn was_last_sent(current: Batch, index: Int) -> Bool {
  if Dispenser.dose called {
    last Dispenser.dose(_, pigment, _) returned _
      and current.portions.get(index) is some(portion)
      and portion.ingredient.pigment == pigment
  } else {
    last restore(saved) returned _ and saved.stage is :open(at, _) and at == index
  }
}

// ## The last check before a dose

// Whether the run has found that no signal has come, and that this weighing isn't stale.
spec fn has_checked(weighed_at: Stamp?) -> Bool {
  last Interrupts.have_come returned false
    and last Stamp.is_stale(stamp) returned false
    and weighed_at == stamp
}

// Whether it has, since all that can hold it up: a weighing, a line of the log and a save.
pub spec fn has_just_checked(weighed_at: Stamp?) -> Bool {
  has_checked(weighed_at)
    and after Rig.settle(_, _) returned _ { has_checked(weighed_at) }
    and after Log.line(_) returned _ { has_checked(weighed_at) }
    and after Recorder.save(_, _) returned _ { has_checked(weighed_at) }
}

// Whether a run knows when its latest weighing was, or is as it began if there has been none.
spec fn is_dated(run: Run, began: Run) -> Bool {
  if Rig.settle called { has_latest_time(run) } else { run.weighed_at == began.weighed_at }
}

// ## Saving

// Whether a run that stopped now would have a checkpoint to save.
pub spec fn can_be_saved(run: Run) -> Bool {
  run.tallies.size == run.batch.portions.size
    and (run.open is not none or can_be_at(run.batch, :between_doses))
    and every portion in run.batch.portions { portion.target_mg >= portion.ingredient.mg }
}

pub spec fn is_checkpoint_of(saved: Checkpoint, run: Run) -> Bool {
  identical(saved.batch, run.batch)
    and identical(saved.supply, run.supply)
    and identical(saved.tallies, run.tallies)
}

// Whether a dose is saved as open, with all that the run knew before it.
pub spec fn is_saved_as_open(run: Run, index: Int, mg: Int) -> Bool {
  last Recorder.save(_, latest) returned _
    and latest.stage is :open(at, saved_mg)
    and at == index
    and saved_mg == mg
    and identical(latest.batch, run.batch)
    and run.supply == latest.supply
    and identical(latest.tallies, run.tallies)
    and run.open is some(open)
    and identical(open.saved, latest)
}

// Whether an open dose is for the run's batch, and still goes by just the run's levels.
spec fn is_newly_open(open: OpenDose, run: Run) -> Bool {
  identical(open.saved.batch, run.batch) and open.highest == run.supply
}

// ## The scale against the canisters

// Whether every pigment's two totals are within its tolerance plus the noise, if they have to be.
pub spec fn totals_agree(run: Run, devices: Rig) -> Bool {
  run.tallies.size == run.batch.portions.size
    and (run.policy.is_scale_only
      or every at, portion in run.batch.portions { are_close(run.tallies[at], portion, devices) })
}

spec fn are_close(totals: Tally, portion: Portion, devices: Rig) -> Bool {
  allowed_mg = portion.ingredient.tolerance_mg + devices.noise_mg
  -allowed_mg <= totals.credited_mg - totals.fallen_mg <= allowed_mg
}

// Whether `totals` are those that a portion had `earlier`, plus the dose that ended in this sample.
spec fn is_tallied(totals: Tally, earlier: Run, index: Int, sample: Sample) -> Bool {
  portion = earlier.batch.portions.get(index) else return false
  began = earlier.tallies.get(index) else return false
  had = earlier.supply.remaining_mg.get(portion.ingredient.pigment) else return totals == began
  left = sample.status.remaining_mg.get(portion.ingredient.pigment) else return totals == began
  if left > had { return totals == began }

  gain_mg = sample.weight.mg - earlier.batch.last_reading
  totals.credited_mg == began.credited_mg + max(gain_mg + earlier.batch.unexplained_mg, 0)
    and totals.fallen_mg == began.fallen_mg + had - left
}
