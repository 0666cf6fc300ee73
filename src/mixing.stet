// Takes a recipe from an empty container to a mixed batch. This file has a run's state and its main
// loop, and the parts have its steps.
part mixing/beginning, mixing/dosing, mixing/reweighing, mixing/terms

import system
import tasks
import ./batch { Batch, Portion, Reading, continues, has_same_contents, is_batch_of, is_credited }
import ./checkpoint { Checkpoint, Stage, can_be_at }
import ./dispenser { Dispenser }
import ./interrupts { Interrupts, real_cause }
import ./open_dose { OpenDose, has_seen_stray_pour, is_real_stray_pour, is_same_dose }
import ./plan { Finish, Supply }
import ./recipe { Mg, PositiveMg, Recipe }
import ./recorder { Recorder }
import ./rig { Occasion, Rig, Sample, Stamp }
import ./stops { Refusal, Stop, Trouble }
import ./tally { Tally }

// The options that say how to dose. They aren't saved, so a resume goes by its own.
pub data Policy {
  finish: Finish,
  is_scale_only: Bool,  // the dispenser only estimates its levels, so they can't check the scale
}

pub data Run {
  policy: Policy,
  batch: Batch,
  supply: Supply,
  tallies: List<Tally>,  // one for each of the batch's portions
  weighed_at: Stamp? = none,
  dry_doses: Int = 0,
  open: OpenDose? = none,
}

// Doses until the batch is mixed. If it fails, the batch has all that was weighed until then.
pub fn Run.dose_until_mixed(edit self, devices: Rig, edit file: Recorder, signals: Interrupts) {
  proved require can_be_saved(self) and @open is none and totals_agree(self, devices)
  claim can_be_saved(self) and (fails or @open is none)
  claim if succeeds { plan.is_mixed(@batch) and @batch.unexplained_mg == 0 }
  claim @batch.first_reading == old @batch.first_reading and continues(@batch, old @batch)

  // Nothing is dosed, rescued or finished once a pigment's totals are too far apart.
  claim before Run.dose(run, used, _, _) {
    run.policy == old @policy and totals_agree(run, devices) and totals_agree(run, used)
  }

  claim before Run.rescue(run, _) { run.policy == old @policy and totals_agree(run, devices) }
  claim if succeeds { @policy == old @policy and totals_agree(self, devices) }

  // It follows the plan, in what it pours and in when it says that the batch can't be saved.
  claim before Run.dose(_, _, index, mg) {
    last plan.next_step returned step and step == :dose(index, mg)
  }

  claim before plan.next_step(current, supply, finish) {
    keeps_up(current, supply, old self, devices) and finish == old @policy.finish
  }

  claim if fails :blocked(_) { last plan.next_step returned :blocked(_) }
  claim if fails :beyond_rescue(_, _) { plan.rescue failed _ }

  // Only a rescue enlarges the batch.
  claim plan.rescue returned _ or @batch.factor == old @batch.factor

  // However it ends, every dose has been weighed or is open, and only a failed weighing or a change
  // in the weight leaves the record behind the scale.
  claim if fails :unweighed(_, _, _) | :stray_pour(_, _) {
    @open is not none
  } else {
    is_every_dose_weighed()
      and (fails :unconfirmed(_) | :disturbed(_, _) or keeps_up(@batch, @supply, old self, devices))
  }

  claim before Rig.settle(_, _) { has_waited_for_late_doses() }
  claim if fails :stray_pour(_, _) { has_waited_for_late_doses() }

  // No decision goes by an older weight, or older canister levels, than the devices last gave.
  claim before plan.rescue(current, supply, _) { keeps_up(current, supply, old self, devices) }
  claim before Run.dose(run, _, _, _) { keeps_up(run.batch, run.supply, old self, devices) }

  claim before Dispenser.dose(_, pigment, mg) {
    if Rig.settle called {
      last Rig.settle returned settled
        and settled.status.remaining_mg.get(pigment) is some(left)
        and settled.status.min_dose_mg <= mg <= left
    } else {
      (old @supply).remaining_mg.get(pigment) is some(left)
        and old @supply.min_dose_mg <= mg <= left
    }
  }

  // Neither a rescue nor another dose comes between a dose and its weighing.
  claim before plan.rescue(_, _, _) { is_every_dose_weighed() }
  claim before Dispenser.dose(_, _, _) { is_every_dose_weighed() }

  // A gain is credited to the pigment that was last sent, by the settled reading that followed it.
  claim before Batch.record_dose(current, index, reading) {
    Dispenser.dose called and is_for_last_dose(current, index, reading)
  }

  // No dose follows an interrupt, or goes by a stale weighing.
  claim before Run.dose(run, _, _, _) {
    has_just_checked(run.weighed_at) and is_dated(run, old self)
  }

  // Every dose follows a save, and every save is for a dose.
  claim before Recorder.save(_, latest) { latest.stage is :open(_, _) }
  claim before Run.dose(run, _, index, mg) { is_saved_as_open(run, index, mg) }
  claim file.has_saved or (Recorder.save never returned _ and Dispenser.dose never called)

  loop {
    invariant file.has_saved or (Recorder.save never returned _ and Dispenser.dose never called)
    invariant keeps_up(@batch, @supply, old self, devices) and is_dated(self, old self)
    invariant is_every_dose_weighed() and has_waited_for_late_doses()
    invariant continues(@batch, old @batch)
    invariant totals_agree(self, devices)
    invariant plan.rescue returned _ or @batch.factor == old @batch.factor
    invariant can_be_saved(self) and @open is none

    match plan.next_step(@batch, @supply, @policy.finish) {
      :done => return
      :blocked(obstacle) => fail Stop.blocked(obstacle)
      :overshot(_) if @is_stale() => @weigh_again(devices)
      :overshot(index) => @rescue(index)
      :dose(index, mg) => {
        opened = @checkpoint(:open(index, mg))
        file.save(opened) catch e { fail Stop.unsaved(e) }
        if @weigh_until_fresh(devices, signals) is :changed { continue }
        @open = open_dose.of(opened, is_resumed: false)
        @dose(devices, index, mg)
      }
    }
  }
}

fn Run.rescue(edit self, index: Size) {
  require index < @batch.portions.size and @batch.portions[index].is_over()

  // The targets only change to ones that fit.
  claim identical(@supply, old @supply) and has_same_contents(@batch, old @batch)
  claim continues(@batch, old @batch) and @tallies == old @tallies
  claim if succeeds { plan.fits(@batch, @supply) } else { @batch == old @batch }
  claim if succeeds {
    plan.rescue returned _
  } else {
    plan.rescue failed _ and fails :beyond_rescue(_, _)
  }

  portion = copy @batch.portions[index]
  @batch = plan.rescue(@batch, @supply, index) catch obstacle {
    fail Stop.beyond_rescue(portion, obstacle)
  }

  pigment = system.unquoted_line(portion.ingredient.pigment)
  over_mg = portion.poured_mg - portion.target_mg
  Log.line("{pigment}: overshot by {over_mg} mg, so the batch grows to {@batch.target_mg()} mg")
}

pub fn Run.checkpoint(self, stage: Stage) -> Checkpoint {
  proved require can_be_saved(self) and can_be_at(@batch, stage)
  claim is_checkpoint_of(result, self) and result.stage == stage

  Checkpoint(@batch, @supply, @tallies, stage)
}

// What to save once the run has stopped.
pub fn Run.checkpoint_after(self, stop: Stop) -> Checkpoint {
  proved require can_be_saved(self)

  if stop is :stray_pour(dosed, other) { return @checkpoint(:stray_pour(dosed, other)) }
  if @open is some(open) { open.checkpoint() } else { @checkpoint(:between_doses) }
}

// What the container holds once the run has stopped, as far as it knows. The run's own batch leaves
// out a disturbance, which is thus never saved, and so a resume goes on once the container is back.
pub fn Run.contents_after(self, stop: Stop) -> Batch {
  var contents = @batch
  if stop is :disturbed(mg, _) { contents.record_unexplained(mg) }
  contents
}
