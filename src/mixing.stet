// Takes a recipe from an empty container to a finished batch.
part mixing/terms

import system
import tasks
import ./batch { Batch, Portion, Reading, continues, has_same_contents, is_batch_of, is_credited }
import ./checkpoint { Checkpoint, Stage, can_be_at }
import ./dispenser
import ./interrupts { Interrupts }
import ./open_dose { OpenDose, has_seen_stray_pour, is_real_stray_pour, is_same_dose }
import ./plan { Finish, Supply }
import ./recipe { Mg, PositiveMg, Recipe }
import ./recorder { Recorder }
import ./rig { Occasion, Rig, Sample, Stamp }
import ./stops { Refusal, Stop, Trouble }
import ./tally { Tally }

// After this many doses in a row that pour nothing, the nozzle or the network is taken for broken.
pub const max_dry_doses = 5

// The options that say how to dose. They aren't saved, so a resume goes by its own.
pub data Policy {
  finish: Finish,
  is_scale_only: Bool,  // the dispenser only estimates its levels, so they can't check the scale
}

pub data Run {
  policy: Policy,
  batch: Batch,
  supply: Supply,
  tallies: List<Tally>,  // one for each of the batch's portions
  weighed_at: Stamp? = none,
  dry_doses: Int = 0,
  open: OpenDose? = none,
}

// A read that was canceled fails as if its device hadn't answered.
fn real_cause(trouble: Trouble) -> Trouble {
  if tasks.is_canceled() { :interrupted } else { trouble }
}

// Checks that the recipe can be made, and weighs the empty container. It pours nothing.
pub fn start(devices: Rig, wanted: Recipe, policy: Policy) -> Run {
  claim if succeeds {
    is_batch_of(result.batch, wanted) and result.batch.first_reading.abs() <= devices.noise_mg
  }

  claim if succeeds {
    plan.fits(result.batch, result.supply) and result.batch.unexplained_mg == 0
  }

  claim if succeeds {
    result.batch.first_reading == result.batch.last_reading
      and has_latest_weight(result.batch, slack_mg: 0)
      and has_latest_levels(result.supply)
      and has_latest_time(result)
  }

  claim if succeeds {
    totals_agree(result, devices)
      and every totals in result.tallies { totals.credited_mg == 0 and totals.fallen_mg == 0 }
  }

  claim if succeeds {
    can_be_saved(result) and result.open is none and result.policy == policy
  }

  claim before Rig.settle(_) { Rig.wait_for_late_dose returned _ }

  sample = devices.weigh(:first) catch trouble { fail Refusal.no_reading(real_cause(trouble)) }

  // Whatever is in the container would be missing from the record, and from the room that's left.
  if sample.weight.mg.abs() > devices.noise_mg { fail Refusal.not_empty(sample.weight.mg) }

  run = Run {
    policy,
    batch: Batch.new(wanted, sample.weight.mg),
    supply: sample.status.supply(),
    tallies: List.filled(wanted.ingredients.size, Tally {}),
    weighed_at: sample.asked_at,
  }

  if plan.obstacle(run.batch, run.supply) is some(obstacle) { fail Refusal.impossible(obstacle) }
  run
}

// The run as it was saved. It has to `resume` before it can go on.
pub fn restore(saved: Checkpoint, policy: Policy) -> Run {
  claim is_checkpoint_of(saved, result) and result.dry_doses == 0 and result.policy == policy
  claim if saved.stage is :open(_, _) {
    result.open is some(open) and identical(open.saved, saved) and is_newly_open(open, result)
  } else {
    result.open is none
  }

  open = open_dose.of(saved, is_resumed: true)
  Run { policy, batch: saved.batch, supply: saved.supply, tallies: saved.tallies, open }
}

// Weighs a batch that was restored, and checks that it can go on. It pours nothing.
pub fn Run.resume(edit self, devices: Rig) {
  proved require can_be_saved(self)
  proved require if @open is some(open) {
    is_checkpoint_of(open.saved, self) and is_newly_open(open, self)
  }

  claim can_be_saved(self) and @dry_doses == old @dry_doses and @policy == old @policy
  claim @batch.first_reading == old @batch.first_reading and continues(@batch, old @batch)
  claim @batch.factor == old @batch.factor
  claim before Rig.settle(_) { Rig.wait_for_late_dose returned _ }
  claim if succeeds { totals_agree(self, devices) and @open is none }

  // With no open dose, only the levels change, and the weight has to be within the noise.
  claim if (old @open) is none { identical(@batch, old @batch) and @tallies == old @tallies }
  claim if not (fails Refusal) and not (fails Stop.stray_pour(_, _)) {
    has_latest_weight(@batch, devices.noise_mg)
      and has_latest_levels(@supply)
      and has_latest_time(self)
  }

  // An open dose is credited once, to its own pigment, with all of the gain since before it.
  claim if succeeds and (old @open)?.index is some(index) {
    has_latest_weight(@batch, slack_mg: 0)
      and last Rig.settle returned settled
      and @tallies.get(index) is some(totals)
      and is_tallied(totals, old self, index, settled)
      and is_credited(
        @batch.portions,
        old @batch.portions,
        index,
        max(settled.weight.mg - old @batch.last_reading + old @batch.unexplained_mg, 0),
      )
  }

  // That's unless any status shows a stray pour.
  claim if (old @open) is some(open) {
    not has_seen_stray_pour(open.highest, open.pigment) or fails Stop.stray_pour(_, _)
  }

  // The harm would be a batch lost to a false stray pour. The canister that's named really fell.
  claim if fails Stop.stray_pour(dosed, other) {
    is_real_stray_pour(old @open, dosed, other) and @open is not none
  }

  // Or else it stays open, as it was, and nothing is credited.
  claim if @open is not none {
    is_same_dose(@open, old @open) and @batch.portions == old @batch.portions
  }

  sample = devices.weigh_and_watch(:first, edit @open) catch Trouble(trouble) {
    fail Refusal.no_reading(real_cause(trouble))
  }

  if @open is some(open) {
    (index, mg) = (open.index, open.mg)
    poured_mg = @credit_dose(devices, index, sample, needs_level: not @policy.is_scale_only)
    log_dose(@batch.portions[index].ingredient.pigment, mg, poured_mg)
  } else if not @confirm(devices, sample) {
    fail Refusal.weight_changed(sample.weight.mg, @batch.last_reading)
  }

  @check_totals(devices)
}

// Goes on by a sample's levels, if its weight is within the noise of the batch's. The batch's
// weight stands, so the difference goes into the next dose's gain.
fn Run.confirm(edit self, devices: Rig, sample: Sample) -> Bool {
  if (sample.weight.mg - @batch.last_reading).abs() > devices.noise_mg { return false }
  @supply = sample.status.supply()
  @weighed_at = sample.asked_at
  true
}

fn Run.is_stale(self) -> Bool { @weighed_at is not some(stamp) or stamp.is_stale() }

// Checks that the container is as it was before the run was held up.
fn Run.weigh_again(edit self, devices: Rig) {
  claim if succeeds {
    has_latest_weight(@batch, devices.noise_mg)
      and has_latest_levels(@supply)
      and has_latest_time(self)
  } else {
    fails :unconfirmed(_) | :disturbed(_, _)
  }

  claim identical(self, Run { ..old self, supply: @supply, weighed_at: @weighed_at })

  sample = devices.weigh(:usual) catch trouble { fail Stop.unconfirmed(real_cause(trouble)) }
  if not @confirm(devices, sample) { fail Stop.disturbed(sample.weight.mg, @batch.last_reading) }
}

// Saves a stray pour, and then tries to weigh it for the table. None of it is credited.
pub fn Run.save_and_weigh_stray_pour(edit self, devices: Rig, stop: Stop, edit file: Recorder) {
  proved require can_be_saved(self) and stop is :stray_pour(_, _)
  claim @batch.portions == old @batch.portions

  // The run may be killed while it waits. If this fails, its last save tries again, and reports it.
  file.save(@last_checkpoint(copy stop)) catch _ {}

  sample = {
    if @open is some(open) and open.is_resumed {
      // A resume can see a stray pour before it has waited for a late dose. It has sent nothing
      // itself, so Ctrl-C stops it at once, as in any run's first weighing.
      devices.weigh(:dose_may_be_late)
    } else {
      // This run sent the dose, so it has waited for it already, and weighs it even after Ctrl-C.
      tasks.uncanceled(forever, () => devices.weigh(:usual))
    }
  } catch _ {
    return  // The stray pour is still the reason to report.
  }

  @batch.record_unexplained(sample.weight.mg)
}

// An earlier run may have had --scale-only, or more --noise.
fn Run.check_totals(self, devices: Rig) {
  proved require @tallies.size == @batch.portions.size
  claim succeeds == totals_agree(self, devices)

  for index, portion in @batch.portions {
    if @do_totals_differ(index, devices) {
      fail Stop.totals_differ(portion.ingredient.pigment, @tallies[index])
    }
  }
}

fn Run.do_totals_differ(self, index: Size, devices: Rig) -> Bool {
  allowed_mg = @batch.portions[index].ingredient.tolerance_mg + devices.noise_mg
  not @policy.is_scale_only and @tallies[index].gap_mg() > allowed_mg
}

// Doses until the batch is mixed. If it fails, the batch has all that was weighed until then.
pub fn Run.dose_until_mixed(edit self, devices: Rig, edit file: Recorder, signals: Interrupts) {
  proved require can_be_saved(self) and @open is none and totals_agree(self, devices)
  claim can_be_saved(self) and (fails or @open is none)
  claim if succeeds { plan.is_mixed(@batch) and @batch.unexplained_mg == 0 }
  claim @batch.first_reading == old @batch.first_reading and continues(@batch, old @batch)

  // Nothing is dosed, rescued or finished once a pigment's totals are too far apart.
  claim before Run.dose(run, used, _, _) {
    run.policy == old @policy and totals_agree(run, devices) and totals_agree(run, used)
  }

  claim before Run.rescue(run, _) { run.policy == old @policy and totals_agree(run, devices) }
  claim if succeeds { @policy == old @policy and totals_agree(self, devices) }

  // It follows the plan, in what it pours and in when it says that the batch can't be saved.
  claim before Run.dose(_, _, index, mg) {
    last plan.next_step returned step and step == :dose(index, mg)
  }

  claim before plan.next_step(current, supply, finish) {
    keeps_up(current, supply, old self, devices) and finish == old @policy.finish
  }

  claim if fails :blocked(_) { last plan.next_step returned :blocked(_) }
  claim if fails :beyond_rescue(_, _) { plan.rescue failed _ }

  // Only a rescue enlarges the batch.
  claim plan.rescue returned _ or @batch.factor == old @batch.factor

  // However it ends, every dose has been weighed or is open, and only a failed weighing or a change
  // in the weight leaves the record behind the scale.
  claim if fails :unweighed(_, _, _) | :stray_pour(_, _) {
    @open is not none
  } else {
    is_every_dose_weighed()
      and (fails :unconfirmed(_) | :disturbed(_, _) or keeps_up(@batch, @supply, old self, devices))
  }

  claim before Rig.settle(_, _) { has_waited_for_late_doses() }
  claim if fails :stray_pour(_, _) { has_waited_for_late_doses() }

  // No decision goes by an older weight, or older canister levels, than the devices last gave.
  claim before plan.rescue(current, supply, _) { keeps_up(current, supply, old self, devices) }
  claim before Run.dose(run, _, _, _) { keeps_up(run.batch, run.supply, old self, devices) }

  claim before dispenser.Dispenser.dose(_, pigment, mg) {
    if Rig.settle called {
      last Rig.settle returned settled
        and settled.status.remaining_mg.get(pigment) is some(left)
        and settled.status.min_dose_mg <= mg <= left
    } else {
      (old @supply).remaining_mg.get(pigment) is some(left)
        and old @supply.min_dose_mg <= mg <= left
    }
  }

  // Neither a rescue nor another dose comes between a dose and its weighing.
  claim before plan.rescue(_, _, _) { is_every_dose_weighed() }
  claim before dispenser.Dispenser.dose(_, _, _) { is_every_dose_weighed() }

  // No dose follows an interrupt, or goes by a stale weighing.
  claim before Run.dose(run, _, _, _) {
    has_just_checked(run.weighed_at) and is_dated(run, old self)
  }

  // Every dose follows a save.
  claim before Run.dose(run, _, index, mg) { is_saved_as_open(run, index, mg) }
  claim file.has_saved or (Recorder.save never returned _ and dispenser.Dispenser.dose never called)

  loop {
    invariant file.has_saved
      or (Recorder.save never returned _ and dispenser.Dispenser.dose never called)
    invariant keeps_up(@batch, @supply, old self, devices) and is_dated(self, old self)
    invariant is_every_dose_weighed() and has_waited_for_late_doses()
    invariant continues(@batch, old @batch)
    invariant totals_agree(self, devices)
    invariant plan.rescue returned _ or @batch.factor == old @batch.factor
    invariant can_be_saved(self) and @open is none

    match plan.next_step(@batch, @supply, @policy.finish) {
      :done => return
      :blocked(obstacle) => fail Stop.blocked(obstacle)
      :overshot(_) if @is_stale() => @weigh_again(devices)
      :overshot(index) => @rescue(index)
      :dose(index, mg) => {
        opened = @checkpoint(:open(index, mg))
        file.save(opened) catch e { fail Stop.unsaved(e) }
        if @weigh_until_fresh(devices, signals) is :changed { continue }
        @open = open_dose.of(opened, is_resumed: false)

        // A dose that has been sent is weighed even after Ctrl-C, so that the record is complete.
        tasks.uncanceled(forever, () => @dose(devices, index, mg))
      }
    }
  }
}

type Levels = unchanged | changed

// The last step before a dose. It stops at a signal, and weighs again for as long as the weighing
// is stale, which may take minutes. The dose has to be planned and saved again if the levels have
// changed. If every dose were, a slow disk could keep each weighing stale.
fn Run.weigh_until_fresh(edit self, devices: Rig, signals: Interrupts) -> Levels {
  claim succeeds or fails :interrupted | :unconfirmed(_) | :disturbed(_, _)
  claim identical(self, Run { ..old self, supply: @supply, weighed_at: @weighed_at })
  claim if succeeds or fails :interrupted {
    keeps_up(@batch, @supply, old self, devices) and is_dated(self, old self)
  }

  claim if succeeds and result is :unchanged {
    @supply == old @supply
      and has_checked(@weighed_at)
      and after Rig.settle(_, _) returned _ { has_checked(@weighed_at) }
  }

  loop {
    // It only comes round again if a new weighing found the same weight and levels.
    invariant keeps_up(@batch, @supply, old self, devices) and is_dated(self, old self)
    invariant @supply == old @supply

    if signals.have_come() { fail Stop.interrupted }
    if not @is_stale() { return :unchanged }

    earlier = copy @supply
    @weigh_again(devices)
    if @supply != earlier { return :changed }
  }
}

fn Run.checkpoint(self, stage: Stage) -> Checkpoint {
  proved require can_be_saved(self) and can_be_at(@batch, stage)
  claim is_checkpoint_of(result, self) and result.stage == stage

  Checkpoint(@batch, @supply, @tallies, stage)
}

// What to save once the run has ended, with this stop or with the batch mixed.
pub fn Run.last_checkpoint(self, stop: Stop?) -> Checkpoint {
  proved require can_be_saved(self)
  proved require if stop is none { plan.is_mixed(@batch) and @batch.unexplained_mg == 0 }

  reason = stop else return @checkpoint(:mixed)
  if reason is :stray_pour(dosed, other) { return @checkpoint(:stray_pour(dosed, other)) }

  if @open is some(open) { open.checkpoint() } else { @checkpoint(:between_doses) }
}

fn Run.rescue(edit self, index: Size) {
  require index < @batch.portions.size and @batch.portions[index].is_over()

  // The targets only change to ones that fit.
  claim identical(@supply, old @supply) and has_same_contents(@batch, old @batch)
  claim continues(@batch, old @batch) and @tallies == old @tallies
  claim if succeeds { plan.fits(@batch, @supply) } else { @batch == old @batch }
  claim if succeeds {
    plan.rescue returned _
  } else {
    plan.rescue failed _ and fails :beyond_rescue(_, _)
  }

  portion = copy @batch.portions[index]
  @batch = plan.rescue(@batch, @supply, index) catch obstacle {
    fail Stop.beyond_rescue(portion, obstacle)
  }

  pigment = system.unquoted_line(portion.ingredient.pigment)
  over_mg = portion.poured_mg - portion.target_mg
  Log.line("{pigment}: overshot by {over_mg} mg, so the batch grows to {@batch.target_mg()} mg")
}

fn Run.dose(edit self, devices: Rig, index: Size, mg: PositiveMg) {
  proved require plan.is_safe_dose(@batch, @supply, index, mg) and totals_agree(self, devices)
  proved require @open is some(open) and open.index == index and is_newly_open(open, self)
  claim before dispenser.Dispenser.dose(_, asked, asked_mg) {
    asked == (old @batch).portions[index].ingredient.pigment and asked_mg == mg
  }

  claim @batch.first_reading == old @batch.first_reading and continues(@batch, old @batch)
  claim @batch.factor == old @batch.factor

  // The dose stays open if, and only if, it couldn't be weighed or credited.
  claim @tallies.size == old @tallies.size
  claim if succeeds or fails :stalled(_, _) {
    @open is none and (@batch.unexplained_mg == 0 or @batch.portions == old @batch.portions)
  } else {
    is_same_dose(@open, old @open)
  }

  // Whether the batch can be saved is for the plan to say.
  claim not (fails :blocked(_)) and not (fails :beyond_rescue(_, _))

  // One dose is sent, and its pigment is the only one that's credited.
  claim dispenser.Dispenser.dose.calls.size == 1
  claim every at, portion in old @batch.portions {
    at == index or @batch.portions.get(at) == portion
  }

  // If any status shows a stray pour, it stops, and nothing is credited.
  claim if (old @open) is some(open) {
    not has_seen_stray_pour(open.highest, open.pigment) or fails :stray_pour(_, _)
  }

  claim if fails :stray_pour(_, _) { @batch.portions == old @batch.portions }

  // The harm would be a batch lost to a false stray pour. The canister that's named really fell.
  claim if fails :stray_pour(dosed, other) { is_real_stray_pour(old @open, dosed, other) }

  // Answered or not, the dose goes in its own pigment's totals.
  claim if succeeds {
    totals_agree(self, devices)
      and last Rig.settle returned settled
      and is_tallied(@tallies[index], old self, index, settled)
  }

  claim every at, totals in old @tallies { at == index or @tallies.get(at) == totals }

  claim fails :unweighed(_, _, _) or has_waited_for_late_doses()

  // Every settled reading goes in the record, even one that stops the batch.
  claim Rig.settle.calls.size <= 1
  claim Rig.settle never returned _
    or (has_latest_weight(@batch, slack_mg: 0) and has_latest_levels(@supply))
  claim if not (fails :unweighed(_, _, _)) and not (fails :stray_pour(_, _)) {
    is_every_dose_weighed() and has_latest_time(self)
  }

  pigment = copy @batch.portions[index].ingredient.pigment
  reply = devices.dispenser.dose(pigment, mg)
  if reply is :unanswered(reason) {
    shown = system.unquoted_line(pigment)
    Log.line("{shown}: a dose of {mg} mg went unanswered ({system.unquoted_line(reason)})")
  }

  occasion: Occasion = if reply is :finished { :usual } else { :dose_may_be_late }
  sample = devices.weigh_and_watch(occasion, edit @open) catch Trouble(trouble) {
    fail Stop.unweighed(pigment, mg, trouble)
  }

  poured_mg = @credit_dose(devices, index, sample, needs_level: false)
  log_dose(pigment, mg, poured_mg)

  is_stuck = is_dry(mg, poured_mg, devices.noise_mg) and @batch.portions[index].is_short()
  @dry_doses = if is_stuck { @dry_doses + 1 } else { 0 }
  if @dry_doses >= max_dry_doses { fail Stop.stalled(pigment, reply) }
}

fn log_dose(pigment: Str, asked_mg: PositiveMg, poured_mg: Int) {
  Log.line("{system.unquoted_line(pigment)}: asked for {asked_mg} mg, weighed {poured_mg} mg")
}

// A gain within the noise doesn't show that anything came out, unless the dose was about that
// small.
fn is_dry(asked_mg: PositiveMg, gain_mg: Int, noise_mg: Mg) -> Bool {
  gain_mg == 0 or (gain_mg <= noise_mg and gain_mg < asked_mg / 2)
}

// Records the sample that followed a dose, and returns what the dose poured. It fails if something
// other than the dose changed the weight, or the canister doesn't bear the scale out, since the
// amounts aren't known after that. With `needs_level`, a canister that was refilled or removed
// doesn't bear it out either.
fn Run.credit_dose(edit self, devices: Rig, index: Size, sample: Sample, needs_level: Bool) -> Int {
  require index < @batch.portions.size and index < @tallies.size

  claim if succeeds {
    is_credited(@batch.portions, old @batch.portions, index, result)
      and -devices.noise_mg <= @batch.unexplained_mg <= 0
      and (result == 0 or @batch.unexplained_mg == 0)
      and (result != 0 or @batch.portions == old @batch.portions)
  }

  // Unless the weight fell, the dose is tallied. It then stops if, and only if, the totals are too
  // far apart, and earlier credits stay as they were.
  claim if not (fails :weight_fell(_)) {
    is_tallied(@tallies[index], old self, index, sample)
      and (fails :totals_differ(_, _))
        != (@policy.is_scale_only or are_close(@tallies[index], @batch.portions[index], devices))
  }

  claim if fails { @batch.portions == old @batch.portions }
  claim if fails { identical(@open, old @open) } else { @open is none }

  pigment = copy @batch.portions[index].ingredient.pigment
  earlier = replace(edit @supply, sample.status.supply())
  @weighed_at = sample.asked_at
  excess_mg = @batch.excess_mg(sample.weight.mg)
  if excess_mg < -devices.noise_mg {
    @batch.record_unexplained(sample.weight.mg)
    fail Stop.weight_fell(-excess_mg)
  }

  is_added = @tallies[index].add_dose(
    max(excess_mg, 0),
    earlier.remaining_mg.get(pigment),
    @supply.remaining_mg.get(pigment),
  )
  if @do_totals_differ(index, devices) {
    @batch.record_unexplained(sample.weight.mg)
    fail Stop.totals_differ(pigment, @tallies[index])
  }

  if needs_level and not is_added {
    @batch.record_unexplained(sample.weight.mg)
    fail Stop.canister_changed(pigment)
  }

  @open = none
  @batch.record_dose(index, sample.weight.mg)
}
