// Sends one dose, weighs it, and decides what it's credited with.
part of mixing

// After this many doses in a row that pour nothing, the nozzle or the network is taken for broken.
pub const max_dry_doses = 5

fn Run.dose(edit self, devices: Rig, index: Size, mg: PositiveMg) {
  proved require plan.is_safe_dose(@batch, @supply, index, mg) and totals_agree(self, devices)
  proved require @open is some(open) and open.index == index and is_newly_open(open, self)
  proved require can_be_saved(self)
  claim before Dispenser.dose(_, asked, asked_mg) {
    asked == (old @batch).portions[index].ingredient.pigment and asked_mg == mg
  }

  claim @batch.first_reading == old @batch.first_reading and continues(@batch, old @batch)
  claim @batch.factor == old @batch.factor and @policy == old @policy and can_be_saved(self)

  // The dose stays open if, and only if, it couldn't be weighed or credited.
  claim @tallies.size == old @tallies.size
  claim if succeeds or fails :stalled(_, _) {
    @open is none and (@batch.unexplained_mg == 0 or @batch.portions == old @batch.portions)
  } else {
    is_same_dose(@open, old @open)
  }

  // Whether the batch can be saved is for the plan to say.
  claim not (fails :blocked(_)) and not (fails :beyond_rescue(_, _))

  // One dose is sent, and its pigment is the only one that's credited.
  claim Dispenser.dose.calls.size == 1
  claim every at, portion in old @batch.portions {
    at == index or @batch.portions.get(at) == portion
  }

  // If any status shows a stray pour, it stops, and nothing is credited.
  claim if (old @open) is some(open) {
    not has_seen_stray_pour(open.highest, open.pigment) or fails :stray_pour(_, _)
  }

  claim if fails :stray_pour(_, _) { @batch.portions == old @batch.portions }

  // The harm would be a batch lost to a false stray pour. The canister that's named really fell.
  claim if fails Stop(stop) and stop is :stray_pour(_, _) { is_real_stray_pour(stop, old @open) }

  // Answered or not, the dose goes in its own pigment's totals.
  claim if succeeds {
    totals_agree(self, devices)
      and last Rig.settle returned settled
      and is_tallied(@tallies[index], old self, index, settled)
  }

  claim every at, totals in old @tallies { at == index or @tallies.get(at) == totals }

  // Even a stray pour only ends the dose once a late pour has been waited for.
  claim fails :unweighed(_, _, _) or has_waited_for_late_doses()

  // Every settled reading goes in the record, even one that stops the batch.
  claim Rig.settle.calls.size <= 1
  claim Rig.settle never returned _
    or (has_latest_weight(@batch, slack_mg: 0) and has_latest_levels(@supply))
  claim if not (fails :unweighed(_, _, _)) and not (fails :stray_pour(_, _)) {
    is_every_dose_weighed() and has_latest_time(self)
  }

  // A dose that has been sent is weighed even after Ctrl-C, so that the record is complete.
  tasks.uncanceled(forever, () => @send_and_weigh(devices, index, mg))
}

fn Run.send_and_weigh(edit self, devices: Rig, index: Size, mg: PositiveMg) {
  pigment = copy @batch.portions[index].ingredient.pigment
  reply = devices.dispenser.dose(pigment, mg)
  if reply is :unanswered(reason) {
    shown = system.unquoted_line(pigment)
    Log.line("{shown}: a dose of {mg} mg went unanswered ({system.unquoted_line(reason)})")
  }

  occasion: Occasion = if reply is :finished { :usual } else { :dose_may_be_late }
  sample = devices.weigh_and_watch(occasion, edit @open) catch Trouble(trouble) {
    fail Stop.unweighed(pigment, mg, trouble)
  }

  poured_mg = @credit_dose(devices, index, sample, needs_level: false)
  log_dose(pigment, mg, poured_mg)

  is_stuck = is_dry(mg, poured_mg, devices.noise_mg) and @batch.portions[index].is_short()
  @dry_doses = if is_stuck { @dry_doses + 1 } else { 0 }
  if @dry_doses >= max_dry_doses { fail Stop.stalled(pigment, reply) }
}

fn log_dose(pigment: Str, asked_mg: PositiveMg, poured_mg: Int) {
  Log.line("{system.unquoted_line(pigment)}: asked for {asked_mg} mg, weighed {poured_mg} mg")
}

// A gain within the noise doesn't show that anything came out, unless the dose was about that
// small.
fn is_dry(asked_mg: PositiveMg, gain_mg: Int, noise_mg: Mg) -> Bool {
  gain_mg == 0 or (gain_mg <= noise_mg and gain_mg < asked_mg / 2)
}

// Records the sample that followed a dose, and returns what the dose poured. It fails if something
// other than the dose changed the weight, or the canister doesn't bear the scale out, since the
// amounts aren't known after that. With `needs_level`, a canister that was refilled or removed
// doesn't bear it out either.
fn Run.credit_dose(edit self, devices: Rig, index: Size, sample: Sample, needs_level: Bool) -> Int {
  require index < @batch.portions.size and index < @tallies.size

  claim if succeeds {
    is_credited(@batch.portions, old @batch.portions, index, result)
      and -devices.noise_mg <= @batch.unexplained_mg <= 0
      and (result == 0 or @batch.unexplained_mg == 0)
      and (result != 0 or @batch.portions == old @batch.portions)
  }

  // Unless the weight fell, the dose is tallied. It then stops if, and only if, the totals are too
  // far apart, and earlier credits stay as they were.
  claim if not (fails :weight_fell(_)) {
    is_tallied(@tallies[index], old self, index, sample)
      and (fails :totals_differ(_, _))
        != (@policy.is_scale_only or are_close(@tallies[index], @batch.portions[index], devices))
  }

  claim if fails { @batch.portions == old @batch.portions }
  claim if fails { identical(@open, old @open) } else { @open is none }

  pigment = copy @batch.portions[index].ingredient.pigment
  earlier = replace(edit @supply, sample.status.supply())
  @weighed_at = sample.asked_at
  excess_mg = @batch.excess_mg(sample.weight.mg)
  if excess_mg < -devices.noise_mg {
    @batch.record_unexplained(sample.weight.mg)
    fail Stop.weight_fell(-excess_mg)
  }

  is_added = @tallies[index].add_dose(
    max(excess_mg, 0),
    earlier.remaining_mg.get(pigment),
    @supply.remaining_mg.get(pigment),
  )
  if @do_totals_differ(index, devices) {
    @batch.record_unexplained(sample.weight.mg)
    fail Stop.totals_differ(pigment, @tallies[index])
  }

  if needs_level and not is_added {
    @batch.record_unexplained(sample.weight.mg)
    fail Stop.canister_changed(pigment)
  }

  @open = none
  @batch.record_dose(index, sample.weight.mg)
}

fn Run.do_totals_differ(self, index: Size, devices: Rig) -> Bool {
  allowed_mg = @batch.portions[index].ingredient.tolerance_mg + devices.noise_mg
  not @policy.is_scale_only and @tallies[index].gap_mg() > allowed_mg
}

// Saves a stray pour, and then tries to weigh it for the table. None of it is credited.
pub fn Run.save_and_weigh_stray_pour(edit self, devices: Rig, stop: Stop, edit file: Recorder) {
  proved require can_be_saved(self) and @open is not none and stop is :stray_pour(_, _)
  claim can_be_saved(self) and @batch.portions == old @batch.portions
  claim @batch.first_reading == old @batch.first_reading and continues(@batch, old @batch)

  // The run may be killed while it waits. If this fails, its last save tries again, and reports it.
  file.save(@checkpoint_after(stop)) catch _ {}

  sample = {
    if @open is some(open) and open.is_resumed {
      // A resume can see a stray pour before it has waited for a late dose. It has sent nothing
      // itself, so Ctrl-C stops it at once, as in any run's first weighing.
      devices.weigh(:dose_may_be_late)
    } else {
      // This run sent the dose, so it has waited for it already, and weighs it even after Ctrl-C.
      tasks.uncanceled(forever, () => devices.weigh(:usual))
    }
  } catch _ {
    return  // The stray pour is still the reason to report.
  }

  @batch.record_unexplained(sample.weight.mg)
}
