// How a run begins: with an empty container, or with a batch that was saved.
part of mixing

// Checks that the recipe can be made, and weighs the empty container. It pours nothing.
pub fn start(devices: Rig, wanted: Recipe, policy: Policy) -> Run {
  claim if succeeds {
    is_batch_of(result.batch, wanted) and result.batch.first_reading.abs() <= devices.noise_mg
  }

  claim if succeeds {
    plan.fits(result.batch, result.supply) and result.batch.unexplained_mg == 0
  }

  claim if succeeds {
    result.batch.first_reading == result.batch.last_reading
      and has_latest_weight(result.batch, slack_mg: 0)
      and has_latest_levels(result.supply)
      and has_latest_time(result)
  }

  claim if succeeds {
    totals_agree(result, devices)
      and every totals in result.tallies { totals.credited_mg == 0 and totals.fallen_mg == 0 }
  }

  claim if succeeds {
    can_be_saved(result) and result.open is none and result.policy == policy
  }

  claim before Rig.settle(_) { Rig.wait_for_late_dose returned _ }

  sample = devices.weigh(:first) catch trouble { fail Refusal.no_reading(real_cause(trouble)) }

  // Whatever is in the container would be missing from the record, and from the room that's left.
  if sample.weight.mg.abs() > devices.noise_mg { fail Refusal.not_empty(sample.weight.mg) }

  run = Run {
    policy,
    batch: Batch.new(wanted, sample.weight.mg),
    supply: sample.status.supply(),
    tallies: List.filled(wanted.ingredients.size, Tally {}),
    weighed_at: sample.asked_at,
  }

  if plan.obstacle(run.batch, run.supply) is some(obstacle) { fail Refusal.impossible(obstacle) }
  run
}

// The run as it was saved. It has to `resume` before it can go on.
pub fn restore(saved: Checkpoint, policy: Policy) -> Run {
  claim is_checkpoint_of(saved, result) and result.dry_doses == 0 and result.policy == policy
  claim if saved.stage is :open(_, _) {
    result.open is some(open) and identical(open.saved, saved) and is_newly_open(open, result)
  } else {
    result.open is none
  }

  open = open_dose.of(saved, is_resumed: true)
  Run { policy, batch: saved.batch, supply: saved.supply, tallies: saved.tallies, open }
}

// Weighs a batch that was restored, and checks that it can go on. It pours nothing.
pub fn Run.resume(edit self, devices: Rig) {
  proved require can_be_saved(self)
  proved require if @open is some(open) {
    is_checkpoint_of(open.saved, self) and is_newly_open(open, self)
  }

  claim can_be_saved(self) and @dry_doses == old @dry_doses and @policy == old @policy
  claim @batch.first_reading == old @batch.first_reading and continues(@batch, old @batch)
  claim @batch.factor == old @batch.factor
  claim before Rig.settle(_) { Rig.wait_for_late_dose returned _ }
  claim if succeeds { totals_agree(self, devices) and @open is none }

  // With no open dose, only the levels change, and the weight has to be within the noise.
  claim if (old @open) is none { identical(@batch, old @batch) and @tallies == old @tallies }
  claim if not (fails Refusal) and not (fails Stop.stray_pour(_, _)) {
    has_latest_weight(@batch, devices.noise_mg)
      and has_latest_levels(@supply)
      and has_latest_time(self)
  }

  // An open dose is credited once, to its own pigment, with all of the gain since before it.
  claim if succeeds and (old @open)?.index is some(index) {
    has_latest_weight(@batch, slack_mg: 0)
      and last Rig.settle returned settled
      and @tallies.get(index) is some(totals)
      and is_tallied(totals, old self, index, settled)
      and is_credited(
        @batch.portions,
        old @batch.portions,
        index,
        max(settled.weight.mg - old @batch.last_reading + old @batch.unexplained_mg, 0),
      )
  }

  // That's unless any status shows a stray pour.
  claim if (old @open) is some(open) {
    not has_seen_stray_pour(open.highest, open.pigment) or fails Stop.stray_pour(_, _)
  }

  // The harm would be a batch lost to a false stray pour. The canister that's named really fell.
  claim if fails Stop(stop) and stop is :stray_pour(_, _) { is_real_stray_pour(stop, old @open) }

  // A dose that isn't credited stays open, as it was.
  claim if fails Stop.stray_pour(_, _) { @open is not none }
  claim if @open is not none {
    is_same_dose(@open, old @open) and @batch.portions == old @batch.portions
  }

  sample = devices.weigh_and_watch(:first, edit @open) catch Trouble(trouble) {
    fail Refusal.no_reading(real_cause(trouble))
  }

  if @open is some(open) {
    (index, mg) = (open.index, open.mg)
    poured_mg = @credit_dose(devices, index, sample, needs_level: not @policy.is_scale_only)
    log_dose(@batch.portions[index].ingredient.pigment, mg, poured_mg)
  } else if not @confirm(devices, sample) {
    fail Refusal.weight_changed(sample.weight.mg, @batch.last_reading)
  }

  @check_totals(devices)
}

// An earlier run may have had --scale-only, or more --noise.
fn Run.check_totals(self, devices: Rig) {
  proved require @tallies.size == @batch.portions.size
  claim succeeds == totals_agree(self, devices)

  for index, portion in @batch.portions {
    if @do_totals_differ(index, devices) {
      fail Stop.totals_differ(portion.ingredient.pigment, @tallies[index])
    }
  }
}
