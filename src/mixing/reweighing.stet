// Weighs again when a run has been held up, as by Ctrl-Z, Ctrl-S or a slow disk.
part of mixing

type Levels = unchanged | changed

// The last step before a dose. It stops at a signal, and weighs again for as long as the weighing
// is stale, which may take minutes. The dose has to be planned and saved again if the levels have
// changed. If every dose were, a slow disk could keep each weighing stale.
fn Run.weigh_until_fresh(edit self, devices: Rig, signals: Interrupts) -> Levels {
  claim succeeds or fails :interrupted | :unconfirmed(_) | :disturbed(_, _)
  claim identical(self, Run { ..old self, supply: @supply, weighed_at: @weighed_at })
  claim if succeeds or fails :interrupted {
    (Rig.settle never called and identical(self, old self))
      or (Run.weigh_again returned _
        and has_latest_weight(@batch, devices.noise_mg)
        and has_latest_levels(@supply)
        and has_latest_time(self))
  }

  claim if succeeds and result is :unchanged {
    @supply == old @supply
      and has_checked(@weighed_at)
      and after Rig.settle(_, _) returned _ { has_checked(@weighed_at) }
  }

  loop {
    // It only comes round again if a new weighing found the same weight and levels.
    invariant @supply == old @supply

    if signals.have_come() { fail Stop.interrupted }
    if not @is_stale() { return :unchanged }

    earlier = copy @supply
    @weigh_again(devices)
    if @supply != earlier { return :changed }
  }
}

fn Run.is_stale(self) -> Bool { @weighed_at is not some(stamp) or stamp.is_stale() }

// Checks that the container is as it was before the run was held up.
fn Run.weigh_again(edit self, devices: Rig) {
  claim if succeeds {
    has_latest_weight(@batch, devices.noise_mg)
      and has_latest_levels(@supply)
      and has_latest_time(self)
  } else {
    fails :unconfirmed(_) | :disturbed(_, _)
  }

  claim identical(self, Run { ..old self, supply: @supply, weighed_at: @weighed_at })

  sample = devices.weigh(:usual) catch trouble { fail Stop.unconfirmed(real_cause(trouble)) }
  if not @confirm(devices, sample) { fail Stop.disturbed(sample.weight.mg, @batch.last_reading) }
}

// Goes on by a sample's levels, if its weight is within the noise of the batch's. The batch's
// weight stands, so the difference goes into the next dose's gain.
fn Run.confirm(edit self, devices: Rig, sample: Sample) -> Bool {
  if (sample.weight.mg - @batch.last_reading).abs() > devices.noise_mg { return false }
  @supply = sample.status.supply()
  @weighed_at = sample.asked_at
  true
}
