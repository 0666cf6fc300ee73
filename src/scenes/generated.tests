// Generated batches are compared with what was really poured, and with src/model.tests.
import server/scenarios { CommandResult, Peers, run_command }
import ../lab { Conduct, Lab }
import ../main { in_lab }
import ../model { Forecast, Pigment, Trial, Visit }
import ../plan
import ./steps {
  Part, expect_true_record, last_line, printed, really_poured, run_until_killed, saved_bytes,
  write_recipe,
}

with scenarios
with Peers = Lab {}

// ## Against what was poured

const sage_parts: List<Part> = [("white", 80_000, 200), ("green", 16_000, 50), ("black", 4000, 20)]

// Judged from what was really poured: some multiple of the recipe, of at least one, is within each
// pigment's tolerance. Targets are rounded down, which allows just under 1 mg more on the low side.
fn expect_sage() {
  for (high, high_mg, high_tolerance) in sage_parts {
    most = really_poured(high) + high_tolerance + 1
    expect most > high_mg
    for (low, low_mg, low_tolerance) in sage_parts {
      expect (really_poured(low) - low_tolerance) * high_mg < most * low_mg
    }
  }

  expect Peers.pours.sum(pour => pour.mg) <= 150_000
}

type DoseNumber = Int where 1 <= it <= 30
type Percent = Int where 0 <= it <= 400
type Seconds = Int where 0 <= it <= 9
type Mishaps = List<(DoseNumber, Percent, u8, Seconds?)>

fn expect_true_record_and_color(command: Str, mishaps: Mishaps) {
  in_lab(() => {
    for (dose, percent, extra_mg, lateness) in mishaps {
      conduct = Conduct { percent, extra_mg }
      Peers.mishaps[dose] = if lateness is some(seconds) {
        Conduct { ..conduct, answer: :hang_up, begins_after: 1s * seconds }
      } else {
        conduct
      }
    }

    run = run_command(command)
    expect_true_record(run)
    if run.exit_code == 0 { return expect_sage() }

    // The lab has plenty of pigment, so these are the only ways to fail.
    reason = last_line(run.stderr)
    is_stalled = Peers.pours.last_items(5).count(pour => pour.mg == 0) == 5
    expect run.exit_code == 1
    expect reason.contains(if is_stalled { "poured nothing" } else { "the container holds 150000" })
  })
}

test "however the doses come out, the record is true, and a mixed batch is the right color" (
  mishaps: Mishaps,
) {
  set_time_limit(120s)
  expect_true_record_and_color("sage.json", mishaps)
}

test "the record is true and the color is right with any --finish too" (
  mishaps: Mishaps,
  finish: plan.Finish,
) {
  set_time_limit(120s)
  expect_true_record_and_color("sage.json --finish {finish}", mishaps)
}

// A drift of half the smallest dose can't be told from a weak pour.
type Drift = Int where 0 <= it <= 4

fn expect_stall(blocked_at: DoseNumber, drift_mg: Drift, more_noise_mg: u8) {
  in_lab(() => {
    Peers.drift_mg = drift_mg
    Peers.usual = Conduct { percent: 0 }
    for dose in 1..blocked_at { Peers.mishaps[dose] = Conduct { percent: 50 } }
    noise_mg = drift_mg + Int(more_noise_mg)
    write_recipe(
      "wide.json",
      150_000,
      sage_parts.map(((name, mg, tolerance_mg)) => (name, mg, max(tolerance_mg, noise_mg))),
    )
    run = run_command("wide.json --noise {noise_mg}")
    expect run.exit_code == 1 and last_line(run.stderr).contains("poured nothing")

    // If five doses' drift can bring white within its tolerance, the count starts again with green.
    credited_mg = really_poured("white") + drift_mg * (blocked_at - 1)
    short_mg = 80_000 - max(200, noise_mg) - credited_mg
    finishing = if 0 < short_mg <= 5 * drift_mg { short_mg.ceil_div(drift_mg) } else { 0 }
    expect Peers.pours.size == blocked_at + finishing + 4
  })
}

test "wherever the nozzle blocks, noise doesn't keep the batch going" (
  blocked_at: DoseNumber,
  drift_mg: Drift,
  more_noise_mg: u8,
) {
  set_time_limit(120s)
  expect_stall(blocked_at, drift_mg, more_noise_mg)
}

test "a dose whose drift finishes its pigment isn't dry, so the next pigment stalls" {
  expect_stall(blocked_at: 21, drift_mg: 2, more_noise_mg: 235)
  expect Peers.pours.size == 30 and Peers.pours.count(pour => pour.pigment == "green") == 5
}

// ## Against the model

fn with_finish(command: Str, finish: Int?) -> Text {
  if finish is some(times) { "{command} --finish {times}" } else { command }
}

// Runs a trial, and expects the model's doses, table and exit code from each of its runs.
fn expect_forecasts(trial: Trial) {
  parts = trial.pigments.map(pigment => (pigment.name, pigment.mg, pigment.tolerance_mg))
  write_recipe("trial.json", trial.container_mg, parts)
  Peers.canisters = Map.of(trial.pigments, pigment => (pigment.name, pigment.canister_mg))
  Peers.canisters["unused"] = 0
  Peers.min_dose_mg = trial.min_dose_mg
  Peers.mishaps = trial.mishaps
  command = if trial.visits.is_empty() { "trial.json" } else { "trial.json --record batch.rec" }
  expected = model.forecasts(trial)
  first = run_until_killed(with_finish(command, trial.finish), trial.is_scale_only, trial.kills)
  expect_forecast(trial, first, expected[0])

  var container_mg = trial.container_mg
  for at, forecast in expected[1..] {
    visit = trial.visits[at]
    container_mg += visit.more_room_mg
    write_recipe("trial.json", container_mg, parts)
    Peers.offset_mg += visit.nudge_mg
    if visit.canister is some((i, mg)) {
      name = trial.pigments[i].name
      Peers.canisters[name] = max((Peers.canisters.get(name) else 0) + mg, 0)
    }

    file = saved_bytes()
    resume = with_finish("{command} --resume", visit.finish)
    run = run_until_killed(resume, visit.is_scale_only, trial.kills)
    expect_forecast(trial, run, forecast)
    if run.exit_code == 3 { expect saved_bytes() == file }
  }
}

fn expect_forecast(trial: Trial, run: CommandResult, expected: Forecast) {
  expect Peers.pours.map(pour => (pour.pigment, pour.asked_mg)) == expected.doses
  expect run.exit_code == expected.exit_code
  expect run.stdout.is_empty() == (run.exit_code is 2 | 3 | 137)
  if run.stdout.is_empty() { return }

  expect run.stdout.starts_with("Trial: mixed\n") == (run.exit_code == 0)
  for i, pigment in trial.pigments {
    expect printed(run, pigment.name, 1) == pigment.mg
    expect printed(run, pigment.name, 2) == expected.targets[i]
    expect printed(run, pigment.name, 3) == expected.poured[i]
    expect printed(run, pigment.name, 4) == expected.poured[i] - expected.targets[i]
  }

  unexplained_mg = if run.stdout.contains("unexplained") {
    printed(run, "unexplained", 1)
  } else {
    0
  }

  expect printed(run, "total", 3) == expected.weight_mg
  expect expected.poured.sum() + unexplained_mg == expected.weight_mg

  // With a sound scale, the table is also what was really poured.
  if trial.mishaps.any((_, conduct) => conduct.misread_mg != 0) { return }
  if trial.visits.any(visit => visit.nudge_mg != 0) { return }
  expect printed(run, "total", 3) == Peers.pours.sum(pour => pour.mg)
  if run.exit_code != 4 {
    expect expected.poured == trial.pigments.map(pigment => really_poured(pigment.name))
  }
}

// An ingredient's tolerance is `slack` above the smallest dose, and its amount is `mg` above that.
data Share { mg: u8, slack: Few, spare: Spare }
type Few = Int where 0 <= it <= 9
type Spare = Int where -1 <= it <= 150  // percent, beyond what the recipe takes

type Slip =
  | exact
  | dry
  | part(Few)
  | over(Few)
  | wasteful(u8)
  | misread(Misreading)
  | refilled(u8)
  | removed

type Misreading = Int where -25 <= it <= 25  // to a little past the widest tolerance and the noise
type Shares = List<Share> where 1 <= it.size <= 4

fn with_spare(mg: Int, spare: Spare) -> Int {
  if spare < 0 { mg - 1 } else { mg + mg * spare / 100 }
}

fn conduct_for(slip: Slip) -> Conduct {
  match slip {
    :exact => Conduct {}
    :dry => Conduct { percent: 0 }
    :part(tenths) => Conduct { percent: 10 * tenths }
    :over(steps) => Conduct { percent: 220 + 20 * steps, extra_mg: 10 }
    :wasteful(mg) => Conduct { wasted_mg: mg }
    :misread(mg) => Conduct { misread_mg: mg }
    :refilled(mg) => Conduct { refill_mg: 5 * Int(mg) }
    :removed => Conduct { is_removed: true }
  }
}

fn trial_of(
  shares: Shares,
  room: Spare,
  fineness: Few,
  slips: [(Slip, Seconds?)],
  is_scale_only: Bool,
) -> Trial {
  min_dose_mg = fineness + 1
  pigments = List.filled_by(shares.size, i => {
    tolerance_mg = min_dose_mg + shares[i].slack
    mg = tolerance_mg + 1 + 10 * Int(shares[i].mg)
    Pigment { name: "p{i}", mg, tolerance_mg, canister_mg: with_spare(mg, shares[i].spare) }
  })

  var mishaps = Map<Int, Conduct>()
  for i, (slip, lateness) in slips {
    mishaps[i + 1] = if lateness is some(seconds) {
      Conduct { ..conduct_for(slip), answer: :hang_up, begins_after: 1s * seconds }
    } else {
      conduct_for(slip)
    }
  }

  container_mg = with_spare(pigments.sum(pigment => pigment.mg), room)
  Trial { pigments, container_mg, min_dose_mg, is_scale_only, mishaps }
}

test "with any recipe, and little pigment or room to spare, a run does what the model does" (
  shares: Shares,
  room: Spare,
  fineness: Few,
  slips: List<(Slip, Seconds?)>,
  sag_mg: u32,
  is_scale_only: Bool,
) {
  set_time_limit(120s)
  in_lab(() => {
    Peers.sag_mg = sag_mg  // The model doesn't know of this, since it should change nothing.
    expect_forecasts(trial_of(shares, room, fineness, slips, is_scale_only))
  })
}

type Change =
  | nothing
  | flicker(Flicker)
  | nudge(Misreading)
  | room(u16)
  | refill(Few, u16)
  | drain(Few, Few)

type Flicker = Int where -3 <= it <= 3  // to just past the noise
type Changes = List<(Change, Bool)> where 1 <= it.size <= 8
type EarlyDose = Int where 1 <= it <= 12

fn visit_for(change: Change, is_scale_only: Bool, pigment_count: Int) -> Visit {
  match change {
    :nothing => Visit { is_scale_only }
    :flicker(mg) => Visit { is_scale_only, nudge_mg: mg }
    :nudge(mg) => Visit { is_scale_only, nudge_mg: mg }
    :room(mg) => Visit { is_scale_only, more_room_mg: mg }
    :refill(i, mg) => Visit { is_scale_only, canister: (i % pigment_count, Int(mg)) }
    :drain(i, mg) => Visit { is_scale_only, canister: (i % pigment_count, -mg) }
  }
}

test "however a batch is stopped, killed, meddled with and resumed, it does what the model does" (
  shares: Shares,
  room: Spare,
  slips: List<(Slip, Seconds?)>,
  is_scale_only: Bool,
  kills: List<EarlyDose>,
  changes: Changes,
) {
  set_time_limit(120s)
  in_lab(() => expect_forecasts(Trial {
    ..trial_of(shares, room, fineness: 4, slips: slips, is_scale_only: is_scale_only),
    kills: kills.map(dose => Int(dose)),
    visits: changes.map(((change, is_unchecked)) => visit_for(change, is_unchecked, shares.size)),
  }))
}

// Each resume has its own --finish, or none.
type Finishes = List<plan.Finish?> where 1 <= it.size <= 4

test "with any --finish, and another for each resume, a batch does what the model does" (
  shares: Shares,
  room: Spare,
  fineness: Few,
  slips: List<(Slip, Seconds?)>,
  is_scale_only: Bool,
  kills: List<EarlyDose>,
  finish: plan.Finish,
  later: Finishes,
) {
  set_time_limit(120s)
  in_lab(() => expect_forecasts(Trial {
    ..trial_of(shares, room, fineness, slips, is_scale_only),
    finish,
    kills: kills.map(dose => Int(dose)),
    visits: later.map(its_own => Visit { is_scale_only, finish: its_own }),
  }))
}
