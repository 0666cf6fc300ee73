// dispense RECIPE
//
// Mixes a batch of paint. DISPENSER_URL and SCALE_URL say where the two devices are.
import cli
import client
import error
import io
import settings
import ./batch { Batch, is_batch_of }
import ./checkpoint { Checkpoint }
import ./dispenser { Dispenser }
import ./ending { Exit, print_if_final, refuse, report_error, was_printed }
import ./interrupts { Interrupts }
import ./mixing {
  Policy, Run, allowed_slack_mg, has_just_checked, has_latest_levels, has_latest_time,
  has_latest_weight, has_waited_for_late_doses, is_every_dose_weighed, is_for_last_dose,
  is_saved_as_open, totals_agree,
}
import ./patience { Patience }
import ./plan { Finish }
import ./recipe { Mg, Recipe }
import ./recorder { Recorder }
import ./report
import ./rig { Rig }
import ./scale
import ./stops { Refusal, Stop }

// A batch only goes on as it was saved.
claim before mix(_, _, _, saved) {
  if saved is some(earlier) {
    last recorder.load returned loaded and identical(earlier, loaded.1)
  } else {
    recorder.load never called
  }
}

claim before mix(devices, policy) {
  last connect(options) returned _
    and policy.is_scale_only == options.scale_only
    and devices.noise_mg == options.noise
    and policy.finish == options.finish
}

// Nothing else talks to the devices, and only the checked paths pour or change the targets.
claim never uses network except [Dispenser.dose, Dispenser.status, scale.Scale.read]
claim never uses files except [files.read, Recorder.save]
claim never uses Dispenser.dose except [mixing.Run.dose]
claim never uses Batch.rescaled except [plan.rescue]

// Mixes a batch of paint, with the devices at DISPENSER_URL and SCALE_URL.
data Options {
  recipe: cli.File,
  noise: Mg = 2,            // how many milligrams the scale may flicker by at rest
  patience: Patience = 2m,  // how long to wait for a settled reading, at least 2s
  grace: Duration = 10s,    // how late the dispenser may begin a dose that went unanswered
  finish: Finish = 1,       // ask for the rest once a pigment lacks at most N times its tolerance
  scale_only: Bool,         // don't check the scale against the canisters' levels
  record: cli.File?,        // keep the batch in this file as it goes
  resume: Bool,             // go on with the batch that --record has kept
}

Options is cli.Cli { recipe as "RECIPE" }

fn read_recipe(file: cli.File) -> Recipe { recipe.parse(io.read(file.path())) }

// With --resume, it also returns the batch that was saved.
fn open_record(options: Options, wanted: Recipe) -> (Recorder, Checkpoint?) {
  path = options.record?.path()
  if not options.resume { return (recorder.for_new_batch(path, wanted), none) }

  (file, saved) = recorder.load(path else fail recorder.Problem.unnamed, wanted)
  (file, saved)
}

fn connect(options: Options) -> Rig {
  claim if succeeds {
    result.grace == options.grace and result.noise_mg == options.noise
  }

  dispenser_url =
    settings.url("DISPENSER_URL") else fail error.bad_request("DISPENSER_URL isn't set")
  scale_url = settings.url("SCALE_URL") else fail error.bad_request("SCALE_URL isn't set")
  Rig {
    dispenser: dispenser.at(dispenser_url),
    scale: scale.at(scale_url),
    noise_mg: options.noise,
    patience: options.patience,
    grace: options.grace,
  }
}

// One run, from its first weighing to its exit code. The claims are grouped by rule.
fn mix(
  devices: Rig,
  policy: Policy,
  wanted: Recipe,
  saved: Checkpoint?,
  edit file: Recorder,
  signals: Interrupts,
) -> u8 {
  // A batch never goes on once it's mixed, or has had a stray pour.
  proved require if saved is some(earlier) {
    is_batch_of(earlier.batch, wanted) and earlier.stage is :open(_, _) | :between_doses
  }

  proved require wanted.first_finer_than(devices.noise_mg) is none

  // ## Beginning

  // No batch is begun with a tolerance that's finer than the scale can see.
  claim before mixing.start(used, begun) {
    every ingredient in begun.ingredients { ingredient.tolerance_mg >= used.noise_mg }
  }

  // A saved batch is never begun afresh.
  claim before mixing.start(_, _) { saved is none }
  claim before mixing.restore(earlier) { identical(saved, some(earlier)) }

  // It goes by this run's own options.
  claim before plan.next_step(_, _, finish) { finish == policy.finish }
  claim before Run.dose_until_mixed(run, used, _) {
    run.policy == policy and used.noise_mg == devices.noise_mg
  }

  // ## Every dose is weighed

  // No dose is sent until the scale has settled and been read since every earlier dose.
  claim before Dispenser.dose(_, _, _) { Rig.settle returned _ and is_every_dose_weighed() }

  // The scale isn't trusted while an unanswered dose may still begin.
  claim before Rig.settle(_) { has_waited_for_late_doses() }

  // A gain is credited to the pigment that was last sent, by the settled reading that followed it.
  claim before Batch.record_dose(current, index, reading) {
    is_for_last_dose(current, index, reading)
  }

  // Without --scale-only, no dose is sent once the scale and a canister disagree.
  claim before Run.dose(run, used, _, _) { totals_agree(run, used) }

  // ## Every decision goes by the latest weighing

  claim before Run.dose_until_mixed(run, _, _) {
    has_latest_weight(run.batch, allowed_slack_mg(devices)) and has_latest_levels(run.supply)
  }

  claim before plan.rescue(current, supply, _) {
    has_latest_weight(current, allowed_slack_mg(devices)) and has_latest_levels(supply)
  }

  claim before Run.dose(run, _, _, _) {
    has_latest_weight(run.batch, allowed_slack_mg(devices)) and has_latest_levels(run.supply)
  }

  // No dose goes by it once it's stale, or follows an interrupt.
  claim before Run.dose(run, _, _, _) { has_just_checked(run.weighed_at) and has_latest_time(run) }

  // The harm, in the dispenser's own words: it's never asked for what it said that it can't pour.
  claim before Dispenser.dose(_, pigment, mg) {
    last Rig.settle returned settled
      and settled.status.remaining_mg.get(pigment) is some(left)
      and settled.status.min_dose_mg <= mg <= left
  }

  // ## A resume knows of every dose

  // No dose is sent until it has been saved as open, with all that the run knew before it.
  claim before Run.dose(run, _, index, mg) { is_saved_as_open(run, index, mg) }

  // None is closed without a weighing, except by a stray pour, which is final.
  claim before Recorder.save(_, latest) {
    latest.stage is :open(_, _) | :stray_pour(_, _) or is_every_dose_weighed()
  }

  // ## The table and the exit code are true

  claim (result == 0) == was_printed(:mixed)
  claim if result == 0 { Run.dose_until_mixed returned _ }
  claim if result is 2 | 3 { Dispenser.dose never called }
  claim if result is 2 | 3 { Recorder.save never returned _ }
  claim before ending.print_batch(printed, _, _) { identical(printed, wanted) }

  // The printed gain is from the empty container's weight.
  claim before ending.print_batch(_, current, _) {
    if saved is some(earlier) {
      current.first_reading == earlier.batch.first_reading
    } else {
      last mixing.start returned began and current.first_reading == began.batch.first_reading
    }
  }

  // Unless it's called uncertain, it runs to a settled reading that followed every dose.
  claim before ending.print_batch(_, current, exit) {
    exit is :uncertain
      or (is_every_dose_weighed() and has_latest_weight(current, allowed_slack_mg(devices)))
  }

  var run = if saved is some(earlier) {
    mixing.restore(earlier, policy)
  } else {
    mixing.start(devices, wanted, policy) catch refusal { return refuse(report.refusal(refusal)) }
  }

  {
    if saved is not none { run.resume(devices) }
    run.dose_until_mixed(devices, edit file, signals)
  } catch e {
    return match e {
      Refusal(refusal) => refuse(report.refusal(refusal))
      Stop(stop) => {
        if stop is :stray_pour(_, _) { run.save_and_weigh_stray_pour(devices, stop, edit file) }
        ending.stopped(wanted, run, stop, edit file)
      }
    }
  }

  ending.mixed(wanted, run, edit file)
}

spec fn was_read(used: Recipe) -> Bool {
  last read_recipe returned wanted and identical(used, wanted)
}

fn main() -> u8 {
  // Apart from --help, exit code 0 means that the recipe that was read has been mixed.
  claim not cli.read<Options> returned _ or (result == 0) == was_printed(:mixed)
  claim before mix(_, _, given) { was_read(given) }
  claim before print_if_final(given, _) { was_read(given) }
  claim never uses ending.print_batch except [mix, print_if_final]

  // Exit codes 2 and 3 mean that no dose was sent, and nothing was saved.
  claim if result is 2 | 3 { Dispenser.dose never called }
  claim if result is 2 | 3 { Recorder.save never returned _ }

  // So the claims of `mix` cover every dose, weighing, save, credit and rescue.
  claim mix.calls.size <= 1
  claim never uses network except [mix]
  claim never uses Recorder.save except [mix]
  claim never uses Batch.record_dose except [mix]
  claim never uses plan.rescue except [mix]

  options = cli.read<Options>("dispense") catch e { return cli.report(e) }
  wanted = read_recipe(options.recipe) catch e {
    return report_error(:bad_input, "can't read the recipe: {e}")
  }

  if wanted.first_finer_than(options.noise) is some(ingredient) {
    return report_error(:bad_input, report.unseen_tolerance(ingredient, options.noise))
  }

  if wanted.total_mg() > wanted.container_mg {
    return report_error(:bad_input, report.oversized(wanted))
  }

  var (file, saved) = open_record(options, wanted) catch problem {
    return report_error(
      :bad_input,
      report.record_problem(problem, options.record?.text() else "--record"),
    )
  }

  if saved is some(earlier) and print_if_final(wanted, earlier) is some(code) { return code }

  devices = connect(options) catch e { return io.report(Exit.bad_input.code, "dispense: {e}") }
  policy = Policy { finish: options.finish, is_scale_only: options.scale_only }
  interrupts.handle(signals => {
    // The client would otherwise log every failed poll.
    with Http = client.new_pool(quiet: true) {
      mix(devices, policy, wanted, saved, edit file, signals)
    }
  })
}
