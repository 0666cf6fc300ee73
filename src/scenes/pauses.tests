// A run is held up, by a slow disk, a sleeping computer or Ctrl-Z.
import server/scenarios {
  CommandResult, HostProcess, Peers, becomes_true, set_disk_fault, start_command, wait,
}
import ../lab { Lab }
import ../main { in_lab }
import ./steps {
  doses_sent, expect_run, expect_unexplained, last_line, outcome, prepare_one_pigment, printed,
  recorded, resumed, start_shaking, start_until_dose, usual_doses,
}

with scenarios
with Peers = Lab {}

// ## Weighing again

// Starts a run whose saves take 12 s, and returns while it saves what follows this many doses.
fn hold_up_after(doses: Int) -> HostProcess {
  set_disk_fault(:slow(6s))
  process = start_until_dose(recorded, doses)
  wait(if doses == 0 { 15s } else { 6s })
  process
}

test "a weight that changes while a run is held up is unexplained, until it's put right" {
  in_lab(() => {
    prepare_one_pigment("white", 800, 10)
    (doses, white_mg) = each((0, 0), (1, 400))
    change_mg = each(-5000, -3, 3)
    process = hold_up_after(doses)
    Peers.offset_mg = change_mg
    run = outcome(process)
    expect run.exit_code == 4 and Peers.pours.size == doses
    expect run.stderr.contains("the weight went from {white_mg} mg to {white_mg + change_mg} mg")
    expect_unexplained(run, white_mg, change_mg)

    _ = expect_run(resumed, 3)
    Peers.offset_mg = 0
    expect printed(expect_run(resumed, 0, usual_doses[doses..]), "white", 3) == 797
  })
}

test "a run that was held up goes on by the old weight and the new levels" {
  in_lab(() => {
    prepare_one_pigment("white", 800, 10)
    process = hold_up_after(1)
    Peers.offset_mg = 2
    Peers.canisters["white"] = 5000
    Peers.canisters["black"] = 1
    run = outcome(process)
    expect run.exit_code == 0 and doses_sent() == [400, 200, 99, 49, 25, 12, 10]
    expect run.stderr.contains("asked for 200 mg, weighed 202 mg")
  })
}

test "a run that was held up, and can't weigh again, sends no dose" {
  in_lab(() => {
    prepare_one_pigment("white", 800, 10)
    process = hold_up_after(1)
    Peers.is_shaking = true
    is_interrupted = each(false, true)
    if is_interrupted {
      wait(20s)
      process.signal(:int)
    }

    run = outcome(process)
    (exit_code, reason) = if is_interrupted { (130, "interrupted") } else { (4, "doesn't settle") }
    expect run.exit_code == exit_code and last_line(run.stderr).ends_with(reason)
    expect run.stdout.contains("may hold more or less") and printed(run, "total", 3) == 400

    Peers.is_shaking = false
    _ = expect_run(resumed, 0, usual_doses[1..])
  })
}

test "time that the computer spends asleep makes a weighing old too" {
  in_lab(() => {
    prepare_one_pigment("white", 800, 10)
    set_disk_fault(:slow(2s))
    process = start_command(recorded)
    wait(13s)
    scenarios.main_host().move_clock(1h)
    Peers.offset_mg = -5000
    expect outcome(process).exit_code == 4 and Peers.pours.is_empty()
  })
}

// ## Ctrl-Z

// Ctrl-Z stops the run, and `fg` continues it. Meanwhile, the test may change the rig.
fn suspend(process: HostProcess, time: Duration, meddle: fn()) {
  process.signal(:stop)
  meddle()
  wait(time)
  process.signal(:cont)
}

test "a pause that's longer than --patience doesn't end the wait" {
  in_lab(() => {
    Peers.reply_delay = 450ms
    process = start_shaking("one.json --patience 5s")
    wait(each(0s, 450ms, 900ms))
    suspend(process, each(5s, 8s, 125s), () => { Peers.reply_delay = 0s })
    wait(each(0s, 3s))
    Peers.is_shaking = false
    expect outcome(process).exit_code == 0 and doses_sent() == usual_doses
  })
}

type Reads = Int where 1 <= it <= 12
type PauseSeconds = Int where 1 <= it <= 30
type Pauses = List<(Reads, PauseSeconds)> where it.size <= 5

// Pauses a run on 800 mg of white during some of its reads, each so many after the last.
fn run_with_pauses(command: Str, pauses: Pauses) -> CommandResult {
  prepare_one_pigment("white", 800, 10)
  Peers.reply_delay = 450ms  // `becomes_true` looks every 400 ms.
  process = start_command(command)
  wait(11s)  // Its first sample, which isn't tried again, is over.
  for (reads, seconds) in pauses {
    due = Peers.statuses + Peers.readings + reads
    if not becomes_true(2m, () => Peers.statuses + Peers.readings >= due) { break }
    suspend(process, 1s * seconds, () => {})
  }

  outcome(process)
}

test "however a run is paused, a steady rig is weighed" (pauses: Pauses) {
  set_time_limit(120s)
  in_lab(() => {
    expect run_with_pauses("one.json --patience 10s", pauses).exit_code == 0
    expect doses_sent() == usual_doses
  })
}

type SaveSeconds = Int where 0 <= it <= 7  // for each of a save's two steps

test "however a run is paused, and however slowly it saves, no dose goes by an old weighing" (
  pauses: Pauses,
  save_seconds: SaveSeconds,
) {
  set_time_limit(120s)
  in_lab(() => {
    if save_seconds > 0 { set_disk_fault(:slow(1s * save_seconds)) }
    run = run_with_pauses(recorded, pauses)
    expect run.exit_code == 0 and doses_sent() == usual_doses
    expect Peers.oldest_basis <= 10s + 50ms  // The dose takes a moment to arrive.
  })
}
