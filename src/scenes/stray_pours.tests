// Another canister falls while a dose is open.
import server/scenarios {
  CommandResult, HostProcess, Peers, becomes_true, run_command, set_peer, start_command, wait,
}
import ../lab { Lab }
import ../main { in_lab }
import ./steps {
  doses_sent, expect_run, expect_unexplained, kill_during_second_dose, last_line, meddle_during,
  outcome, prepare_one_pigment, printed, recorded, resumed, resumed_away, set_red, start_shaking,
  usual_doses,
}

with scenarios
with Peers = Lab {}

// ## In the run that sent the dose

test "pigment that we didn't ask for isn't recorded as ours" {
  in_lab(() => {
    run = meddle_during("sage.json", 2, () => {
      Peers.canisters["black"] = 9500
      Peers.offset_mg = 500
    })

    expect run.exit_code == 4 and Peers.pours.size == 2
    expect last_line(run.stderr).contains("black was poured during a dose of white")
    expect printed(run, "white", 3) == 40_000 and printed(run, "unexplained", 1) == 20_500
    expect printed(run, "total", 3) == 60_500
  })
}

test "a stray pour is final" {
  in_lab(() => {
    prepare_one_pigment("white", 800, 10)
    first = meddle_during(recorded, 2, () => { Peers.canisters["black"] = 9999 })

    Peers.canisters["black"] = 10_000
    for command in [resumed, resumed_away] {
      run = expect_run("{command} --scale-only", 4)
      expect run.stdout == first.stdout and run.stderr == "{last_line(first.stderr)}\n"
    }
  })
}

fn expect_stray_red(run: CommandResult) {
  expect run.exit_code == 4 and doses_sent() == [400] and printed(run, "white", 3) == 0
  expect last_line(run.stderr).contains("red was poured during a dose of white")
}

// Even with red refilled and the scale at rest, a resume only reports the stray pour.
fn expect_stray_red_is_final(options: Str = "") -> CommandResult {
  set_red(10_000)
  Peers.is_shaking = false
  run = run_command("{resumed} {options}")
  expect_stray_red(run)
  run
}

test "a stray pour is reported, and is final, though the scale doesn't settle" {
  in_lab(() => {
    options = each("--patience 3s", "--patience 3s --scale-only")
    process = start_shaking("{recorded} {options}")
    for _ in 0..5 {
      wait(1s)
      Peers.canisters["red"] -= 2
      Peers.offset_mg += 2
    }

    run = outcome(process)
    expect_stray_red(run)
    expect expect_stray_red_is_final(options) == run
  })
}

// Waits until a status has shown red at this level, or missing.
fn show_red(level: Int?) {
  set_red(level)
  statuses = Peers.statuses
  expect becomes_true(1m, () => Peers.statuses > statuses)
}

fn settle_with_red() {
  Peers.offset_mg = 8
  Peers.is_shaking = false
}

test "a stray pour counts though its canister is refilled, or was only just fitted" {
  in_lab(() => {
    process = start_shaking("one.json", red: each(some(10_000), none))
    for level in [10_000, 9992, 10_000] { show_red(level) }
    settle_with_red()
    run = outcome(process)
    expect_stray_red(run)
    expect_unexplained(run, 0, 408)
  })
}

test "a canister that's fitted during the wait, and never falls, is no stray pour" {
  in_lab(() => {
    process = start_shaking("one.json", red: none)
    for level in [none, some(10_000), some(10_000)] { show_red(level) }
    Peers.is_shaking = false
    expect outcome(process).exit_code == 0 and doses_sent() == usual_doses
  })
}

test "a stray pour is final though the run is killed as it waits for the scale" {
  in_lab(() => {
    process = start_shaking(recorded)
    show_red(9992)
    wait(1s)
    process.signal(:kill)
    _ = expect_stray_red_is_final()
  })
}

// ## In a resume

test "a stray pour that a resume finds is final too" {
  in_lab(() => {
    kill_during_second_dose()
    Peers.canisters["red"] = 9999
    run = expect_run(resumed, 4)
    expect_unexplained(run, 400, 150)
    expect run.stderr.contains("red was poured during a dose of white")

    Peers.canisters["red"] = 10_000
    expect expect_run(resumed, 4) == run and expect_run(resumed_away, 4) == run
  })
}

test "a stray pour in a resume's first status counts, even with the scale off" {
  in_lab(() => {
    start_shaking(recorded).signal(:kill)
    set_peer("scale", :down)
    process = start_command(resumed)
    show_red(9992)
    set_red(10_000)
    expect_stray_red(outcome(process))

    set_peer("scale", :ok)
    _ = expect_stray_red_is_final()
  })
}

test "a resume that found a stray pour waits for a late dose before it weighs" {
  in_lab(() => {
    kill_during_second_dose(begins_after: 9s)
    set_red(9992)
    expect_unexplained(expect_run(resumed, 4), 400, 150)
  })
}

// ## With Ctrl-C

test "Ctrl-C doesn't keep a stray pour from being weighed" {
  in_lab(() => {
    process = start_shaking("one.json")
    process.signal(:int)
    show_red(9992)
    settle_with_red()
    run = outcome(process)
    expect run.exit_code == 130 and run.stderr.contains("red was poured")
    expect_unexplained(run, 0, 408)
  })
}

const stray_red_message =
  "dispense: red was poured during a dose of white, and the scale can't tell them apart\n"

fn interrupt_after_red_falls(process: HostProcess) {
  show_red(9992)
  wait(2s)
  process.signal(:int)
}

test "after Ctrl-C, the run that sent the dose still waits to weigh its stray pour" {
  in_lab(() => {
    process = start_shaking(recorded)
    interrupt_after_red_falls(process)
    expect process.wait_for_exit(1s) is none

    settle_with_red()
    run = outcome(process)
    expect run.exit_code == 130 and run.stderr == stray_red_message
    expect_unexplained(run, 0, 408)
    expect expect_run(resumed, 4) == CommandResult { ..run, exit_code: 4 }
  })
}

test "after Ctrl-C, a resume that found a stray pour stops without weighing it" {
  in_lab(() => {
    start_shaking(recorded).signal(:kill)
    process = start_command(resumed)
    wait(each(0s, 15s))  // Red falls before the wait for a late dose, or after it.
    interrupt_after_red_falls(process)
    expect process.wait_for_exit(100ms) == 130

    run = outcome(process)
    expect run.stderr == stray_red_message and not run.stdout.contains("unexplained")
    expect printed(run, "white", 3) == 0 and printed(run, "total", 3) == 0

    settle_with_red()
    expect expect_run(resumed, 4) == CommandResult { ..run, exit_code: 4 }
  })
}

// ## Whatever the statuses show

// What each status shows of red, which is none while its canister is out.
type RedLevel = Int where 0 <= it <= 3
type Sightings = List<RedLevel?> where it.size <= 4

// How the first run's wait ends. Unless the scale settles, a resume takes it up.
type Ending = settles | never_settles | scale_fails | killed

fn has_fallen(sightings: [RedLevel?]) -> Bool {
  not sightings.filter_map(level => level).is_sorted()
}

fn show_each(sightings: [RedLevel?]) {
  for level in sightings { show_red(level) }
  wait(100ms)
  set_red(none)
}

test "whatever the statuses show until a dose is weighed, it's a stray pour if a level fell" (
  at_first: RedLevel?,
  in_run: Sightings,
  ending: Ending,
  in_resume: Sightings,
) {
  set_time_limit(120s)
  in_lab(() => {
    var process = start_shaking("{recorded} --patience 5s", red: at_first)
    if ending is :scale_fails { set_peer("scale", :down) }
    show_each(in_run)

    var seen: List<RedLevel?> = [at_first] + in_run
    if ending is not :settles {
      if ending is :killed { process.signal(:kill) }
      expect outcome(process).stderr.contains("red was poured")
        == (has_fallen(seen) and ending is not :killed)
      if has_fallen(seen) {
        set_peer("scale", :ok)
        _ = expect_stray_red_is_final()
        return
      }

      if ending is :killed { seen = [at_first] }  // A resume only knows what was saved.
      set_peer("scale", :ok)
      process = start_command(resumed)
      show_each(in_resume)
      seen += in_resume
    }

    Peers.is_shaking = false
    run = outcome(process)
    if has_fallen(seen) {
      expect_stray_red(run)
      expect_unexplained(run, 0, 400)
      expect expect_stray_red_is_final().stdout == run.stdout
    } else {
      expect run.exit_code == 0 and doses_sent() == usual_doses
    }
  })
}
