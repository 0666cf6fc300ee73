// --record and --resume.
import server/scenarios {
  CommandResult, Peers, run_command, set_disk_fault, set_peer, start_command,
}
import ../lab { Conduct, Lab }
import ../main { in_lab }
import ./steps {
  Part, doses_sent, expect_disagreement, expect_run, expect_unexplained, kill_during_second_dose,
  last_line, meddle_during, outcome, prepare_one_pigment, printed, recorded, resumed, resumed_away,
  run_until_killed, saved_bytes, signal_during, usual_doses, write_recipe,
}

with scenarios
with Peers = Lab {}

// ## Saving

test "--record changes nothing but its file, and without it nothing is saved" {
  in_lab(() => {
    prepare_one_pigment("white", 800, 10)
    (command, made): (Str, List<Text>) = each((recorded, ["batch.rec"]), ("one.json", []))
    run = run_command(command)
    expect run.exit_code == 0 and doses_sent() == usual_doses
    files = scenarios.main_host().edit_disk(disk => disk.files.keys())
    expect files.filter(name => not name.ends_with(".json")) == made
  })
}

test "a batch that isn't started creates no file" {
  in_lab(() => {
    prepare_one_pigment("white", 800, 10)
    Peers.canisters["white"] = 799
    expect run_command(recorded).exit_code == 3 and saved_bytes() is none
  })
}

fn expect_unsaved(run: CommandResult, exit_code: Int) {
  expect run.exit_code == exit_code and run.stdout.is_empty() == (exit_code == 3)
  expect last_line(run.stderr).contains(`can't write the record: "batch.rec`)
}

test "if the file can't be written, no dose is sent and no file is left" {
  in_lab(() => {
    prepare_one_pigment("white", 800, 10)
    set_disk_fault(each(:full, :error, :error_after(1)))
    expect_unsaved(run_command(recorded), 3)
    expect Peers.pours.is_empty() and saved_bytes() is none
  })
}

// Runs a command, and fills the disk during the dose with this number.
fn fill_disk_during(command: Str, dose: Int) -> CommandResult {
  run = meddle_during(command, dose, () => set_disk_fault(:full))
  set_disk_fault(:ok)
  expect Peers.pours.size == dose
  run
}

test "a save that fails later stops the batch, even after its last dose" {
  in_lab(() => {
    prepare_one_pigment("white", 800, 10)
    (dose, mg) = each((1, 400), (7, 797))
    run = fill_disk_during(recorded, dose)
    expect_unsaved(run, 1)
    expect run.stdout.starts_with("Trial: NOT FINISHED\n") and printed(run, "white", 3) == mg
  })
}

test "a failed save doesn't hide another reason to stop, or its exit code" {
  in_lab(() => {
    prepare_one_pigment("white", 800, 10)
    (conduct, exit_code, reason) = each(
      (Conduct { misread_mg: 1500 }, 4, "its canister fell by 400 mg"),
      (Conduct { is_removed: true }, 1, "no canister of white"),
    )
    Peers.mishaps[1] = conduct
    run = fill_disk_during(recorded, 1)
    expect_unsaved(run, exit_code)
    expect run.stderr.contains(reason)
  })
}

test "of two new batches that are begun together with one file, only one pours" {
  in_lab(() => {
    prepare_one_pigment("white", 800, 10)
    (first, second) = (start_command(recorded), start_command(recorded))
    expect [outcome(first).exit_code, outcome(second).exit_code].sorted() == [0, 3]
    expect doses_sent() == usual_doses
  })
}

// ## Resuming between doses

// Leaves 600 mg of white's 800 in the container.
fn clog_nozzle() {
  prepare_one_pigment("white", 800, 10)
  for dose in 3..8 { Peers.mishaps[dose] = Conduct { percent: 0 } }
  expect printed(expect_run(recorded, 1, [400, 200, 100, 100, 100, 100, 100]), "white", 3) == 600
}

test "a batch is resumed once its nozzle is cleared, and a mixed one is only printed again" {
  in_lab(() => {
    clog_nozzle()
    Peers.canisters["white"] = 5000
    expect expect_run(resumed_away, 2).stderr.contains("DISPENSER_URL")

    Peers.offset_mg = 3
    expect expect_run(resumed, 3).stderr
      == "dispense: nothing was poured: the scale shows 603 mg, but the batch was saved at 600 mg\n"

    Peers.offset_mg = 2
    run = expect_run(resumed, 0, [100, 49, 24, 12, 10])
    expect run.stdout.starts_with("Trial: mixed\n") and printed(run, "white", 3) == 797
    expect expect_run(resumed_away, 0) == CommandResult { stdout: run.stdout }
  })
}

test "a resume that can't weigh, finds less, or can't save, changes nothing" {
  in_lab(() => {
    clog_nozzle()
    set_peer("scale", :down)
    expect expect_run(resumed, 3).stderr.contains("can't read the scale")
    set_peer("scale", :ok)

    Peers.offset_mg = -3
    expect expect_run(resumed, 3).stderr.contains("shows 597 mg")

    set_disk_fault(:full)
    expect_unsaved(expect_run("{resumed} --noise 3", 3), 3)
  })
}

test "a resume counts dry doses afresh" {
  in_lab(() => {
    clog_nozzle()
    Peers.usual = Conduct { percent: 0 }
    _ = expect_run(resumed, 1, [100, 100, 100, 100, 100])
  })
}

test "the weight can't creep from one resume to the next" {
  in_lab(() => {
    clog_nozzle()
    Peers.canisters["white"] = 0
    Peers.offset_mg = 2
    expect printed(expect_run(resumed, 1), "total", 3) == 600
    Peers.offset_mg = 4
    _ = expect_run(resumed, 3)
  })
}

test "a rescue that didn't fit is tried again in a larger container" {
  in_lab(() => {
    parts: List<Part> = [("white", 800, 10), ("black", 100, 10)]
    write_recipe("one.json", 1000, parts)
    Peers.canisters["white"] = 10_000
    Peers.mishaps[8] = Conduct { percent: 300 }
    first = expect_run(recorded, 1, usual_doses + [50])
    expect expect_run(resumed, 1).stdout == first.stdout

    write_recipe("one.json", 1000, [("white", 800, 10), ("black", 150, 10)])
    expect expect_run(resumed, 2).stderr.contains("batch.rec is the record of a recipe with")
    write_recipe("one.json", 999, parts)
    expect expect_run(resumed_away, 2).stderr.contains("batch.rec has a container_mg of 1000")

    write_recipe("one.json", 2000, parts)
    run = expect_run(resumed, 0, [201, 101, 50, 25, 13, 10])
    expect printed(run, "white", 2) == 1200 and printed(run, "black", 2) == 150
    expect printed(run, "white", 3) == 1197 and printed(run, "black", 3) == 150

    write_recipe("one.json", 1000, parts)
    expect expect_run(resumed, 2).stderr.contains("batch.rec has a container_mg of 2000")
  })
}

fn interrupt_during(command: Str, dose: Int) {
  expect signal_during(command, dose, :int).exit_code == 130 and Peers.pours.size == dose
}

test "the totals are kept under --scale-only, even those of a pigment that's finished" {
  in_lab(() => {
    write_recipe("one.json", 1000, [("white", 800, 10), ("black", 100, 10)])
    Peers.mishaps[1] = Conduct { wasted_mg: 13 }
    interrupt_during("{recorded} --scale-only", 8)
    expect_disagreement(expect_run(resumed, 4), "white", 797, 810)

    run = expect_run("{resumed} {each("--scale-only", "--noise 3")}", 0, [25, 12, 10])
    expect expect_run(resumed, 0).stdout == run.stdout
  })
}

// ## Resuming with a dose open

fn expect_open_dose_credited(command: Str) {
  run = expect_run(command, 0, [125, 62, 31, 16, 10])
  expect run.stderr.starts_with("white: asked for 200 mg, weighed 150 mg\n")
  expect printed(run, "white", 3) == 794 and printed(run, "total", 3) == 794
}

test "a killed run's dose is credited by the resume, even if it begins late" {
  in_lab(() => {
    kill_during_second_dose(each(0s, 9s))
    expect_open_dose_credited(resumed)
  })
}

test "an open dose whose canister is higher needs --scale-only" {
  in_lab(() => {
    kill_during_second_dose()
    Peers.canisters["white"] = each(9601, 20_000)
    run = expect_run(resumed, 4)
    expect_unexplained(run, 400, 150)
    expect run.stderr.contains("refilled or removed") and run.stderr.contains("--scale-only")
    expect_open_dose_credited("{resumed} --scale-only")
  })
}

test "an open dose waits for a missing canister or container to be put back" {
  in_lab(() => {
    kill_during_second_dose()
    _ = Peers.canisters.swap_remove("white")
    expect expect_run(resumed, 4).stderr.contains("refilled or removed")
    Peers.canisters["white"] = 9450

    Peers.offset_mg = -700
    run = expect_run(resumed, 4)
    expect_unexplained(run, 400, -550)
    expect run.stderr.contains("the weight fell by 550 mg")
    Peers.offset_mg = 0
    expect_open_dose_credited(resumed)
  })
}

test "a dose that stopped the batch is weighed again, in place of its earlier weighings" {
  in_lab(() => {
    prepare_one_pigment("white", 800, 10)
    Peers.mishaps[1] = Conduct { misread_mg: -8 }
    interrupt_during(recorded, 1)

    Peers.mishaps[2] = Conduct { misread_mg: 1500 }
    bumped = expect_run(resumed, 4, [204])
    expect_unexplained(bumped, 392, 1704)
    expect_disagreement(bumped, "white", 2096, 604)

    Peers.offset_mg = -13
    low = expect_run(resumed, 4)
    expect_unexplained(low, 392, 199)
    expect_disagreement(low, "white", 591, 604)

    Peers.offset_mg = -8
    expect printed(expect_run(resumed, 0, [102, 51, 25, 13, 10]), "white", 3) == 797
  })
}

test "a dose stays open while it can't be weighed, and then doesn't count as a dry one" {
  in_lab(() => {
    prepare_one_pigment("white", 800, 10)
    Peers.usual = Conduct { percent: 0 }
    run = meddle_during(recorded, 1, () => { Peers.is_jammed = true })
    expect run.exit_code == 4
    _ = expect_run(resumed, 3)

    Peers.is_jammed = false
    _ = expect_run(resumed, 1, [400, 400, 400, 400, 400])
  })
}

test "a dose whose weighing couldn't be saved is credited once" {
  in_lab(() => {
    prepare_one_pigment("white", 800, 10)
    _ = fill_disk_during(recorded, each(1, 7))
    set_disk_fault(:full)
    expect_unsaved(expect_run(resumed, 3), 3)

    set_disk_fault(:ok)
    run = run_command(resumed)
    expect run.exit_code == 0 and printed(run, "white", 3) == 797
    expect doses_sent() == usual_doses
  })
}

test "an open dose that fails exits with 4, even if that can't be saved" {
  in_lab(() => {
    kill_during_second_dose()
    Peers.canisters["red"] = 9999
    set_disk_fault(:full)
    expect_unsaved(expect_run(resumed, 4), 4)
  })
}

test "a resume goes by its own --finish" {
  in_lab(() => {
    prepare_one_pigment("white", 800, 10)
    Peers.mishaps[4] = Conduct { percent: 60 }
    killed = run_until_killed("{recorded} --finish 10", is_scale_only: false, kills: [4])
    expect killed.exit_code == 137 and doses_sent() == [400, 200, 100, 100]

    (option, doses, mg): (Str, List<Int>, Int) =
      each(("--finish 4", [40], 800), ("", [20, 10], 790))
    run = expect_run("{resumed} {option}", 0, doses)
    expect run.stderr.starts_with("white: asked for 100 mg, weighed 60 mg\n")
    expect printed(run, "white", 3) == mg
  })
}
