// These tests run the real main against fake devices, on a simulated network and clock.
import sim
import server/scenarios {
  CommandResult, Peers, peer_address, run_command, set_peer_deadline, write_file,
}
import ./lab { Conduct, Lab }
import ./scenes/steps {
  Part, doses_sent, expect_run, expect_true_record, prepare_one_pigment, printed, recorded, resumed,
  run_until_killed, sage, saved_bytes, write_recipe,
}

with scenarios
with Peers = Lab {}

pub fn in_lab(story: fn()) {
  variables: [Str] = [
    "DISPENSER_URL={peer_address("dispenser")}",
    "SCALE_URL={peer_address("scale")}",
  ]
  scenarios.run(main, autostart: false, settings: variables, files: [("sage.json", sage)], story)
}

// Like `in_lab`, but with no addresses set.
fn away_from_rig(story: fn()) {
  scenarios.run(main, autostart: false, files: [("sage.json", sage)], story)
}

// ## Before the first dose

test "a recipe that can't be read is reported" {
  in_lab(() => {
    expect run_command("x") == CommandResult {
      exit_code: 2,
      stderr: "dispense: can't read the recipe: \"x\": no such file or folder\n",
    }

    write_file("bad.json", `{"name": "Bad", "container_mg": 5, "ingredients": []}`)
    expect run_command("bad.json") == CommandResult {
      exit_code: 2,
      stderr: "dispense: can't read the recipe: \"ingredients\": can't be empty\n",
    }
  })
}

test "the devices' addresses are required" {
  away_from_rig(() => {
    expect run_command("sage.json")
      == CommandResult { exit_code: 2, stderr: "dispense: DISPENSER_URL isn't set\n" }
  })
}

test "the scale's address is required too" {
  scenarios.run(
    main,
    autostart: false,
    settings: ["DISPENSER_URL={peer_address("dispenser")}"],
    files: [("sage.json", sage)],
    () => {
      expect run_command("sage.json")
        == CommandResult { exit_code: 2, stderr: "dispense: SCALE_URL isn't set\n" }
    },
  )
}

fn expect_bad_input(command: Str, reason: Str) {
  run = run_command(command)
  expect run.exit_code == 2 and run.stdout.is_empty() and run.stderr.contains(reason)
}

test "away from the rig, --patience is checked first, then the recipe, and then the addresses" {
  away_from_rig(() => {
    write_recipe("r.json", 1000, [("white", 800, 10)])
    expect_bad_input("r.json --patience 1999ms", "--patience")
    expect_bad_input("r.json --patience 2s --noise 10 --scale-only", "DISPENSER_URL")

    write_recipe("r.json", 1000, [("white", 800, 20), ("black", 100, 2)])
    expect_bad_input("r.json --noise 20", "black")
    expect_bad_input("r.json --noise 21", "white")
    expect_bad_input("r.json --noise 20 --patience 1s", "--patience")

    write_recipe("r.json", 1000, [("black", 100, 1)])
    expect_bad_input("r.json", "--noise")

    write_recipe("r.json", 1000, [("black", 100, 100)])
    expect_bad_input("r.json", "tolerance_mg must be less than mg")
    expect_bad_input("missing.json", "no such file")
  })
}

test "away from the rig, times are read and --record is checked before the addresses" {
  away_from_rig(() => {
    write_recipe("r.json", 10_000, [("white", 800, 10)])
    expect_bad_input("r.json --record batch.rec --patience 3s", "DISPENSER_URL")
    expect_bad_input("r.json --record batch.rec --resume", "batch.rec")
    expect_bad_input("r.json --patience 4500ms --grace 1m", "DISPENSER_URL")
    expect_bad_input("r.json --patience soon --scale-only", "--patience")
  })
}

test "a recipe that's larger than its container is a mistake, reported after the tolerances" {
  away_from_rig(() => {
    write_recipe("r.json", 899, [("white", 800, 10), ("black", 100, 10)])
    expect_bad_input("r.json", "the recipe adds up to 900 mg, but its container_mg is 899")
    expect_bad_input("r.json --noise 11", "--noise")

    write_recipe("r.json", 900, [("white", 800, 10), ("black", 100, 10)])
    expect_bad_input("r.json", "DISPENSER_URL")
  })
}

test "away from the rig, each mistake in a recipe is named, and the largest recipe has none" {
  away_from_rig(() => {
    write_recipe("r.json", 10_000, [("white", 800, 10), ("black", 100, 10), ("white", 50, 10)])
    expect_bad_input("r.json", "repeat")

    write_file("r.json", sage.replace(`"name"`, `"stir": true, "name"`))
    expect_bad_input("r.json", "allowed")

    write_recipe("r.json", 10_000, [("white", 800, 800)])
    expect_bad_input("r.json", "tolerance_mg")

    write_recipe("r.json", 899, [("white", 800, 20), ("black", 100, 10)])
    expect_bad_input("r.json --resume --noise 11", "black")

    write_recipe("r.json", 1_000_000_000, [("white", 999_999_998, 1), ("black", 2, 1)])
    expect_bad_input("r.json --noise 0", "DISPENSER_URL")
  })
}

test "a wrong command line exits with 2, and only --help exits with 0 without mixing" {
  in_lab(() => {
    wrong = each("", "sage.json sage.json", "sage.json --noise -1", "sage.json --grace -1s")
    expect run_command(wrong).exit_code == 2
    expect run_command("sage.json --help").exit_code == 0
    expect Peers.pours.is_empty()
  })
}

test "a --patience under 2s is refused before anything is poured" {
  in_lab(() => {
    run = run_command("sage.json --patience {each("0s", "1s", "1999ms")}")
    expect Peers.pours.is_empty()
    expect run.exit_code == 2 and run.stderr.contains("--patience")
  })
}

test "a tolerance that the scale can't see is refused before anything is poured" {
  in_lab(() => {
    prepare_one_pigment("black", 100, 2)
    Peers.min_dose_mg = 1
    expect run_command("one.json --noise 20") == CommandResult {
      exit_code: 2,
      stderr: "dispense: black has a tolerance of 2 mg, which the scale can't see with a --noise of 20 mg\n",
    }

    expect Peers.pours.is_empty()
  })
}

// ## Saving

test "a new batch refuses a file that exists, after the recipe's mistakes and before the addresses" {
  away_from_rig(() => {
    write_recipe("one.json", 899, [("white", 800, 10), ("black", 100, 10)])
    expect_bad_input(recorded, "container_mg")
    write_recipe("r.json", 1000, [("white", 800, 10)])
    expect_bad_input("r.json --record batch.rec", "DISPENSER_URL")
    expect saved_bytes() is none

    write_file("batch.rec", "an earlier batch\n")
    expect_bad_input(recorded, "container_mg")
    expect_bad_input("r.json --record batch.rec", "batch.rec already exists")
    expect scenarios.read_file("batch.rec") == "an earlier batch\n"
  })
}

// ## Resuming

test "a resume needs a sound file, after the recipe's mistakes and before the addresses" {
  away_from_rig(() => {
    write_recipe("one.json", each(800, 1000), [("white", 800, 10)])
    expect_bad_input("one.json --resume --noise 11", "--noise")
    expect_bad_input("one.json --resume", "--record")
    expect expect_run(resumed, 2).stderr.contains(`"batch.rec": no such file`)

    write_file("batch.rec", each("", "an earlier batch\n"))
    expect expect_run(resumed, 2).stderr.contains("batch.rec is damaged")
  })
}

// ## Finishing doses

test "--finish is a whole number from 1 to 1000, and is checked before the recipe" {
  away_from_rig(() => {
    write_recipe("r.json", 10_000, [("white", 800, 10)])
    for wrong in ["0", "1001", "2.5", "-1", "ten", "99999999999999999999", ""] {
      expect_bad_input("r.json --finish {wrong}", "--finish")
    }

    expect_bad_input("missing.json --finish 0", "--finish")
    expect_bad_input("r.json --finish 1", "DISPENSER_URL")
    expect_bad_input("r.json --finish 1000", "DISPENSER_URL")
    expect run_command("--help").stdout.contains("--finish N")
  })
}

// ## Against a model

// Wide tolerances make this five doses, so that each gets every kind of fault.
const rough: List<Part> = [("white", 8000, 2000), ("green", 1600, 400), ("black", 400, 200)]

fn expect_nothing_poured_twice(run_with_faults: fn() -> CommandResult) {
  in_lab(() => {
    write_recipe("rough.json", 150_000, rough)
    set_peer_deadline("dispenser", 10s)
    run = run_with_faults()
    if run.exit_code is 0 | 1 { expect_true_record(run) }
    if run.exit_code == 0 { expect Peers.pours.size == 5 }
    if run.exit_code is 2 | 3 { expect Peers.pours.is_empty() }

    // A killed run's dose may still be on its way. It's the first run's if it begins within the
    // 10 s that the dispenser is allowed.
    deadline = Clock.now() + 10s
    again = run_command("rough.json")
    earlier_mg = Peers.pours.filter(pour => pour.begins <= deadline).sum(pour => pour.mg)
    if earlier_mg == 0 {
      expect again.exit_code == 0 and Peers.pours.size == 5
      expect_true_record(again)
    } else {
      expect again.exit_code == 3 and again.stderr.contains("the scale shows {earlier_mg} mg")
    }

    // The dispenser is exact here, so a dose that was repeated or skipped would show.
    doses = Peers.pours.map(pour => pour.mg)
    expect [4000, 2000, 800, 400, 200].first_items(doses.size) == doses
  })
}

// One simulation has too few runs for all of this story's faults, so two tests share them.
const message_faults: [sim.FaultKind] = [
  :lost_request,
  :lost_reply,
  :late_request,
  :silence,
  :cut_short,
]

test "whichever message is lost, late or cut short, nothing is poured twice" {
  set_time_limit(120s)
  expect_nothing_poured_twice(() => simulate(only: message_faults, () => run_command("rough.json")))
}

test "whatever else fails, and if the run is killed and begun again, nothing is poured twice" {
  set_time_limit(120s)
  expect_nothing_poured_twice(
    () => simulate(except: message_faults, () => run_command("rough.json"))
  )
}

// This story is short enough for every kind of fault in one test.
fn write_gray(file: Str) {
  write_recipe(file, 12_600, [("white", 8000, 2000), ("black", 400, 200)], title: "Gray")
}

test "whatever fails around an unanswered overshoot, a rescue that only just fits is kept to" {
  set_time_limit(120s)
  in_lab(() => {
    write_gray("gray.json")
    set_peer_deadline("dispenser", 10s)
    Peers.canisters["black"] = 600
    Peers.mishaps[1] = Conduct { percent: 300, answer: :hang_up }
    run = simulate(() => run_command("gray.json"))

    doses = Peers.pours.map(pour => pour.mg)
    expect [12_000, 300, 150].first_items(doses.size) == doses
    match run.exit_code {
      0 => {
        expect run.stdout == """
          Gray: mixed
          pigment  recipe mg  target mg  poured mg  off by
          white         8000      12000      12000       0
          black          400        600        450    -150
          total         8400      12600      12450    -150

          """
        expect doses.size == 3
      }
      2 | 3 => expect doses.is_empty()
      // Only the last dose may be missing from the record.
      4 => expect printed(run, "total", 3) == doses.sum()
        or printed(run, "total", 3) == doses.first_items(doses.size - 1).sum()
      // SIGTERM is handled like Ctrl-C.
      143 => if not doses.is_empty() { expect printed(run, "total", 3) == doses.sum() }
      else => expect run.exit_code == 137  // It was killed.
    }
  })
}

// Gray's first dose overshoots, so the enlarged targets have to outlast the fault too. That comes
// in the first run, or in the resume of one that was killed.
fn expect_finished_by_a_resume(is_resume: Bool, run_with_faults: fn(Str) -> CommandResult) {
  in_lab(() => {
    write_gray("one.json")
    set_peer_deadline("dispenser", 10s)
    Peers.mishaps[1] = Conduct { percent: 300 }
    if is_resume {
      _ = run_until_killed(recorded, is_scale_only: false, kills: [1])
    }

    (earlier, file) = (doses_sent(), saved_bytes())
    run = run_with_faults(if is_resume { resumed } else { recorded })
    if run.exit_code is 2 | 3 {
      expect doses_sent() == earlier

      // The file can only be left changed if the disk fails again, as the save is being undone.
      expect saved_bytes() == file or run.stderr.ends_with("(it may not be as it was)\n")
    }

    again = run_command(if saved_bytes() is none { recorded } else { resumed })
    expect again.exit_code == 0 and doses_sent() == [4000, 300, 150]
    expect printed(again, "white", 3) == 12_000 and printed(again, "black", 3) == 450
  })
}

test "whichever message is lost, late or cut short, a resume finishes the batch" {
  set_time_limit(120s)
  expect_finished_by_a_resume(
    false,
    command => simulate(only: message_faults, () => run_command(command)),
  )
}

test "wherever a run is killed, or its disk or power fails, a resume finishes the batch" {
  set_time_limit(120s)
  expect_finished_by_a_resume(
    false,
    command => simulate(except: message_faults, () => run_command(command)),
  )
}

test "wherever a resume is killed, or its disk or power fails, another finishes the batch" {
  set_time_limit(120s)
  expect_finished_by_a_resume(
    true,
    command => simulate(except: message_faults, () => run_command(command)),
  )
}
