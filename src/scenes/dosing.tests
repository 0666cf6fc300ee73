// From the empty container to the last dose: their sizes, and those that go unanswered or are dry.
import json
import server/scenarios {
  CommandResult, Peers, run_command, set_peer, start_command, wait, write_file,
}
import ../lab { Answer, Conduct, Lab }
import ../main { in_lab }
import ./steps {
  expect_run, expect_true_record, first_black_dose, last_line, meddle_during, outcome,
  prepare_one_pigment, printed, really_poured, sage, start_until_dose, usual_doses, write_recipe,
}

with scenarios
with Peers = Lab {}

// ## Before the first dose

test "a device that's off is reported at once" {
  in_lab(() => {
    device = each("dispenser", "scale")
    set_peer(device, :down)
    began = Clock.now()
    run = run_command("sage.json")
    expect run.exit_code == 3 and run.stderr.contains("can't read the {device}: ")
    expect Clock.now() - began < 5s
  })
}

fn expect_refusal(reason: Str) {
  expect run_command("sage.json")
    == CommandResult { exit_code: 3, stderr: "dispense: nothing was poured: {reason}\n" }
  expect Peers.pours.is_empty()
}

test "a container that isn't empty, or isn't there, is refused" {
  in_lab(() => {
    mg = each(3, -3, 40_000)
    Peers.offset_mg = mg
    expect_refusal("the scale shows {mg} mg, so put an empty container on it and zero it")
  })
}

test "a recipe that can't be made is refused" {
  in_lab(() => {
    Peers.canisters["black"] = 3999
    expect_refusal("it takes 4000 mg of black, but the dispenser has 3999 mg left")

    Peers.canisters["black"] = Int.min_value()
    expect_refusal("it takes 4000 mg of black, but the dispenser has 0 mg left")

    _ = Peers.canisters.swap_remove("black")
    expect_refusal("the dispenser has no canister of black")

    Peers.min_dose_mg = 51
    expect_refusal("green has a tolerance of 50 mg, but the smallest dose is 51 mg")
  })
}

test "a dose that was on its way when a run was killed keeps the next run from starting" {
  in_lab(() => {
    Peers.mishaps[1] = Conduct { begins_after: 9s }
    start_until_dose("sage.json", 1).signal(:kill)
    run = run_command("sage.json")
    expect run.exit_code == 3 and run.stderr.contains("the scale shows 40000 mg")
    expect Peers.pours.size == 1
  })
}

test "a second run leaves the batch that's under way alone" {
  in_lab(() => {
    first = start_command("sage.json")
    wait(each(20ms, 100ms, 1s, 12s, 1m))  // Any sooner, and both may weigh before either doses.
    second = start_command("sage.json")
    run = outcome(first)
    expect run.exit_code == 0 and outcome(second).exit_code == 3
    expect_true_record(run)
  })
}

// ## Dosing

test "a batch is mixed, and its actual recipe is printed" {
  in_lab(() => {
    run = run_command("sage.json")
    expect run.exit_code == 0
    expect run.stdout == """
      Sage 12: mixed
      pigment  recipe mg  target mg  poured mg  off by
      white        80000      80000      79843    -157
      green        16000      16000      15968     -32
      black         4000       4000       3984     -16
      total       100000     100000      99795    -205

      """
    expect run.stderr.starts_with("white: asked for 40000 mg, weighed 40000 mg\n")
    expect_true_record(run)
  })
}

test "a dispenser that pours from half to double what it's asked still meets the targets" {
  in_lab(() => {
    Peers.usual = Conduct { percent: each(50, 130, 200) }
    run = run_command("sage.json")
    expect run.exit_code == 0 and printed(run, "total", 2) == 100_000
    expect_true_record(run)
  })
}

test "a pigment's name reaches the dispenser as it is, and can't forge a line of the output" {
  in_lab(() => {
    name = "bl\"é\ntotal 1"
    write_file("sage.json", sage.replace(`"black"`, json.encode(name)))
    Peers.canisters[name] = 10_000
    run = run_command("sage.json")
    expect run.exit_code == 0 and really_poured(name) == 3984
    expect run.stdout.lines().size == 6 and run.stderr.lines().size == Peers.pours.size
  })
}

test "a dose that overfills the container ends the batch" {
  in_lab(() => {
    Peers.mishaps[1] = Conduct { percent: 400 }
    run = run_command("sage.json")
    expect run.exit_code == 1 and run.stdout.starts_with("Sage 12: NOT FINISHED\n")
    expect last_line(run.stderr)
      == "dispense: the batch can't be saved: the batch takes 160000 mg, but the container holds 150000 mg"
    expect Peers.pours.size == 1
    expect_true_record(run)
  })
}

test "a container with no room for half of what's lacking may still have room to finish" {
  in_lab(() => {
    write_file("sage.json", sage.replace("150000", "100000"))
    Peers.mishaps[1] = Conduct { percent: 200, extra_mg: 50 }  // This is within white's tolerance.
    run = run_command("sage.json")
    expect run.exit_code == 0
    expect really_poured("black") == 3980 and printed(run, "total", 3) == 99_998
    expect_true_record(run)
  })
}

// ## Finishing doses

test "--finish says how close a pigment has to be before it's asked for the rest" {
  in_lab(() => {
    prepare_one_pigment("white", 800, 10)
    (finish, doses, mg): (Int, List<Int>, Int) = each(
      (10, [400, 200, 100, 100], 800),
      (9, [400, 200, 100, 50, 50], 800),
      (80, [800], 800),
      (1, usual_doses, 797),
    )
    expect printed(expect_run("one.json --finish {finish}", 0, doses), "white", 3) == mg
  })
}

test "a finishing dose is followed by another only if it leaves its pigment short" {
  in_lab(() => {
    prepare_one_pigment("white", 800, 10)
    (percent, doses, mg): (Int, List<Int>, Int) =
      each((80, [400, 200, 100, 100, 20], 800), (90, [400, 200, 100, 100], 790))
    Peers.mishaps[4] = Conduct { percent, answer: each(:when_done, :hang_up) }
    expect printed(expect_run("one.json --finish 10", 0, doses), "white", 3) == mg
  })
}

test "a finishing dose that overshoots is rescued, and --finish goes by the new targets" {
  in_lab(() => {
    write_recipe("two.json", 10_000, [("white", 800, 10), ("black", 100, 10)])
    Peers.canisters["white"] = 10_000
    Peers.mishaps[5] = Conduct { percent: 120 }
    run = expect_run("two.json --finish 10", 0, [400, 200, 100, 100, 100, 80, 80])
    expect printed(run, "white", 2) == 960 and printed(run, "black", 2) == 120
    expect printed(run, "white", 3) == 960 and printed(run, "black", 3) == 120
    expect really_poured("white") == 960 and really_poured("black") == 120
  })
}

test "a canister without all that's lacking may still have enough to finish" {
  in_lab(() => {
    prepare_one_pigment("white", 800, 10)
    Peers.canisters["white"] = 800
    Peers.mishaps[1] = Conduct { wasted_mg: 5 }
    expect printed(expect_run("one.json --finish 10", 0, [400, 200, 100, 90]), "white", 3) == 790
  })
}

// ## Unanswered doses

test "after an unanswered dose, the next one goes by what the scale found" {
  in_lab(() => {
    percent = each(0, 40, 100)
    answer: Answer = each(:too_late, :hang_up, :status(500), :status(429), :status(202))
    Peers.mishaps[1] = Conduct { percent, answer, begins_after: each(0s, 9s) }
    run = run_command("sage.json")
    expect run.exit_code == 0
    expect run.stderr.starts_with("white: a dose of 40000 mg went unanswered (")
    expect Peers.pours[1].asked_mg == (80_000 - 400 * percent) / 2
    expect_true_record(run)
  })
}

test "--grace allows for a dispenser that begins later still" {
  in_lab(() => {
    Peers.mishaps[1] = Conduct { answer: :hang_up, begins_after: 59s }
    run = run_command("sage.json --grace 1m")
    expect run.exit_code == 0 and Peers.pours[1].asked_mg == 20_000
    expect_true_record(run)
  })
}

test "an unanswered dose that can't be weighed is never repeated" {
  in_lab(() => {
    Peers.mishaps[2] = Conduct { answer: :too_late }
    run = meddle_during("sage.json", 2, () => set_peer("scale", :down))
    expect run.exit_code == 4 and Peers.pours.size == 2
    expect run.stdout.contains("may hold more or less") and printed(run, "white", 3) == 40_000
    expect last_line(run.stderr).starts_with(
      "dispense: a dose of 20000 mg of white couldn't be weighed, and isn't in the record: can't read the scale: "
    )
  })
}

// ## Dry doses

test "five doses in a row that pour nothing end the batch, and four don't" {
  in_lab(() => {
    for dose in [2, 3, 4, 5, 7, 8, 9, 10, 11] { Peers.mishaps[dose] = Conduct { percent: 0 } }
    run = run_command("sage.json")
    expect run.exit_code == 1 and Peers.pours.size == 11
    expect last_line(run.stderr)
      == "dispense: 5 doses of white in a row poured nothing, though the dispenser says that the last one was done"
    expect_true_record(run)
  })
}

test "a dispenser that refuses every dose is reported" {
  in_lab(() => {
    Peers.usual = Conduct { percent: 0, answer: :status(409) }
    run = run_command("sage.json")
    expect run.exit_code == 1
    expect last_line(run.stderr).ends_with("and the last went unanswered (HTTP status 409)")
  })
}

test "small doses that do come out aren't taken for a blocked nozzle, whatever --noise is" {
  in_lab(() => {
    Peers.usual = Conduct { percent: each(50, 100) }

    // This is the most noise that black allows. At half strength, all of 83 mg comes in such gains.
    write_file("sage.json", sage.replace(`"mg": 4000`, each(`"mg": 4000`, `"mg": 83`)))
    run = run_command("sage.json --noise 20")
    expect run.exit_code == 0
    expect_true_record(run)
  })
}

test "a drifting scale doesn't pass for pigment from a blocked nozzle" {
  in_lab(() => {
    write_file("sage.json", sage.replace(`"mg": 4000`, `"mg": 50`))
    Peers.drift_mg = 1
    for dose in first_black_dose..100 { Peers.mishaps[dose] = Conduct { percent: 0 } }
    run = run_command("sage.json")
    expect really_poured("black") == 0
    expect run.exit_code == 1 and Peers.pours.size == first_black_dose + 4
    expect last_line(run.stderr).contains("5 doses of black in a row poured nothing")
  })
}
