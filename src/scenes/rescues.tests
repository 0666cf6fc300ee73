// A pigment overshoots, or a canister runs low.
import server/scenarios { Peers, run_command }
import ../lab { Conduct, Lab }
import ../main { in_lab }
import ./steps {
  expect_true_record, first_black_dose, last_line, meddle_during, prepare_one_pigment, printed,
  really_poured,
}

with scenarios
with Peers = Lab {}

// ## Rescues

test "an overshoot enlarges the other pigments, even those that were finished" {
  in_lab(() => {
    Peers.mishaps[first_black_dose] = Conduct { percent: 250, answer: each(:when_done, :too_late) }
    run = run_command("sage.json")
    expect run.exit_code == 0
    expect run.stderr.contains("black: overshot by 1000 mg, so the batch grows to 125000 mg\n")
    expect run.stdout == """
      Sage 12: mixed
      pigment  recipe mg  target mg  poured mg  off by
      white        80000     100000      99842    -158
      green        16000      20000      19968     -32
      black         4000       5000       5000       0
      total       100000     125000     124810    -190

      """
    expect_true_record(run)
  })
}

test "an overshoot during a rescue is rescued too" {
  in_lab(() => {
    Peers.mishaps[1] = Conduct { percent: 220 }
    Peers.mishaps[2] = Conduct { percent: 250 }
    run = run_command("sage.json")
    expect run.exit_code == 0 and run.stderr.count("overshot") == 2
    expect printed(run, "total", 2) == 137_500
    expect_true_record(run)
  })
}

test "a rescue that doesn't fit the container isn't begun" {
  in_lab(() => {
    Peers.mishaps[first_black_dose] = Conduct { percent: 350 }
    run = run_command("sage.json")
    expect run.exit_code == 1 and Peers.pours.size == first_black_dose
    expect last_line(run.stderr)
      == "dispense: the batch can't be saved: black overshot by 3000 mg, and to make up for that the batch takes 174520 mg, but the container holds 150000 mg"
    expect printed(run, "total", 2) == 100_000
    expect_true_record(run)
  })
}

test "a rescue that needs more pigment than is left isn't begun" {
  in_lab(() => {
    Peers.canisters["green"] = 17_000
    Peers.mishaps[first_black_dose] = Conduct { percent: 250 }
    run = run_command("sage.json")
    expect run.exit_code == 1 and Peers.pours.size == first_black_dose
    expect last_line(run.stderr).ends_with(
      "to make up for that it takes 3952 mg of green, but the dispenser has 1032 mg left"
    )
    expect_true_record(run)
  })
}

test "a rescue may empty a canister, and isn't begun if that's a milligram short" {
  in_lab(() => {
    (green_mg, exit_code, target_mg) =
      each((20_000, 0, 20_000), (19_999, 0, 19_920), (19_920, 0, 19_920), (19_919, 1, 16_000))
    Peers.canisters["green"] = green_mg
    Peers.mishaps[first_black_dose] = Conduct { percent: 250 }
    run = run_command("sage.json")
    expect run.exit_code == exit_code and printed(run, "green", 2) == target_mg
    expect_true_record(run)
  })
}

test "a rescue counts on a canister that was refilled during the dose that overshot" {
  in_lab(() => {
    Peers.canisters["green"] = 16_000
    Peers.mishaps[first_black_dose] = Conduct { percent: 250 }
    run = meddle_during("sage.json", first_black_dose, () => { Peers.canisters["green"] = 4032 })
    expect run.exit_code == 0 and printed(run, "green", 2) == 20_000
    expect_true_record(run)
  })
}

test "a rescue doesn't count on a canister that was taken out during the dose that overshot" {
  in_lab(() => {
    Peers.mishaps[first_black_dose] = Conduct { percent: 250 }
    run = meddle_during("sage.json", first_black_dose, () => {
      _ = Peers.canisters.swap_remove("green")
    })

    expect run.exit_code == 1 and Peers.pours.size == first_black_dose
    expect last_line(run.stderr).ends_with("for that the dispenser has no canister of green")
    expect_true_record(run)
  })
}

// ## Canisters

test "a canister that runs low before its pigment is done ends the batch" {
  in_lab(() => {
    Peers.mishaps[1] = Conduct { wasted_mg: 140_001, answer: each(:when_done, :too_late) }
    run = run_command("sage.json --scale-only")
    expect run.exit_code == 1 and Peers.pours.size == 1
    expect last_line(run.stderr)
      == "dispense: the batch can't be saved: it takes 39800 mg of white, but the dispenser has 19999 mg left"
    expect_true_record(run)
  })
}

test "a canister without half of what's lacking may still have enough to finish" {
  in_lab(() => {
    Peers.canisters["white"] = 80_000
    Peers.mishaps[1] = Conduct { wasted_mg: 200 }
    run = run_command("sage.json")
    expect run.exit_code == 0
    expect really_poured("white") == 79_800
    expect_true_record(run)
  })
}

test "an unused canister that shows less than zero doesn't keep a batch from being mixed" {
  in_lab(() => {
    prepare_one_pigment("white", 800, 10)
    Peers.canisters["red"] = -3
    run = run_command("one.json")
    expect run.exit_code == 0 and printed(run, "white", 3) == 797
  })
}

test "a canister may be refilled during a batch" {
  in_lab(() => {
    run = meddle_during("sage.json", 2, () => { Peers.canisters["black"] = 90_000 })
    expect run.exit_code == 0
  })
}
