// How far the scale is believed, and which device is blamed when there's no reading.
import server/scenarios { Peers, run_command }
import ../lab { Conduct, Lab }
import ../main { in_lab }
import ./steps {
  doses_sent, expect_disagreement, expect_run, expect_true_record, first_black_dose, last_line,
  meddle_during, prepare_one_pigment, printed, really_poured, usual_doses,
}

with scenarios
with Peers = Lab {}

// ## Settling

test "a scale may take a whole second to notice a pour" {
  in_lab(() => {
    Peers.scale_lag = 1s
    run = run_command("sage.json")
    expect run.exit_code == 0 and printed(run, "total", 3) == 99_795
    expect_true_record(run)
  })
}

test "a scale that flickers within --noise doesn't stop the batch" {
  in_lab(() => {
    Peers.flicker_mg = each(-5, 5)
    for dose in [2, 3, 12] { Peers.mishaps[dose] = Conduct { percent: 0 } }
    expect run_command("sage.json").stderr.contains("the scale doesn't settle")

    run = run_command("sage.json --noise 5")
    expect run.exit_code == 0 and not run.stdout.contains("unexplained")
    expect ["white", "green", "black"].sum(name => printed(run, name, 3))
      == printed(run, "total", 3)
  })
}

test "a dispenser that stays busy gets no second dose, and --patience says how long to wait" {
  in_lab(() => {
    (option, patience) = each(("", 2m), ("--patience 20m", 20m))
    run = meddle_during("sage.json {option}", 1, () => { Peers.is_jammed = true })
    expect run.exit_code == 4 and Peers.pours.size == 1
    expect last_line(run.stderr).ends_with("isn't in the record: the dispenser stays busy")
    expect patience <= Clock.now() - Peers.pours[0].begins < patience + 10s
  })
}

test "a steady scale isn't blamed for a dispenser whose reads fail" {
  in_lab(() => {
    prepare_one_pigment("white", 800, 10)
    run = meddle_during("one.json --patience {each("4s", "4500ms", "5s")}", 1, () => {
      Peers.is_flaky = true
    })

    expect run.exit_code == 4 and doses_sent() == [400]
    expect run.stderr.contains("can't read the dispenser") and not run.stderr.contains("scale")
  })
}

test "a steady scale isn't blamed for slow replies" {
  in_lab(() => {
    prepare_one_pigment("white", 800, 10)
    Peers.reply_delay = 4900ms
    _ = expect_run("one.json --patience 2s", 0, usual_doses)
  })
}

// ## A falling weight

test "a container that's lifted off ends the batch" {
  in_lab(() => {
    run = meddle_during("sage.json", 2, () => { Peers.offset_mg = -70_000 })
    expect run.exit_code == 4 and Peers.pours.size == 2
    expect last_line(run.stderr).contains("the weight fell by 50000 mg")
    expect printed(run, "white", 3) == 40_000 and printed(run, "unexplained", 1) == -50_000
    expect printed(run, "total", 3) == -10_000
  })
}

// ## The scale against the canisters

test "a frozen scale stops the batch after one dose" {
  in_lab(() => {
    prepare_one_pigment("white", 800, 10)
    Peers.is_frozen = true
    Peers.usual = Conduct { answer: each(:when_done, :hang_up) }
    run = run_command("one.json")
    expect doses_sent() == [400]
    expect_disagreement(run, "white", 0, 400)
    expect printed(run, "white", 3) == 0 and printed(run, "total", 3) == 0
  })
}

test "an object that lands on the scale isn't recorded as pigment" {
  in_lab(() => {
    prepare_one_pigment("black", 4000, 20)
    Peers.mishaps[1] = Conduct { misread_mg: 1500 }
    run = run_command("one.json")
    expect_disagreement(run, "black", 3500, 2000)
    expect doses_sent() == [2000] and printed(run, "black", 3) == 0
    expect printed(run, "unexplained", 1) == 3500 and printed(run, "total", 3) == 3500
  })
}

test "a creeping scale stops the batch once its gains add up to too much" {
  in_lab(() => {
    prepare_one_pigment("black", 50, 10)
    Peers.usual = Conduct { percent: 0 }
    Peers.drift_mg = 5
    run = run_command("one.json")
    expect_disagreement(run, "black", 15, 0)
    expect doses_sent() == [25, 22, 20] and printed(run, "black", 3) == 10
    expect printed(run, "unexplained", 1) == 5 and printed(run, "total", 3) == 15
  })
}

test "with --scale-only, a frozen scale looks like a blocked nozzle" {
  in_lab(() => {
    prepare_one_pigment("white", 800, 10)
    Peers.is_frozen = true
    run = run_command("one.json --scale-only")
    expect run.exit_code == 1 and doses_sent() == [400, 400, 400, 400, 400]
  })
}

test "the totals may differ by the tolerance plus the noise" {
  in_lab(() => {
    prepare_one_pigment("white", 800, 10)
    Peers.canisters["red"] = -3
    Peers.mishaps[1] = Conduct { misread_mg: -12 }
    run = run_command("one.json")
    expect run.exit_code == 0 and printed(run, "white", 3) == 797
    expect doses_sent() == [400, 206, 103, 51, 26, 13, 10]
  })
}

test "a milligram more than that, either way, stops the batch" {
  in_lab(() => {
    prepare_one_pigment("white", 800, 10)
    Peers.canisters["red"] = -3
    gain_mg = each(387, 413)
    Peers.mishaps[1] = Conduct { misread_mg: gain_mg - 400 }
    run = run_command("one.json")
    expect_disagreement(run, "white", gain_mg, 400)
    expect doses_sent() == [400]
    expect printed(run, "white", 3) == 0 and printed(run, "unexplained", 1) == gain_mg
  })
}

test "a dose during which its canister is refilled is left out of the totals" {
  in_lab(() => {
    prepare_one_pigment("black", 4000, 20)
    Peers.mishaps[1] = Conduct { refill_mg: 12_000 }  // This leaves it with 20 g.
    run = run_command("one.json")
    expect run.exit_code == 0 and printed(run, "black", 3) == 3984
  })
}

test "the totals carry on after a refill" {
  in_lab(() => {
    prepare_one_pigment("white", 800, 10)
    for dose in [1, 3] { Peers.mishaps[dose] = Conduct { wasted_mg: 7 } }
    Peers.mishaps[2] = Conduct { refill_mg: 201 }
    run = run_command("one.json")
    expect_disagreement(run, "white", 500, 514)
    expect printed(run, "white", 3) == 600 and printed(run, "unexplained", 1) == 100
  })
}

test "a refill that's no larger than the pour is taken for a fault" {
  in_lab(() => {
    prepare_one_pigment("white", 800, 10)
    refill_mg = each(13, 400)
    Peers.mishaps[1] = Conduct { refill_mg }
    expect_disagreement(run_command("one.json"), "white", 400, 400 - refill_mg)
  })
}

test "a canister's fall ends at zero" {
  in_lab(() => {
    prepare_one_pigment("white", 800, 10)
    Peers.canisters["white"] = 800
    Peers.sag_mg = 500
    Peers.usual = Conduct { percent: 200 }
    expect run_command("one.json").exit_code == 0 and doses_sent() == [400]
  })
}

test "a false gain neither finishes a batch nor starts a rescue" {
  in_lab(() => {
    prepare_one_pigment("white", 800, 10)
    misread_mg = each(400, 600)
    Peers.mishaps[1] = Conduct { misread_mg }
    run = run_command("one.json")
    expect_disagreement(run, "white", 400 + misread_mg, 400)
    expect printed(run, "white", 2) == 800
  })
}

test "the totals carry on through a rescue" {
  in_lab(() => {
    for dose in [1, first_black_dose + 1] { Peers.mishaps[dose] = Conduct { wasted_mg: 150 } }
    Peers.mishaps[first_black_dose] = Conduct { percent: 250 }
    run = run_command("sage.json")
    expect_disagreement(run, "white", really_poured("white"), really_poured("white") + 300)
    expect Peers.pours.size == first_black_dose + 1
  })
}

test "totals that differ are reported ahead of a fifth dry dose" {
  in_lab(() => {
    prepare_one_pigment("white", 800, 10)
    Peers.usual = Conduct { percent: 0, wasted_mg: 3 }
    expect_disagreement(run_command("one.json"), "white", 0, 15)
    expect Peers.pours.size == 5
  })
}
