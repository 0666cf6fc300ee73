// The mistakes that main reports before it calls a device. The tests of a run itself are in
// scenes/.
import server/scenarios { CommandResult, Peers, peer_address, run_command, write_file }
import ./lab { Lab }
import ./scenes/steps {
  expect_run, prepare_one_pigment, recorded, resumed, sage, saved_bytes, write_recipe,
}

with scenarios
with Peers = Lab {}

// Runs a story in which the command has the fake devices' addresses.
pub fn in_lab(story: fn()) {
  variables: [Str] = [
    "DISPENSER_URL={peer_address("dispenser")}",
    "SCALE_URL={peer_address("scale")}",
  ]
  scenarios.run(main, autostart: false, settings: variables, files: [("sage.json", sage)], story)
}

// Like `in_lab`, but with no addresses set.
fn away_from_rig(story: fn()) {
  scenarios.run(main, autostart: false, files: [("sage.json", sage)], story)
}

// ## The options

test "a wrong command line exits with 2, and only --help exits with 0 without mixing" {
  in_lab(() => {
    wrong = each("", "sage.json sage.json", "sage.json --noise -1", "sage.json --grace -1s")
    expect run_command(wrong).exit_code == 2
    expect run_command("sage.json --help").exit_code == 0
    expect Peers.pours.is_empty()
  })
}

test "a --patience under 2s is refused before anything is poured" {
  in_lab(() => {
    run = run_command("sage.json --patience {each("0s", "1s", "1999ms")}")
    expect Peers.pours.is_empty()
    expect run.exit_code == 2 and run.stderr.contains("--patience")
  })
}

fn expect_bad_input(command: Str, reason: Str) {
  run = run_command(command)
  expect run.exit_code == 2 and run.stdout.is_empty() and run.stderr.contains(reason)
}

test "--finish is a whole number from 1 to 1000, and is checked before the recipe" {
  away_from_rig(() => {
    write_recipe("r.json", 10_000, [("white", 800, 10)])
    for wrong in ["0", "1001", "2.5", "-1", "ten", "99999999999999999999", ""] {
      expect_bad_input("r.json --finish {wrong}", "--finish")
    }

    expect_bad_input("missing.json --finish 0", "--finish")
    expect_bad_input("r.json --finish 1", "DISPENSER_URL")
    expect_bad_input("r.json --finish 1000", "DISPENSER_URL")
    expect run_command("--help").stdout.contains("--finish N")
  })
}

test "away from the rig, --patience is checked first, then the recipe, and then the addresses" {
  away_from_rig(() => {
    write_recipe("r.json", 1000, [("white", 800, 10)])
    expect_bad_input("r.json --patience 1999ms", "--patience")
    expect_bad_input("r.json --patience 2s --noise 10 --scale-only", "DISPENSER_URL")

    write_recipe("r.json", 1000, [("white", 800, 20), ("black", 100, 2)])
    expect_bad_input("r.json --noise 20", "black")
    expect_bad_input("r.json --noise 21", "white")
    expect_bad_input("r.json --noise 20 --patience 1s", "--patience")

    write_recipe("r.json", 1000, [("black", 100, 1)])
    expect_bad_input("r.json", "--noise")

    write_recipe("r.json", 1000, [("black", 100, 100)])
    expect_bad_input("r.json", "tolerance_mg must be less than mg")
    expect_bad_input("missing.json", "no such file")
  })
}

test "away from the rig, times are read and --record is checked before the addresses" {
  away_from_rig(() => {
    write_recipe("r.json", 10_000, [("white", 800, 10)])
    expect_bad_input("r.json --record batch.rec --patience 3s", "DISPENSER_URL")
    expect_bad_input("r.json --record batch.rec --resume", "batch.rec")
    expect_bad_input("r.json --patience 4500ms --grace 1m", "DISPENSER_URL")
    expect_bad_input("r.json --patience soon --scale-only", "--patience")
  })
}

// ## The recipe

test "a recipe that can't be read is reported" {
  in_lab(() => {
    expect run_command("x") == CommandResult {
      exit_code: 2,
      stderr: "dispense: can't read the recipe: \"x\": no such file or folder\n",
    }

    write_file("bad.json", `{"name": "Bad", "container_mg": 5, "ingredients": []}`)
    expect run_command("bad.json") == CommandResult {
      exit_code: 2,
      stderr: "dispense: can't read the recipe: \"ingredients\": can't be empty\n",
    }
  })
}

test "away from the rig, each mistake in a recipe is named, and the largest recipe has none" {
  away_from_rig(() => {
    write_recipe("r.json", 10_000, [("white", 800, 10), ("black", 100, 10), ("white", 50, 10)])
    expect_bad_input("r.json", "repeat")

    write_file("r.json", sage.replace(`"name"`, `"stir": true, "name"`))
    expect_bad_input("r.json", "allowed")

    write_recipe("r.json", 10_000, [("white", 800, 800)])
    expect_bad_input("r.json", "tolerance_mg")

    write_recipe("r.json", 899, [("white", 800, 20), ("black", 100, 10)])
    expect_bad_input("r.json --resume --noise 11", "black")

    write_recipe("r.json", 1_000_000_000, [("white", 999_999_998, 1), ("black", 2, 1)])
    expect_bad_input("r.json --noise 0", "DISPENSER_URL")
  })
}

test "a tolerance that the scale can't see is refused before anything is poured" {
  in_lab(() => {
    prepare_one_pigment("black", 100, 2)
    Peers.min_dose_mg = 1
    expect run_command("one.json --noise 20") == CommandResult {
      exit_code: 2,
      stderr: "dispense: black has a tolerance of 2 mg, which the scale can't see with a --noise of 20 mg\n",
    }

    expect Peers.pours.is_empty()
  })
}

test "a recipe that's larger than its container is a mistake, reported after the tolerances" {
  away_from_rig(() => {
    write_recipe("r.json", 899, [("white", 800, 10), ("black", 100, 10)])
    expect_bad_input("r.json", "the recipe adds up to 900 mg, but its container_mg is 899")
    expect_bad_input("r.json --noise 11", "--noise")

    write_recipe("r.json", 900, [("white", 800, 10), ("black", 100, 10)])
    expect_bad_input("r.json", "DISPENSER_URL")
  })
}

// ## --record and its file

test "a new batch refuses a file that exists, after the recipe's mistakes and before the addresses" {
  away_from_rig(() => {
    write_recipe("one.json", 899, [("white", 800, 10), ("black", 100, 10)])
    expect_bad_input(recorded, "container_mg")
    write_recipe("r.json", 1000, [("white", 800, 10)])
    expect_bad_input("r.json --record batch.rec", "DISPENSER_URL")
    expect saved_bytes() is none

    write_file("batch.rec", "an earlier batch\n")
    expect_bad_input(recorded, "container_mg")
    expect_bad_input("r.json --record batch.rec", "batch.rec already exists")
    expect scenarios.read_file("batch.rec") == "an earlier batch\n"
  })
}

test "a resume needs a sound file, after the recipe's mistakes and before the addresses" {
  away_from_rig(() => {
    write_recipe("one.json", each(800, 1000), [("white", 800, 10)])
    expect_bad_input("one.json --resume --noise 11", "--noise")
    expect_bad_input("one.json --resume", "--record")
    expect expect_run(resumed, 2).stderr.contains(`"batch.rec": no such file`)

    write_file("batch.rec", each("", "an earlier batch\n"))
    expect expect_run(resumed, 2).stderr.contains("batch.rec is damaged")
  })
}

// ## The addresses

test "the devices' addresses are required" {
  away_from_rig(() => {
    expect run_command("sage.json")
      == CommandResult { exit_code: 2, stderr: "dispense: DISPENSER_URL isn't set\n" }
  })
}

test "the scale's address is required too" {
  scenarios.run(
    main,
    autostart: false,
    settings: ["DISPENSER_URL={peer_address("dispenser")}"],
    files: [("sage.json", sage)],
    () => {
      expect run_command("sage.json")
        == CommandResult { exit_code: 2, stderr: "dispense: SCALE_URL isn't set\n" }
    },
  )
}
