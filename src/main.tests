// These tests run the real main against fake devices, on a simulated network and clock.
import server/scenarios { CommandResult, Peers, peer_address, run_command, set_peer, write_file }
import ./lab { Lab }

with scenarios
with Peers = Lab {}

// 80 g of white, 16 g of green and 4 g of black, in a container that holds 150 g.
const sage: [u8] = embed "../examples/sage.json"

fn in_lab(story: fn()) {
  variables: [Str] = [
    "DISPENSER_URL={peer_address("dispenser")}",
    "SCALE_URL={peer_address("scale")}",
  ]
  scenarios.run(main, autostart: false, settings: variables, files: [("sage.json", sage)], story)
}

fn expect_refusal(reason: Str) {
  expect run_command("sage.json")
    == CommandResult { exit_code: 3, stderr: "dispense: nothing was poured: {reason}\n" }
}

// ## Before the first dose

test "a recipe that fits is accepted" {
  in_lab(() => {
    expect run_command("sage.json") == CommandResult { stdout: "Sage 12 can be mixed\n" }
  })
}

test "a recipe that can't be read is reported" {
  in_lab(() => {
    expect run_command("x") == CommandResult {
      exit_code: 2,
      stderr: "dispense: can't read the recipe: \"x\": no such file or folder\n",
    }

    write_file("bad.json", `{"name": "Bad", "container_mg": 5, "ingredients": []}`)
    expect run_command("bad.json") == CommandResult {
      exit_code: 2,
      stderr: "dispense: can't read the recipe: \"ingredients\": can't be empty\n",
    }
  })
}

test "the devices' addresses are required" {
  scenarios.run(main, autostart: false, files: [("sage.json", sage)], () => {
    expect run_command("sage.json")
      == CommandResult { exit_code: 2, stderr: "dispense: DISPENSER_URL isn't set\n" }
  })
}

test "a device that's off is reported at once" {
  in_lab(() => {
    device = each("dispenser", "scale")
    set_peer(device, :down)
    began = Clock.now()
    run = run_command("sage.json")
    expect run.exit_code == 3 and run.stderr.contains("can't read the {device}: ")
    expect Clock.now() - began < 5s
  })
}

test "a container that isn't empty, or isn't there, is refused" {
  in_lab(() => {
    mg = each(3, -3, 40_000)
    Peers.offset_mg = mg
    expect_refusal("the scale shows {mg} mg, so put an empty container on it and zero it")
  })
}

test "a recipe that can't be made is refused" {
  in_lab(() => {
    Peers.canisters["black"] = 3999
    expect_refusal("it takes 4000 mg of black, but the dispenser has 3999 mg left")

    _ = Peers.canisters.swap_remove("black")
    expect_refusal("the dispenser has no canister of black")

    Peers.min_dose_mg = 51
    expect_refusal("green has a tolerance of 50 mg, but the smallest dose is 51 mg")

    write_file("sage.json", sage.replace("150000", "99999"))
    expect_refusal("the batch takes 100000 mg, but the container holds 99999 mg")
  })
}
