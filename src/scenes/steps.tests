// What the scenes share. A scene runs the real main against the fake devices of src/lab.tests, on a
// simulated network, disk and clock.
import json
import unix
import server/scenarios {
  CommandResult, HostProcess, Peers, becomes_true, read_file_bytes, run_command, start_command,
  write_file,
}
import ../lab { Conduct, Lab }

with scenarios
with Peers = Lab {}

// ## Recipes and commands

// 80 g of white, 16 g of green and 4 g of black, in a container that holds 150 g.
pub const sage: [u8] = embed "../../examples/sage.json"

// The number of Sage's first dose of black, if those before it are exact.
pub const first_black_dose = 19

pub type Part = (Text, Int, Int)  // a pigment, its milligrams and its tolerance

pub fn write_recipe(file: Str, container_mg: Int, parts: [Part], title: Str = "Trial") {
  ingredients = parts.map(((name, mg, tolerance_mg)) => {
    json.object().put("pigment", name).put("mg", mg).put("tolerance_mg", tolerance_mg).finish()
  })

  heading = json.object().put("name", title).put("container_mg", container_mg)
  write_file(file, heading.raw_list("ingredients", ingredients).finish())
}

// Writes one.json, a recipe of one pigment. Its container and its canister each hold 10 g.
pub fn prepare_one_pigment(name: Str, mg: Int, tolerance_mg: Int) {
  write_recipe("one.json", 10_000, [(name, mg, tolerance_mg)])
  Peers.canisters[name] = 10_000
}

// What 800 mg with a tolerance of 10 takes, if every dose is exact.
pub const usual_doses: [Int] = [400, 200, 100, 50, 25, 12, 10]

pub const recorded = "one.json --record batch.rec"
pub const resumed = "one.json --record batch.rec --resume"
pub const resumed_away = "DISPENSER_URL= SCALE_URL= one.json --record batch.rec --resume"

// ## Running the command

pub fn outcome(process: HostProcess) -> CommandResult {
  exit_code = process.wait_for_exit(1h) else panic("a run ends")
  CommandResult { exit_code, stdout: process.stdout(), stderr: process.stderr() }
}

// Runs a command, which has to send just these doses. Exits 2 and 3 have to leave the file alone.
pub fn expect_run(command: Str, exit_code: Int, doses: [Int] = []) -> CommandResult {
  (earlier, file) = (doses_sent(), saved_bytes())
  run = run_command(command)
  expect run.exit_code == exit_code and doses_sent() == earlier + doses
  if exit_code is 2 | 3 { expect saved_bytes() == file and run.stdout.is_empty() }
  run
}

// Starts a command, and returns once the lab has had this many doses in all.
pub fn start_until_dose(command: Str, dose: Int) -> HostProcess {
  process = start_command(command)
  expect becomes_true(10m, () => Peers.pours.size == dose)
  process
}

// Runs a command to its end, and changes something during the dose with this number.
pub fn meddle_during(command: Str, dose: Int, meddle: fn()) -> CommandResult {
  process = start_until_dose(command, dose)
  meddle()
  outcome(process)
}

pub fn signal_during(command: Str, dose: Int, signal: unix.SignalKind) -> CommandResult {
  process = start_until_dose(command, dose)
  process.signal(signal)
  outcome(process)
}

// Runs a command, and kills it if it sends one of these doses.
pub fn run_until_killed(command: Str, is_scale_only: Bool, kills: [Int]) -> CommandResult {
  process = start_command(if is_scale_only { "{command} --scale-only" } else { command })
  if kills.filter(dose => dose > Peers.pours.size).min() is some(dose) {
    expect becomes_true(1h, () => process.exit_code() is not none or Peers.pours.size == dose)
    if process.exit_code() is none { process.signal(:kill) }
  }

  outcome(process)
}

// ## Leaving a dose open

// Leaves 400 mg of white's 800 credited, and a dose open that pours 150 mg.
pub fn kill_during_second_dose(begins_after: Duration = 0s) {
  prepare_one_pigment("white", 800, 10)
  Peers.canisters["red"] = 10_000
  Peers.mishaps[2] = Conduct { percent: 75, begins_after }
  expect signal_during(recorded, 2, :kill).exit_code == 137
}

pub fn set_red(level: Int?) {
  if level is some(mg) { Peers.canisters["red"] = mg } else { Peers.canisters.swap_remove("red") }
}

// Starts on 800 mg of white, and keeps the scale from settling after the first dose.
pub fn start_shaking(command: Str, red: Int? = 10_000) -> HostProcess {
  prepare_one_pigment("white", 800, 10)
  set_red(red)
  process = start_until_dose(command, 1)
  Peers.is_shaking = true
  process
}

// ## What really happened

pub fn doses_sent() -> List<Int> { Peers.pours.map(pour => pour.asked_mg) }

pub fn really_poured(pigment: Str) -> Int {
  Peers.pours.filter(pour => pour.pigment == pigment).sum(pour => pour.mg)
}

pub fn saved_bytes() -> List<u8>? { read_file_bytes("batch.rec") }

// ## What the run said

pub fn last_line(text: Str) -> Text { text.lines().last() else panic("there is a line") }

// Returns a column of the printed table, in the row with this name.
pub fn printed(run: CommandResult, name: Str, column: Int) -> Int {
  line =
    run.stdout.lines().first_where(line => line.starts_with("{name} ")) else panic("no such row")
  line.words().list()[column].to_int() else panic("that column has numbers")
}

// The printed recipe is what the container really holds.
pub fn expect_true_record(run: CommandResult) {
  for pigment in ["white", "green", "black"] {
    expect printed(run, pigment, 3) == really_poured(pigment)
  }

  expect printed(run, "total", 3) == Peers.pours.sum(pour => pour.mg)
}

pub fn expect_unexplained(run: CommandResult, white_mg: Int, unexplained_mg: Int) {
  expect printed(run, "white", 3) == white_mg and printed(run, "unexplained", 1) == unexplained_mg
  expect printed(run, "total", 3) == white_mg + unexplained_mg
}

pub fn expect_disagreement(run: CommandResult, pigment: Str, credited_mg: Int, fallen_mg: Int) {
  expect run.exit_code == 4 and run.stdout.contains("may hold more or less")
  totals =
    "the scale credits {credited_mg} mg to {pigment}, but its canister fell by {fallen_mg} mg"
  expect last_line(run.stderr)
    == "dispense: {totals} (if the dispenser only estimates its levels, use --scale-only)"
}
