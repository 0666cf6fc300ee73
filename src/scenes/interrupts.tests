// Ctrl-C and SIGTERM.
import server/scenarios { CommandResult, Peers, set_disk_fault, set_peer, start_command, wait }
import ../lab { Conduct, Lab }
import ../main { in_lab }
import ./steps {
  expect_true_record, last_line, outcome, prepare_one_pigment, recorded, signal_during,
  start_until_dose,
}

with scenarios
with Peers = Lab {}

test "Ctrl-C weighs the dose that's under way, and prints what's in the container" {
  in_lab(() => {
    Peers.mishaps[2] = Conduct { percent: 70, answer: each(:when_done, :too_late) }
    run = signal_during("sage.json", 2, :int)
    expect run.exit_code == 130 and Peers.pours.size == 2
    expect run.stdout.starts_with("Sage 12: NOT FINISHED\n")
    expect last_line(run.stderr) == "dispense: the run was interrupted"
    expect_true_record(run)
  })
}

test "Ctrl-C before the first dose pours nothing" {
  in_lab(() => {
    process = start_command("sage.json")
    wait(5s)
    process.signal(:int)
    expect outcome(process) == CommandResult {
      exit_code: 130,
      stderr: "dispense: nothing was poured: the run was interrupted\n",
    }

    expect Peers.pours.is_empty()
  })
}

test "Ctrl-C during the first read isn't blamed on the device" {
  in_lab(() => {
    set_peer(each("dispenser", "scale"), :slow(3s))
    process = start_command("sage.json")
    wait(1s)
    process.signal(:int)
    expect outcome(process) == CommandResult {
      exit_code: 130,
      stderr: "dispense: nothing was poured: the run was interrupted\n",
    }
  })
}

type HalfSeconds = Int where 1 <= it <= 120

test "whenever a signal comes, it's given as the reason, and the record is true" (
  moment: HalfSeconds,
  is_ctrl_c: Bool,
) {
  in_lab(() => {
    for device in ["dispenser", "scale"] { set_peer(device, :slow(2s)) }
    process = start_command("sage.json")
    wait(500ms * moment)
    process.signal(if is_ctrl_c { :int } else { :term })
    run = outcome(process)
    expect run.exit_code == if is_ctrl_c { 130 } else { 143 }
    expect last_line(run.stderr).ends_with(": the run was interrupted")
    if not Peers.pours.is_empty() { expect_true_record(run) }
  })
}

test "a second Ctrl-C ends the run at once" {
  in_lab(() => {
    Peers.mishaps[1] = Conduct { answer: :too_late }
    process = start_until_dose("sage.json", 1)
    process.signal(:int)
    wait(1s)
    process.signal(:int)
    expect process.wait_for_exit(1s) == 130
  })
}

test "Ctrl-C during a save keeps its dose from being sent" {
  in_lab(() => {
    prepare_one_pigment("white", 800, 10)
    set_disk_fault(:slow(10s))
    process = start_command(recorded)
    wait(15s)
    process.signal(:int)
    expect outcome(process).exit_code == 130 and Peers.pours.is_empty()
  })
}
