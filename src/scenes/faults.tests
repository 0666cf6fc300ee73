// Short batches meet each of the simulator's faults in turn.
import sim
import server/scenarios { CommandResult, Peers, run_command, set_peer_deadline }
import ../lab { Conduct, Lab }
import ../main { in_lab }
import ./steps {
  Part, doses_sent, expect_true_record, printed, recorded, resumed, run_until_killed, saved_bytes,
  write_recipe,
}

with scenarios
with Peers = Lab {}

// ## Without a record

// Wide tolerances make this five doses, so that each gets every kind of fault.
const rough: List<Part> = [("white", 8000, 2000), ("green", 1600, 400), ("black", 400, 200)]

fn expect_nothing_poured_twice(run_with_faults: fn() -> CommandResult) {
  in_lab(() => {
    write_recipe("rough.json", 150_000, rough)
    set_peer_deadline("dispenser", 10s)
    run = run_with_faults()
    if run.exit_code is 0 | 1 { expect_true_record(run) }
    if run.exit_code == 0 { expect Peers.pours.size == 5 }
    if run.exit_code is 2 | 3 { expect Peers.pours.is_empty() }

    // A killed run's dose may still be on its way. It's the first run's if it begins within the
    // 10 s that the dispenser is allowed.
    deadline = Clock.now() + 10s
    again = run_command("rough.json")
    earlier_mg = Peers.pours.filter(pour => pour.begins <= deadline).sum(pour => pour.mg)
    if earlier_mg == 0 {
      expect again.exit_code == 0 and Peers.pours.size == 5
      expect_true_record(again)
    } else {
      expect again.exit_code == 3 and again.stderr.contains("the scale shows {earlier_mg} mg")
    }

    // The dispenser is exact here, so a dose that was repeated or skipped would show.
    doses = Peers.pours.map(pour => pour.mg)
    expect [4000, 2000, 800, 400, 200].first_items(doses.size) == doses
  })
}

// One simulation has too few runs for all of this story's faults, so two tests share them.
const message_faults: [sim.FaultKind] = [
  :lost_request,
  :lost_reply,
  :late_request,
  :silence,
  :cut_short,
]

test "whichever message is lost, late or cut short, nothing is poured twice" {
  set_time_limit(120s)
  expect_nothing_poured_twice(() => simulate(only: message_faults, () => run_command("rough.json")))
}

test "whatever else fails, and if the run is killed and begun again, nothing is poured twice" {
  set_time_limit(120s)
  expect_nothing_poured_twice(
    () => simulate(except: message_faults, () => run_command("rough.json"))
  )
}

// This story is short enough for every kind of fault in one test.
fn write_gray(file: Str) {
  write_recipe(file, 12_600, [("white", 8000, 2000), ("black", 400, 200)], title: "Gray")
}

test "whatever fails around an unanswered overshoot, a rescue that only just fits is kept to" {
  set_time_limit(120s)
  in_lab(() => {
    write_gray("gray.json")
    set_peer_deadline("dispenser", 10s)
    Peers.canisters["black"] = 600
    Peers.mishaps[1] = Conduct { percent: 300, answer: :hang_up }
    run = simulate(() => run_command("gray.json"))

    doses = Peers.pours.map(pour => pour.mg)
    expect [12_000, 300, 150].first_items(doses.size) == doses
    match run.exit_code {
      0 => {
        expect run.stdout == """
          Gray: mixed
          pigment  recipe mg  target mg  poured mg  off by
          white         8000      12000      12000       0
          black          400        600        450    -150
          total         8400      12600      12450    -150

          """
        expect doses.size == 3
      }
      2 | 3 => expect doses.is_empty()
      // Only the last dose may be missing from the record.
      4 => expect printed(run, "total", 3) == doses.sum()
        or printed(run, "total", 3) == doses.first_items(doses.size - 1).sum()
      // SIGTERM is handled like Ctrl-C.
      143 => if not doses.is_empty() { expect printed(run, "total", 3) == doses.sum() }
      else => expect run.exit_code == 137  // It was killed.
    }
  })
}

// ## With a record

// Gray's first dose overshoots, so the enlarged targets have to outlast the fault too. That comes
// in the first run, or in the resume of one that was killed.
fn expect_finished_by_a_resume(is_resume: Bool, run_with_faults: fn(Str) -> CommandResult) {
  in_lab(() => {
    write_gray("one.json")
    set_peer_deadline("dispenser", 10s)
    Peers.mishaps[1] = Conduct { percent: 300 }
    if is_resume {
      _ = run_until_killed(recorded, is_scale_only: false, kills: [1])
    }

    (earlier, file) = (doses_sent(), saved_bytes())
    run = run_with_faults(if is_resume { resumed } else { recorded })
    if run.exit_code is 2 | 3 {
      expect doses_sent() == earlier

      // The file can only be left changed if the disk fails again, as the save is being undone.
      expect saved_bytes() == file or run.stderr.ends_with("(it may not be as it was)\n")
    }

    again = run_command(if saved_bytes() is none { recorded } else { resumed })
    expect again.exit_code == 0 and doses_sent() == [4000, 300, 150]
    expect printed(again, "white", 3) == 12_000 and printed(again, "black", 3) == 450
  })
}

test "whichever message is lost, late or cut short, a resume finishes the batch" {
  set_time_limit(120s)
  expect_finished_by_a_resume(
    false,
    command => simulate(only: message_faults, () => run_command(command)),
  )
}

test "wherever a run is killed, or its disk or power fails, a resume finishes the batch" {
  set_time_limit(120s)
  expect_finished_by_a_resume(
    false,
    command => simulate(except: message_faults, () => run_command(command)),
  )
}

test "wherever a resume is killed, or its disk or power fails, another finishes the batch" {
  set_time_limit(120s)
  expect_finished_by_a_resume(
    true,
    command => simulate(except: message_faults, () => run_command(command)),
  )
}
