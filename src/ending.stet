// The ways that a run ends. Each prints what it has to say, and returns the exit code. Those that
// save do so first, since output that can't be written ends the program.
import io
import printf
import system
import ./batch { Batch, is_batch_of }
import ./checkpoint { Checkpoint }
import ./mixing { Run, can_be_saved, is_checkpoint_of }
import ./open_dose { keeps_open }
import ./plan
import ./recipe { Recipe }
import ./recorder { Recorder }
import ./report
import ./stops { Stop }

pub table Exit | code: u8 | verdict: Str {
  mixed        | 0        | "mixed"
  unfinished   | 1        | "NOT FINISHED"
  bad_input    | 2        | "not started"
  not_started  | 3        | "not started"
  uncertain    | 4        | "NOT FINISHED, and the container may hold more or less than this"
}

table exit_for(stop: Stop) -> Exit {
  :blocked(_) or :beyond_rescue(_, _) or :stalled(_, _)       => :unfinished
  :interrupted or :unsaved(_)                                 => :unfinished
  :unweighed(_, _, _) or :weight_fell(_) or :stray_pour(_, _) => :uncertain
  :totals_differ(_, _) or :canister_changed(_)                => :uncertain
  :unconfirmed(_) or :disturbed(_, _)                         => :uncertain
}

// A batch isn't called mixed until that has been saved.
pub fn mixed(wanted: Recipe, run: Run, edit file: Recorder) -> u8 {
  proved require is_batch_of(run.batch, wanted) and can_be_saved(run)
  proved require plan.is_mixed(run.batch) and run.batch.unexplained_mg == 0 and run.open is none
  claim before Recorder.save(_, latest) { latest.stage is :mixed and is_checkpoint_of(latest, run) }

  file.save(run.checkpoint(:mixed)) catch e { return stopped(wanted, run, :unsaved(e), edit file) }
  print_batch(wanted, run.batch, :mixed)
  Exit.mixed.code
}

// Prints the table, why the batch stopped, and then any failure to save it.
pub fn stopped(wanted: Recipe, run: Run, stop: Stop, edit file: Recorder) -> u8 {
  proved require is_batch_of(run.batch, wanted) and can_be_saved(run)

  // A stray pour is saved as one. Any other open dose is saved as it was before it was sent.
  claim before Recorder.save(_, latest) {
    if stop is :stray_pour(dosed, other) {
      latest.stage == :stray_pour(dosed, other) and is_checkpoint_of(latest, run)
    } else if run.open is some(open) {
      keeps_open(latest, open.saved)
    } else {
      latest.stage is :between_doses and is_checkpoint_of(latest, run)
    }
  }

  var messages: List<Text> = [report.stop(stop)]
  if stop is not :unsaved(_) {
    file.save(run.checkpoint_after(stop)) catch e { messages.push(report.stop(:unsaved(e))) }
  }

  // If no save has worked, the run has sent no dose. It then only reports the failed save, unless
  // it has to warn that the container's contents aren't known.
  exit = exit_for(stop)
  if not file.has_saved and exit is not :uncertain { return refuse(messages[messages.size - 1]) }

  print_batch(wanted, run.contents_after(stop), exit)
  for message in messages { _ = report_error(exit, message) }
  exit.code
}

// Prints a saved batch again if it can't go on. Returns none if it can.
pub fn print_if_final(wanted: Recipe, saved: Checkpoint) -> u8? {
  proved require is_batch_of(saved.batch, wanted)
  claim before print_batch(printed, _, _) { identical(printed, wanted) }

  match saved.stage {
    :mixed => {
      print_batch(wanted, saved.batch, :mixed)
      Exit.mixed.code
    }
    :stray_pour(dosed, other) => {
      stop = Stop.stray_pour(dosed, other)
      print_batch(wanted, saved.batch, exit_for(stop))
      report_error(exit_for(stop), report.stop(stop))
    }
    :open(_, _) | :between_doses => none
  }
}

pub fn refuse(reason: Str) -> u8 { report_error(:not_started, "nothing was poured: {reason}") }

pub fn report_error(exit: Exit, message: Str) -> u8 {
  io.report(exit.code, "dispense: {system.unquoted_line(message)}")
}

fn print_batch(wanted: Recipe, batch: Batch, exit: Exit) {
  proved require is_batch_of(batch, wanted)

  // A batch is only called mixed if it is, and its pigments alone then add up to the gain.
  proved require if exit is :mixed { plan.is_mixed(batch) and batch.unexplained_mg == 0 }

  Console.print("{printf.replace_control_chars(wanted.name)}: {exit.verdict}")
  Console.print(report.contents(batch).trim_end())
}

// Whether a batch was printed with this verdict.
pub spec fn was_printed(verdict: Exit) -> Bool {
  any print_batch(_, _, exit) returned _ { exit == verdict }
}
