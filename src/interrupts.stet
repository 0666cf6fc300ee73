// How a run deals with Ctrl-C, SIGTERM and SIGHUP. Four things share the job:
// - `sockets.until_signal`, in `handle`, cancels the run, so that its waits and reads fail at once.
// - `tasks.uncanceled` shields what has to finish anyway: a save, and a dose that this run has
//   sent, until it's weighed. Only a second Ctrl-C cuts those short, by ending the program.
// - The cancel comes some time after the signal, so a run that was held up could send a dose first.
//   So `listen` catches the signals too, and the run asks `have_come` just before each dose.
// - `real_cause` keeps a canceled read from being blamed on its device.
//
// Ctrl-Z isn't an interrupt. For that, see patience.stet and mixing/reweighing.stet.
import sockets
import tasks
import unix
import ./stops { Trouble }

const signals: [unix.SignalKind] = [:int, :term, :hup]

// There's no catcher if signals can't be caught, and one then just ends the program.
pub type Interrupts { catcher_id: Int? }

// Returns the run's exit code. If a signal came, the program then ends by that, as shells expect.
pub inline fn handle(run: fn(Interrupts) -> u8) -> u8 {
  (exit_code, received) = sockets.until_signal(signals, grace: forever, () => listen(run))
  if received is some(signal) { Signals.exit_with_signal(signal) }
  exit_code
}

// `sockets.receive_signals` won't do, since it catches even a signal that the run should ignore.
inline fn listen(run: fn(Interrupts) -> u8) -> u8 {
  // Muting would keep the signal from `until_signal`. `ms` is how long the run may go on after it.
  caught = Signals.catch(signals, mutes: false, ms: forever.ms())
  catcher_id: Int? = if caught is :held(id, _) { id } else { none }
  exit_code = run(Interrupts { catcher_id })

  // With `failed`, this would arrange to end the program by the signal, which is `handle`'s job.
  if catcher_id is some(id) { _ = Signals.release(id, failed: false) }
  exit_code
}

// This doesn't wait for one.
pub fn Interrupts.have_come(self) -> Bool {
  tasks.is_canceled() or (@catcher_id is some(id) and Signals.received(id, ms: 0) is not :quiet)
}

// A read that was canceled fails as if its device hadn't answered.
pub fn real_cause(trouble: Trouble) -> Trouble {
  if tasks.is_canceled() { :interrupted } else { trouble }
}
