// Asks whether a signal has come, without waiting. A task is only canceled some time after one, so
// a run that was held up could otherwise send a dose first.
import tasks
import unix

pub const signals: [unix.SignalKind] = [:int, :term, :hup]

// It has no level if signals can't be caught, and one then just ends the program.
pub type Interrupts { level: Int? }

// `sockets.receive_signals` won't do, since it catches even a signal that the run should ignore.
pub inline fn listen(f: fn(Interrupts) -> u8) -> u8 {
  level: Int? = if Signals.catch(signals, false, forever.ms()) is :held(id, _) { id } else { none }
  exit_code = f(Interrupts { level })
  if level is some(held) { _ = Signals.release(held, false) }
  exit_code
}

pub fn Interrupts.have_come(self) -> Bool {
  tasks.is_canceled() or (@level is some(held) and Signals.received(held, 0) is not :quiet)
}
