// Holds back the signals that ask this program to stop, so that it can stop the command first.
//
// `sockets.until_signal` wouldn't do, since a second Ctrl-C ends the program. Nor are the signals
// ever let through again, or one could end a successful wait with the command left running.
import tasks
import unix { SignalKind }

pub type Interrupts { queue: Int, first: SignalKind? = none }

pub fn Interrupts.hold_back() -> Interrupts? {
  // This is just to learn which weren't ignored at startup, as SIGINT is after a script's `&`.
  :held(level, heeded) =
    Signals.catch([:int, :term, :hup, :quit], mutes: false, ms: 0) else return none
  first = Signals.release(level, failed: false)
  Interrupts { queue: try Signals.open_queue(heeded), first }
}

// Runs `work`, and cancels it if a signal comes.
pub fn Interrupts.cancel_on_signal<R>(edit self, work: fn() -> R) -> R {
  queue = @queue
  earlier = @first
  (answer, signal) = tasks.race(work, () => earlier else next(queue, forever))
  @first = signal
  answer
}

// The first signal that has come so far.
pub fn Interrupts.received(edit self) -> SignalKind? {
  if @first is none { @first = next(@queue, 0s) }
  @first
}

fn next(queue: Int, time: Duration) -> SignalKind? {
  :ok(signal) = Signals.received(queue, time.ms()) else return none
  signal
}
