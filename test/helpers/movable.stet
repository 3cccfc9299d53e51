// The server, with a clock that can be moved, since no deadline is under an hour. A script that
// uses this starts itself as the server, so its main calls `serve` if it has an argument.
import exec
import net { ProcessCounters }
import serving
import tasks
import /src/main as service
import /src/quotas
import ./built

// The store reads the clock while it holds its lock, so this can't have a lock of its own.
const counters = serving.Counters.new(1)
const hours_skipped = counters.id(0)

type MovableClock {}

MovableClock is Clock {
  fn now(self) -> Moment { Clock.now() + 1h * ProcessCounters.count(hours_skipped) }
  fn monotonic(self) -> MonotonicTime { Clock.monotonic() }
  fn monotonic_micros(self) -> Int { Clock.monotonic_micros() }
}

// Skips past every deadline once its input is closed.
pub fn serve() {
  with Clock = MovableClock {} {
    _ = tasks.all(
      () => service.serve(quotas.usual_limits),
      () => {
        _ = Stdin.read(1)
        _ = ProcessCounters.take(hours_skipped, 72, limit: 72)
        ProcessCounters.keep(hours_skipped, 72)
      },
    )
  }
}

pub fn start(memory: Str, data: Str = "data") -> exec.Child {
  built.start_as("/proc/self/exe serve", memory, data)
}

// Passes every deadline, and gives the prizes a minute to lapse.
pub fn lapse_all<E>(server: exec.Child, is_done: fn() -> Bool fails E) {
  _ = Exec.stream(server, :input)?.into_owner()  // Dropping this closes it.
  ends = Clock.monotonic() + 1m
  while not is_done() {
    if Clock.monotonic() > ends { panic("some stock is still tied up") }
    _ = tasks.sleep(200ms)
  }
}
