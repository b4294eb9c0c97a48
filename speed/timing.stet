// How the timed checks measure a time and judge it.
import unix

// This is the processor's time, which leaves out any wait while other scripts have the cores.
pub fn time_of<E>(work: fn() fails E) -> Duration {
  start = unix.Process.read_clock(:thread)
  work()
  1us * ((unix.Process.read_clock(:thread) - start) / 1000)
}

// A machine's speed changes from one second to the next, so `limit` should come from other work
// that's timed along with `taken`.
pub data Timing { taken: Duration, limit: Duration }

// Takes the best of five tries if it has to, since one of the two times may have been unlucky.
pub fn check_time<E>(name: Str, measure: fn() -> Timing fails E) {
  for _ in 0..5 {
    Timing { taken, limit } = measure()
    Console.print("{name}: {taken}, with a limit of {limit}")
    if taken <= limit { return }
  }

  panic("that's too slow")
}
