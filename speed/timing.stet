// What the checks that compare times share.

pub fn time_of<E>(work: fn() fails E) -> Duration {
  start = Clock.monotonic()
  work()
  Clock.monotonic() - start
}

// `baseline` is the time of the work that `taken` is compared with.
pub data Times { taken: Duration, baseline: Duration }

// Takes the best of five tries if it has to, since other scripts run at the same time.
pub fn check_at_most_triple<E>(name: Str, measure: fn() -> Times fails E) {
  for _ in 0..5 {
    Times { taken, baseline } = measure()
    Console.print("{name}: {taken}, against {baseline}")
    if taken <= baseline * 3 { return }
  }

  panic("that's too slow")
}
