// What the benchmarks that the scripts in test/ run use to judge their results and their times.

pub fn check(is_so: Bool, what: Str) {
  if not is_so { panic("this should be so: {what}") }
}

// Other scripts run at the same time, so a time that's over its limit gets a few more tries.
const tries = 5

// Returns what the work does, and panics if it never ends within the limit.
pub fn within<T: Owned, E>(limit: Duration, work: fn() -> T fails E) -> T fails E {
  for _ in 0..tries {
    started = Clock.monotonic()
    outcome = work()
    elapsed = Clock.monotonic() - started
    Log.line("  took {elapsed.ms()} ms")
    if elapsed < limit { return outcome }
  }

  panic("it should take under {limit}")
}
