// Measures how long the built server takes, on a machine that may be busy.
import tasks

pub fn timed<E>(work: fn() fails E) -> Duration fails E {
  start = Clock.monotonic()
  work()
  Clock.monotonic() - start
}

pub fn median(waits: [Duration]) -> Duration { waits.sorted()[waits.size / 2] }

// The scripts' limits are for four idle cores, and the other scripts share those for about a
// minute. So a measurement that isn't within its limits is made again after a pause. It should
// panic at a wrong answer, which gets no second try.
pub fn verify_prompt<E>(
  what: Str,
  measure: fn() -> Bool fails E,
  tries: Size = 9,
  pause: Duration = 10s,
) fails E {
  for done in 0..tries {
    if done > 0 { _ = tasks.sleep(pause) }
    if measure() { return }
  }

  panic("expected that {what}")
}
