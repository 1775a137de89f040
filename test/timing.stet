// Times a job against a usual one of the same size, so that the machine's speed doesn't matter.

// Whether the job takes at most `max_slowdown` times as long as the usual one. It prints the times.
// `time_job` is given that limit, and may give up and return none once it's over.
pub fn is_quick<E>(
  label: Str,
  max_slowdown: Int,
  time_usual: fn() -> Duration fails E,
  time_job: fn(Duration) -> Duration? fails E,
) -> Bool {
  // It gets a second try, in case the machine was busy for a moment.
  for _ in 0..2 {
    usual = time_usual()
    limit = usual * max_slowdown
    if time_job(limit) is some(time) and time <= limit {
      Console.print("{label}: {time.ms()} ms, against {usual.ms()} ms")
      return true
    }

    Console.print("{label}: over {max_slowdown} times the usual {usual.ms()} ms")
  }

  false
}
