// Compares each job with another, so the machine's speed doesn't matter.

// `times` gives the time of a yardstick and then that of the job. A busy machine can slow any one
// run, so there are a few tries.
pub fn check_within(factor: Int, job: Str, times: fn() -> (Duration, Duration)) {
  for _ in 0..4 {
    (yardstick, took) = times()
    if took < yardstick * factor { return }
    Log.line("{job}: {took}, which is over {factor} times {yardstick}")
  }

  panic("the time grows too fast: {job}")
}

// Ten times the input should take about ten times as long, and takes a hundred if the time grows
// with its square.
pub fn check_growth(job: Str, size: Size, time_for: fn(Size) -> Duration) {
  check_within(30, job, () => (time_for(size), time_for(10 * size)))
}
