// What the scripts that time large batches have in common.
import conventions { Convention, Findings, NumberConvention, Verdict }

pub const entries = 1_000_000

pub fn check<C: Convention>(name: Str, expected: Verdict, examine: fn() -> Findings<C>) {
  started = Clock.monotonic()
  found = examine()
  examined = Clock.monotonic()
  report = found.report()
  Console.print(
    "{name}: examined in {examined - started}, reported in {Clock.monotonic() - examined}"
  )
  if found.verdict() != expected { panic("{name} should be {expected}:\n{report}") }
}

// Examines a batch and reports on it, and panics if that takes over `max_ratio` times as long as
// for `plain`. A busy machine can slow one run and not the other, so a miss is timed again.
pub fn check_as_quick(
  name: Str,
  batch: [Text],
  plain: [Text],
  allowed_bad: Size,
  max_ratio: Int = 3,
) -> Findings<NumberConvention> {
  for _ in 0..3 {
    (_, usual) = timed(plain, allowed_bad)
    (found, taken) = timed(batch, allowed_bad)
    Console.print("{name}: {taken}, against {usual}")
    if taken <= usual * max_ratio { return found }
  }

  panic("{name} takes over {max_ratio} times as long as it should")
}

fn timed(batch: [Text], allowed_bad: Size) -> (Findings<NumberConvention>, Duration) {
  started = Clock.monotonic()
  found = conventions.numbers(copy batch, allowed_bad)
  if found.examples().size > found.survivors.size or found.report().is_empty() {
    panic("there should be a report, with few examples")
  }

  (found, Clock.monotonic() - started)
}
