// What the scripts that time large batches have in common.
import conventions { Convention, Findings, Verdict }

pub const entries = 1_000_000

pub fn check<C: Convention>(name: Str, expected: Verdict, examine: fn() -> Findings<C>) {
  started = Clock.monotonic()
  found = examine()
  examined = Clock.monotonic()
  report = found.report()
  Console.print(
    "{name}: examined in {examined - started}, reported in {Clock.monotonic() - examined}"
  )
  if found.verdict() != expected { panic("{name} should be {expected}:\n{report}") }
}
