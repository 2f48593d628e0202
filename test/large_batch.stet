// Runs large batches through the built package, including those that keep the most candidates
// alive.
import conventions { Convention, Findings, Verdict }

const entries = 1_000_000

fn check<C: Convention>(name: Str, expected: Verdict, examine: fn() -> Findings<C>) {
  started = Clock.monotonic()
  found = examine()
  examined = Clock.monotonic()
  report = found.report()
  Console.print(
    "{name}: examined in {examined - started}, reported in {Clock.monotonic() - examined}"
  )
  if found.verdict() != expected { panic("{name} should be {expected}:\n{report}") }
}

fn dates(last_day: Int) -> List<Text> {
  List.filled_by(entries, n => "{n % last_day + 1}/{n / 28 % 12 + 1}/{1950 + n % 100}")
}

fn main() {
  check("clear dates", :settled, () => conventions.dates(dates(last_day: 28)))
  check("ambiguous dates", :ambiguous, () => conventions.dates(dates(last_day: 12)))
  check(
    "dates with a late typo",
    :unexplained,
    () => conventions.dates(dates(last_day: 28) + ["x"]),
  )
  check(
    "nothing readable",
    :unexplained,
    () => conventions.dates(List.filled_by(entries, n => "x{n}"), allowed_bad: entries),
  )
  check(
    "amounts",
    :settled,
    () => conventions.numbers(List.filled_by(entries, n => "{(n * 7 - 5000).with_commas()}.25")),
  )
  check("plain integers", :settled, () => conventions.numbers(List.filled_by(entries, n => "{n}")))
  check(
    "ambiguous numbers",
    :ambiguous,
    () => conventions.numbers(List.filled_by(entries, n => "{n % 999 + 1},250")),
  )
  check(
    "integers with a late typo",
    :unexplained,
    () => conventions.numbers(List.filled_by(entries, n => "{n}") + ["x"]),
  )
  check("one long number", :settled, () => conventions.numbers(["1{",000".repeat(entries)}"]))
}
