// Runs large batches of numbers through the built package, including those that keep the most
// candidates alive.
import conventions
import ./large_batch { check, entries }

fn main() {
  check(
    "amounts",
    :settled,
    () => conventions.numbers(List.filled_by(entries, n => "{(n * 7 - 5000).with_commas()}.25")),
  )
  check("plain integers", :settled, () => conventions.numbers(List.filled_by(entries, n => "{n}")))
  check(
    "ambiguous numbers",
    :ambiguous,
    () => conventions.numbers(List.filled_by(entries, n => "{n % 999 + 1},250")),
  )
  check(
    "integers with a late typo",
    :unexplained,
    () => conventions.numbers(List.filled_by(entries, n => "{n}") + ["x"]),
  )
  check("one long number", :settled, () => conventions.numbers(["1{",000".repeat(entries)}"]))
}
