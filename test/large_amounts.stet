// Runs large batches of amounts with units, CR and DR through the built package.
import conventions
import ./large_batch { check, entries }

fn main() {
  check(
    "dollars",
    :settled,
    () => conventions.numbers(List.filled_by(entries, n => "${(n * 7 - 5000).with_commas()}.25")),
  )
  check(
    "debits and credits",
    :ambiguous,
    () => conventions.numbers(
      List.filled_by(entries, n => "₹{n.with_commas()}.25 {["CR", "DR"][n % 2]}")
    ),
  )
  check(
    "rupees with a point",
    :unexplained,
    () => conventions.numbers(List.filled_by(entries, n => "₹.{n}")),
  )
  check(
    "round prices",
    :unexplained,
    () => conventions.numbers(List.filled_by(entries, n => "€ {n},-")),
  )
  check("one long amount", :ambiguous, () => conventions.numbers([
    "1{",000".repeat(entries)}{" ".repeat(entries)}USD DR",
  ]))
}
