// Runs a large batch with two units through the built package. Nothing survives, so its report
// reads every entry under 81 candidates, which is too slow for the gate.
import conventions
import ../test/large_batch { check, entries }

fn main() {
  batch = List.filled_by(entries, n => "${n.with_commas()}.25") + ["€5.00"]
  check("dollars with a late euro", :unexplained, () => conventions.numbers(batch))
}
