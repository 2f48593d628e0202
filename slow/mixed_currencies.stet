// Times the report on a million amounts in more than one currency, which nothing explains.
import conventions
import ../test/large_batch { check, check_as_quick, entries }
import ../tests/known_units { currencies }

fn amounts(units: [Text]) -> List<Text> {
  List.filled_by(entries, n => "{units[n % units.size]}{(n + 1000).with_commas()}.25")
}

fn main() {
  found = check_as_quick("mixed currencies", amounts(currencies), amounts(["$"]) + ["n/a"], 0)
  report = found.report()
  if found.rejected.size != 459
      or not report.contains("Closest is -$#,###.##, with 937,500 bad entries:") {
    panic("the dollars should be closest, and every candidate rejected:\n{report}")
  }

  batch = List.filled_by(entries, n => "${n.with_commas()}.25") + ["€5.00"]
  check("dollars with a late euro", :unexplained, () => conventions.numbers(batch))
}
