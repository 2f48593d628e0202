// Runs large batches of dates through the built package, including those that keep the most
// candidates alive.
import conventions
import ./large_batch { check, entries }

fn dates(last_day: Int) -> List<Text> {
  List.filled_by(entries, n => "{n % last_day + 1}/{n / 28 % 12 + 1}/{1950 + n % 100}")
}

fn main() {
  check("clear dates", :settled, () => conventions.dates(dates(last_day: 28)))
  check("ambiguous dates", :ambiguous, () => conventions.dates(dates(last_day: 12)))
  check(
    "dates with a late typo",
    :unexplained,
    () => conventions.dates(dates(last_day: 28) + ["x"]),
  )
  check(
    "nothing readable",
    :unexplained,
    () => conventions.dates(List.filled_by(entries, n => "x{n}"), allowed_bad: entries),
  )
}
