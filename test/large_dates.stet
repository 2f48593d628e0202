// Runs large batches of dates through the built package, including those that keep the most
// candidates alive.
import conventions { YearRange }
import ./large_batch { check, entries }

fn dates(last_day: Int) -> List<Text> {
  List.filled_by(entries, n => "{n % last_day + 1}/{n / 28 % 12 + 1}/{1950 + n % 100}")
}

// Each year could be a day of any month, so only a range rules out YY/MM/DD.
fn short_dates() -> List<Text> {
  List.filled_by(entries, n => "{(n % 28 + 1).zero_pad(2)}/{n / 28 % 12 + 1}/{20 + n % 9}")
}

fn main() {
  check("clear dates", :settled, () => conventions.dates(dates(last_day: 28)))
  check("ambiguous dates", :ambiguous, () => conventions.dates(dates(last_day: 12)))
  check(
    "dates with a late typo",
    :unexplained,
    () => conventions.dates(dates(last_day: 28) + ["x"]),
  )
  check(
    "nothing readable",
    :unexplained,
    () => conventions.dates(List.filled_by(entries, n => "x{n}"), allowed_bad: entries),
  )

  (years, too_few) = (YearRange(2020, 2028), YearRange(2020, 2027))
  check("two-digit years", :ambiguous, () => conventions.dates(short_dates()))
  check(
    "two-digit years in a range",
    :settled,
    () => conventions.dates(short_dates(), years: years),
  )
  check(
    "a range that's too narrow",
    :unexplained,
    () => conventions.dates(short_dates(), years: too_few),
  )
}
