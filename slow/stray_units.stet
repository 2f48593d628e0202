// Times a million amounts with no unit, followed by a few that have a currency.
import ../test/large_batch { check_as_quick, entries }

const currencies = ["$", "€", "£", "₹", "USD", "EUR", "GBP", "CAD"]

fn main() {
  strays: List<Text> = currencies.flat_map(unit => ["{unit} 500", "500 {unit}"])
  placeholders = List<Text>.filled(strays.size, "n/a")

  whole: List<Text> = List.filled_by(entries, n => "{n}")
  found = check_as_quick("whole amounts", whole + strays, whole + placeholders, allowed_bad: 100)
  if found.survivors.size != 459
      or found.disputed() != List.filled_by(strays.size, n => Size(entries + n))
      or not found.outcomes.first_items(entries).all(outcome => outcome is :converted(_)) {
    panic("only the strays should be disputed:\n{found.report()}")
  }

  grouped: List<Text> = List.filled_by(entries, n => "{n % 999 + 1},250")
  unclear = check_as_quick(
    "amounts such as 1,250",
    grouped + strays,
    grouped + placeholders,
    allowed_bad: 100,
  )
  if unclear.survivors.size != 255 or unclear.verdict() != :ambiguous {
    panic("255 conventions should be in dispute:\n{unclear.report()}")
  }
}
