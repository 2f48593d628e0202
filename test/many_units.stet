// However many units a batch has, and wherever they are, it should take about as long as one with
// just a single unit or none.
import ./large_batch { check_as_quick }
import ../tests/known_units { known_units }

const entries = 40_000

// These batches have twice the units of those in slow/, and are small enough that the number of
// candidates shows in their time. Reading them once for each candidate takes over 20 times as long.
const max_ratio = 5

// In each form, _ stands for a number that changes from entry to entry.
fn amounts(form: Str) -> List<Text> {
  List.filled_by(entries, n => form.replace("_", "{n % 999 + 1}"))
}

fn inserted(batch: [Text], at: Size, others: [Text]) -> List<Text> {
  copy batch[..at] + others + batch[at..]
}

fn check_strays(form: Str, at: Size, allowed_bad: Size) {
  strays: List<Text> = known_units.flat_map(unit => ["{unit} 500", "500 {unit}"])
  placeholders = List<Text>.filled(min(strays.size, allowed_bad), "n/a")
  name = "{form} with strays at {at}, and {allowed_bad} allowed"
  (batch, plain) = (inserted(amounts(form), at, strays), inserted(amounts(form), at, placeholders))
  if check_as_quick(name, batch, plain, allowed_bad, max_ratio).verdict() != :ambiguous {
    panic("{name} should be ambiguous")
  }
}

// Nothing survives, so the report has to count every candidate's bad entries.
fn check_mixed(form: Str, unit_forms: [Text]) {
  bare = amounts(form)
  batch = List.filled_by(entries, n => unit_forms[n % unit_forms.size].replace("_", bare[n]))
  name = "{form} in {unit_forms.size} units"
  plain = amounts("${form}") + ["n/a"]
  if check_as_quick(name, batch, plain, 0, max_ratio).verdict() != :unexplained {
    panic("{name} should be unexplained")
  }
}

fn main() {
  both_sides: List<Text> = known_units.flat_map(unit => ["{unit}_", "_ {unit}"])
  or_none = both_sides + ["_"]
  for form in ["_", "_,250", "_.25 DR"] {
    check_mixed(form, both_sides)
    check_mixed(form, or_none)
    for at in [0, entries / 2, entries] {
      check_strays(form, at, allowed_bad: 100)

      // The 34 strays now rule out each convention that has no unit.
      check_strays(form, at, allowed_bad: 33)
    }
  }
}
