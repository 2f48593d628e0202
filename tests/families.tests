// Conventions that differ only in their unit share their work. This compares the findings with a
// plain model, in which every convention reads every entry for itself.
import conventions { BadEntry, Convention, Findings, NumberConvention, numbers }
import decimal { Unbounded }

const entries: List<Text> = [
  "7", "1,250", "1.250", "2,500", "-7", "(7)", "1 250", "7 DR", "7 CR", "$7", "$1,250", "R$1.250",
  "-€7", "7 €", "7%", "7 R", "7 IDR", "50¢", "₹.500", "n/a", "",
]

type Pick = Int where 0 <= it < entries.size
type Picks = List<Pick> where it.size <= 8
type Allowance = Int where 0 <= it <= 4

// These units overlap each other and DR. Their families have no member without a unit.
fn passed() -> List<NumberConvention> {
  all = ["R", "$", "¢", "IDR", "R$"].flat_map(unit => NumberConvention.with_unit(unit) catch _ {
    panic("a valid unit")
  })

  all.filter(each => each.grouping is :comma | :point).reversed()
}

fn value(convention: NumberConvention, entry: Str) -> Unbounded? {
  convention.parse(entry) catch _ { none }
}

fn bad_entries(convention: NumberConvention, batch: [Text]) -> List<BadEntry> {
  var bad = List<BadEntry>()
  for index, entry in batch {
    if entry.is_empty() { continue }
    _ = convention.parse(entry) catch flaw {
      bad.push(BadEntry { index, flaw })
      continue
    }
  }

  bad
}

// Keeps each entry that splits the survivors into more groups than those kept before it.
fn telling(indexes: [Size], found: Findings<NumberConvention>) -> List<Size> {
  var kept = List<Size>(), groups = 1
  for index in indexes {
    tried = kept + [index]
    stories = found.survivors.map(each => tried.map(at => value(each, found.batch[at])))
    if Set.of(stories).size > groups { (kept, groups) = (tried, Set.of(stories).size) }
  }

  kept
}

test "a batch with several units gets the findings of the plain model" (
  picks: Picks,
  allowed: Allowance,
) {
  batch = picks.map(pick => entries[pick])
  found = numbers(batch, allowed, if each(true, false) { passed() } else { none })
  for survivor in found.survivors { expect bad_entries(survivor, batch).size <= allowed }
  for rejection in found.rejected {
    expect rejection.ruled_out_by.size == allowed + 1
    expect rejection.ruled_out_by
      == bad_entries(rejection.convention, batch).first_items(allowed + 1)
  }

  for index, outcome in found.outcomes {
    values = Set.of(found.survivors.map(each => value(each, batch[index])))
    expect (outcome is :disputed) == (values.size > 1)
    if outcome is :converted(agreed) { expect values.has(agreed) }
  }

  closest = found.rejected.min_by(each => bad_entries(each.convention, batch).size)
  expect found.closest() == closest?.convention
  expect found.examples() == telling(telling(found.disputed(), found).reversed(), found).reversed()
}
