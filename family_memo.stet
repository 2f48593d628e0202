// Finds and counts the bad entries of many conventions, by the shortcut in families.stet. A family
// can't read the whole batch up front, since most candidates fall to the first few entries. So each
// member notes what it finds out, for those that come after it.
import ./bad_entries { BadEntry, are_first_bad, bad_count, find_bad_entries }
import ./convention { Convention, flaw_in, has_unit_of }
import ./families { Families, Family, family_of }
import ./year_range { YearRange }

// What's known of how a family reads an entry.
type Note =
  | unread
  | good  // It's good for every member.
  | bad   // It's bad for every member whose unit it doesn't have.

spec fn are_right<C: Convention>(
  notes: [Note],
  family: Family<C>,
  batch: [Text],
  years: YearRange?,
) -> Bool {
  notes.size == batch.size and every index, entry in batch {
    notes[index] is :unread or (notes[index] is :good) == (flaw_in(family, entry, years) is none)
  }
}

pub type FamilyMemo<C: Convention> {
  pub readonly batch: [Text],
  pub readonly years: YearRange?,
  families: Families<C>,
  notes: List<List<Note>>,  // For each family, there's a note on each entry.
}
  claim @notes.size == @families.all.size
    and every at, family in @families.all { are_right(@notes[at], family, @batch, @years) }

pub fn FamilyMemo.new(conventions: [C], batch: [Text], years: YearRange?) -> FamilyMemo<C> {
  claim result.batch == batch and result.years == years

  families = Families.new(conventions)
  notes = families.all.map(_ => List.filled(batch.size, Note.unread))
  FamilyMemo { batch, years, families, notes }
}

// Gives the same answer as the plain `find_bad_entries`.
pub fn FamilyMemo.find_bad_entries(edit self, convention: C, allowed_bad: Size) -> List<BadEntry> {
  claim @batch == old @batch and @years == old @years
  claim result.size == min(bad_count(convention, @batch, @years), allowed_bad + 1)
  claim are_first_bad(result, convention, @batch, @years)

  family = @families.place_of(convention)
    else return find_bad_entries(convention, @batch, allowed_bad, @years)

  edit notes = @notes[family][..@batch.size]
  var found = List<BadEntry>()
  for index, entry in @batch {
    invariant found.size == bad_count(convention, @batch[..index], @years)
      and found.size <= allowed_bad
    invariant are_first_bad(found, convention, @batch, @years)
      and every bad in found { bad.index < index }
    invariant are_right(notes, family_of(convention), @batch, @years)

    // Only good entries are worth a note here, since a bad one's flaw differs among the members.
    if notes[index] is :good { continue }
    if flaw_in(convention, entry, @years) is some(flaw) {
      found.push(BadEntry { index, flaw })
      if found.size > allowed_bad { return found }
    } else if not has_unit_of(convention, entry) {
      notes[index] = :good
    }
  }

  found
}

// Returns how many bad entries each convention has in the whole batch.
pub fn bad_counts<C: Convention>(conventions: [C], batch: [Text], years: YearRange?) -> List<Int> {
  claim result.size == conventions.size
  claim every at, each in conventions { result[at] == bad_count(each, batch, years) }

  var memo = FamilyMemo.new(conventions, batch, years)
  var counts = List<Int>(), has_unit = List<Bool>()
  for at, each in conventions {
    invariant at == 0 or has_unit == batch.map(entry => has_unit_of(conventions[at - 1], entry))

    // Those with the same unit are usually together, so they share the search for it.
    if at == 0 or each.unit_symbol() != conventions[at - 1].unit_symbol() {
      has_unit = batch.map(entry => has_unit_of(each, entry))
    }

    counts.push(memo.count_bad_entries(each, has_unit))
  }

  counts
}

fn FamilyMemo.count_bad_entries(edit self, convention: C, has_unit: [Bool]) -> Int {
  require has_unit.size == @batch.size
  proved require every index, entry in @batch { has_unit[index] == has_unit_of(convention, entry) }
  claim @batch == old @batch and @years == old @years
  claim result == bad_count(convention, @batch, @years)

  family = @families.place_of(convention)
    else return @batch.count(entry => flaw_in(convention, entry, @years) is not none)

  edit notes = @notes[family][..@batch.size]
  var count = 0
  for index, entry in @batch {
    invariant count == bad_count(convention, @batch[..index], @years)
    invariant are_right(notes, family_of(convention), @batch, @years)

    if notes[index] is not :unread and not has_unit[index] {
      count += Int(notes[index] is :bad)
    } else {
      is_bad = flaw_in(convention, entry, @years) is not none
      if not has_unit[index] {
        notes[index] = if is_bad { :bad } else { :good }
      }

      count += Int(is_bad)
    }
  }

  count
}
