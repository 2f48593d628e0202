// Tries each candidate on a batch, and keeps those that explain it.
import ./convention { Convention, Flaw, flaw_in, has_unit_of }
import ./families { Families, Family, family_of }
import ./year_range { YearRange }

// An entry that a convention can't read. The index is its place in the batch, from 0.
pub data BadEntry { index: Size, flaw: Flaw }

// `ruled_out_by` has the convention's first bad entries: one more than were allowed.
pub data Rejection<C: Convention> { convention: C, ruled_out_by: List<BadEntry> }

pub spec fn bad_count<C: Convention>(convention: C, batch: [Text], years: YearRange?) -> Int {
  batch.count(entry => flaw_in(convention, entry, years) is not none)
}

// Says that these are different entries of the batch, and that each has the flaw that it names.
pub spec fn are_bad<C: Convention>(
  entries: [BadEntry],
  convention: C,
  batch: [Text],
  years: YearRange?,
) -> Bool {
  (every bad in entries {
    bad.index < batch.size and flaw_in(convention, batch[bad.index], years) == bad.flaw
  }) and (every at in 1..entries.size { entries[at - 1].index < entries[at].index })
}

// Says the same, and that no bad entry comes before one of them without being listed too.
pub spec fn are_first_bad<C: Convention>(
  entries: [BadEntry],
  convention: C,
  batch: [Text],
  years: YearRange?,
) -> Bool {
  are_bad(entries, convention, batch, years)
    and every at, bad in entries { bad_count(convention, batch[..bad.index], years) == at }
}

// Says that an entry is a bad one for a whole family, unless it has a unit.
spec fn is_bad_for<C: Convention>(family: Family<C>, entry: Str, years: YearRange?) -> Bool {
  flaw_in(family, entry, years) is not none
}

spec fn is_rightly_cleared<C: Convention>(
  cleared: [Bool],
  family: Family<C>,
  batch: [Text],
  years: YearRange?,
) -> Bool {
  every index, entry in batch {
    if index < cleared.size and cleared[index] { not is_bad_for(family, entry, years) }
  }
}

spec fn is_rightly_known<C: Convention>(
  known: [Bool?],
  family: Family<C>,
  batch: [Text],
  years: YearRange?,
) -> Bool {
  known.size == batch.size and every index, entry in batch {
    known[index] is none or known[index] == is_bad_for(family, entry, years)
  }
}

// Returns the entries that a convention can't read, and stops at the first that's over the
// allowance. So a candidate that's far off costs almost nothing.
pub fn find_bad_entries<C: Convention>(
  convention: C,
  batch: [Text],
  allowed_bad: Size,
  years: YearRange?,
) -> List<BadEntry> {
  claim result.size == min(bad_count(convention, batch, years), allowed_bad + 1)
  claim are_first_bad(result, convention, batch, years)

  var cleared = List<Bool>()
  find_uncleared(convention, batch, allowed_bad, years, edit cleared)
}

// The same, but skips the entries that are `cleared` for the convention's whole family. If there's
// a place for it, an entry that's good and has no unit is cleared.
fn find_uncleared<C: Convention>(
  convention: C,
  batch: [Text],
  allowed_bad: Size,
  years: YearRange?,
  edit cleared: [Bool],
) -> List<BadEntry> {
  proved require is_rightly_cleared(cleared, family_of(convention), batch, years)
  claim is_rightly_cleared(cleared, family_of(convention), batch, years)
  claim result.size == min(bad_count(convention, batch, years), allowed_bad + 1)
  claim are_first_bad(result, convention, batch, years)

  var found = List<BadEntry>()
  for index, entry in batch {
    invariant found.size == bad_count(convention, batch[..index], years)
      and found.size <= allowed_bad
    invariant are_first_bad(found, convention, batch, years)
      and every bad in found { bad.index < index }
    invariant is_rightly_cleared(cleared, family_of(convention), batch, years)

    if index < cleared.size and cleared[index] { continue }
    if flaw_in(convention, entry, years) is some(flaw) {
      found.push(BadEntry { index, flaw })
      if found.size > allowed_bad { return found }
    } else if index < cleared.size and not has_unit_of(convention, entry) {
      prove not is_bad_for(family_of(convention), entry, years)
      cleared[index] = true
    }
  }

  found
}

// Splits the candidates into the survivors and the rejected, each in the order given.
pub fn eliminate<C: Convention>(
  batch: [Text],
  candidates: [C],
  allowed_bad: Size,
  years: YearRange?,
) -> (List<C>, List<Rejection<C>>) {
  claim result.0 == candidates.filter(each => bad_count(each, batch, years) <= allowed_bad)
  claim result.1.map(each => each.convention)
    == candidates.filter(each => bad_count(each, batch, years) > allowed_bad)
  claim every each in result.1 {
    each.ruled_out_by.size == allowed_bad + 1
      and are_first_bad(each.ruled_out_by, each.convention, batch, years)
  }

  var survivors = List<C>(), rejected = List<Rejection<C>>()
  families = Families.new(candidates)
  var cleared = List.filled_by(families.all.size, _ => List.filled(batch.size, false))
  for convention in candidates {
    invariant cleared.size == families.all.size and every family in 0..families.all.size {
      is_rightly_cleared(cleared[family], families.all[family], batch, years)
    }

    bad_entries = if families.place_of(convention) is some(family) {
      find_uncleared(convention, batch, allowed_bad, years, edit cleared[family])
    } else {
      find_bad_entries(convention, batch, allowed_bad, years)
    }

    if bad_entries.size <= allowed_bad {
      survivors.push(convention)
    } else {
      rejected.push(Rejection { convention, ruled_out_by: bad_entries })
    }
  }

  (survivors, rejected)
}

// Returns how many bad entries each convention has in the whole batch.
pub fn bad_counts<C: Convention>(conventions: [C], batch: [Text], years: YearRange?) -> List<Int> {
  claim result.size == conventions.size
  claim every at, each in conventions { result[at] == bad_count(each, batch, years) }

  families = Families.new(conventions)
  var known = List.filled_by(families.all.size, _ => List<Bool?>.filled(batch.size, none))
  var counts = List<Int>(), has_unit = List<Bool>()
  for at, each in conventions {
    invariant counts.size == at
      and every done in 0..at { counts[done] == bad_count(conventions[done], batch, years) }
    invariant known.size == families.all.size and every family in 0..families.all.size {
      is_rightly_known(known[family], families.all[family], batch, years)
    }

    invariant at == 0 or has_unit == batch.map(entry => has_unit_of(conventions[at - 1], entry))

    // Those with the same unit are usually together.
    if at == 0 or each.unit_symbol() != conventions[at - 1].unit_symbol() {
      has_unit = batch.map(entry => has_unit_of(each, entry))
    }

    counts.push(
      if families.place_of(each) is some(family) {
        count_in_family(each, batch, years, has_unit, edit known[family])
      } else {
        batch.count(entry => flaw_in(each, entry, years) is not none)
      }
    )
  }

  counts
}

// Counts a convention's bad entries. Whether one is bad if it doesn't have the unit is the same for
// the whole family, so that's kept in `known`.
fn count_in_family<C: Convention>(
  convention: C,
  batch: [Text],
  years: YearRange?,
  has_unit: [Bool],
  edit known: [Bool?],
) -> Int {
  require has_unit.size == batch.size and known.size == batch.size
  proved require every index, entry in batch { has_unit[index] == has_unit_of(convention, entry) }
  proved require is_rightly_known(known, family_of(convention), batch, years)
  claim is_rightly_known(known, family_of(convention), batch, years)
  claim result == bad_count(convention, batch, years)

  var count = 0
  for index, entry in batch {
    invariant count == bad_count(convention, batch[..index], years)
    invariant is_rightly_known(known, family_of(convention), batch, years)

    if not has_unit[index] and known[index] is some(is_bad) {
      count += Int(is_bad)
    } else {
      is_bad = flaw_in(convention, entry, years) is not none
      if not has_unit[index] { known[index] = is_bad }
      count += Int(is_bad)
    }
  }

  count
}
