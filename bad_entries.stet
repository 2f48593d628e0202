// The entries of a batch that a convention can't read.
import ./convention { Convention, Flaw, flaw_in }
import ./year_range { YearRange }

// An entry that a convention can't read. The index is its place in the batch, from 0.
pub data BadEntry { index: Size, flaw: Flaw }

pub spec fn bad_count<C: Convention>(convention: C, batch: [Text], years: YearRange?) -> Int {
  batch.count(entry => flaw_in(convention, entry, years) is not none)
}

// Says that these are different entries of the batch, and that each has the flaw that it names.
pub spec fn are_bad<C: Convention>(
  entries: [BadEntry],
  convention: C,
  batch: [Text],
  years: YearRange?,
) -> Bool {
  (every bad in entries {
    bad.index < batch.size and flaw_in(convention, batch[bad.index], years) == bad.flaw
  }) and (every at in 1..entries.size { entries[at - 1].index < entries[at].index })
}

// Says the same, and that no bad entry comes before one of them without being listed too.
pub spec fn are_first_bad<C: Convention>(
  entries: [BadEntry],
  convention: C,
  batch: [Text],
  years: YearRange?,
) -> Bool {
  are_bad(entries, convention, batch, years)
    and every at, bad in entries { bad_count(convention, batch[..bad.index], years) == at }
}

// Returns the entries that a convention can't read, and stops at the first that's over the
// allowance. So a candidate that's far off costs almost nothing.
pub fn find_bad_entries<C: Convention>(
  convention: C,
  batch: [Text],
  allowed_bad: Size,
  years: YearRange?,
) -> List<BadEntry> {
  claim result.size == min(bad_count(convention, batch, years), allowed_bad + 1)
  claim are_first_bad(result, convention, batch, years)

  var found = List<BadEntry>()
  for index, entry in batch {
    invariant found.size == bad_count(convention, batch[..index], years)
      and found.size <= allowed_bad
    invariant are_first_bad(found, convention, batch, years)
      and every bad in found { bad.index < index }

    flaw = flaw_in(convention, entry, years) else continue
    found.push(BadEntry { index, flaw })
    if found.size > allowed_bad { return found }
  }

  found
}
