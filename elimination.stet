// Tries each candidate on a batch, and keeps those that explain it.
import ./bad_entries { BadEntry, are_first_bad, bad_count }
import ./convention { Convention }
import ./family_memo { FamilyMemo }
import ./year_range { YearRange }

// `ruled_out_by` has the convention's first bad entries: one more than were allowed.
pub data Rejection<C: Convention> { convention: C, ruled_out_by: List<BadEntry> }

// Splits the candidates into the survivors and the rejected, each in the order given.
pub fn eliminate<C: Convention>(
  batch: [Text],
  candidates: [C],
  allowed_bad: Size,
  years: YearRange?,
) -> (List<C>, List<Rejection<C>>) {
  claim result.0 == candidates.filter(each => bad_count(each, batch, years) <= allowed_bad)
  claim result.1.map(each => each.convention)
    == candidates.filter(each => bad_count(each, batch, years) > allowed_bad)
  claim every each in result.1 {
    each.ruled_out_by.size == allowed_bad + 1
      and are_first_bad(each.ruled_out_by, each.convention, batch, years)
  }

  var survivors = List<C>(), rejected = List<Rejection<C>>()
  var memo = FamilyMemo.new(candidates, batch, years)
  for convention in candidates {
    invariant memo.batch == batch and memo.years == years

    bad_entries = memo.find_bad_entries(convention, allowed_bad)
    if bad_entries.size <= allowed_bad {
      survivors.push(convention)
    } else {
      rejected.push(Rejection { convention, ruled_out_by: bad_entries })
    }
  }

  (survivors, rejected)
}
