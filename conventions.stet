// Works out how a whole batch writes its dates or numbers, by eliminating the conventions that
// can't explain it.

pub module

import ./bad_entries
import ./convention
import ./conversion
import ./date_conventions
import ./disputes
import ./elimination
import ./findings
import ./number_candidates { candidates_for }
import ./number_conventions
import ./units
import ./year_range

pub trait Convention = convention.Convention
pub type Flaw = convention.Flaw

pub type DateConvention = date_conventions.DateConvention
pub type DateField = date_conventions.DateField
pub type Separator = date_conventions.Separator
pub type DateValue = date_conventions.DateValue
pub type Year = date_conventions.Year
pub type ShortYear = date_conventions.ShortYear
pub type YearRange = year_range.YearRange
pub type InvalidYearRange = year_range.InvalidYearRange

pub type NumberConvention = number_conventions.NumberConvention
pub type DecimalMark = number_conventions.DecimalMark
pub type Grouping = number_conventions.Grouping
pub type NegativeStyle = number_conventions.NegativeStyle
pub type Unit = units.Unit
pub type Side = units.Side
pub type InvalidUnit = units.InvalidUnit

pub type Findings<C: Convention> = findings.Findings<C>
pub type Verdict = findings.Verdict
pub type Unsettled = findings.Unsettled
pub type Outcome<Value> = conversion.Outcome<Value>
pub type Reading<C: Convention> = disputes.Reading<C>
pub type Rejection<C: Convention> = elimination.Rejection<C>
pub type BadEntry = bad_entries.BadEntry

// Works out how a batch writes its dates. A candidate survives if it can read all but `allowed_bad`
// of the entries that aren't blank. With `years`, it can't read a date outside them, and a
// two-digit year takes its century from them if just one fits.
pub fn dates(
  take batch: List<Text>,
  allowed_bad: Size = 0,
  candidates: [DateConvention] = DateConvention.usual(),
  years: YearRange? = none,
) -> Findings<DateConvention> {
  claim findings.follows_from(result, old batch, allowed_bad, candidates, years)

  findings.examine(batch, allowed_bad, candidates, years)
}

// The same for numbers. Their values are exact, and are of type `decimal.Unbounded`. If no
// candidates are passed, it tries the usual ones, and those for the batch's known units, CR and DR.
pub fn numbers(
  take batch: List<Text>,
  allowed_bad: Size = 0,
  candidates: [NumberConvention]? = none,
) -> Findings<NumberConvention> {
  claim findings.follows_from(
    result,
    old batch,
    allowed_bad,
    candidates else candidates_for(old batch),
    none,
  )

  if candidates is some(passed) {
    return findings.examine(batch, allowed_bad, passed, years: none)
  }

  chosen = candidates_for(batch)
  findings.examine(batch, allowed_bad, chosen, years: none)
}
