// What was learned about a batch.

part report

import unicode
import ./bad_entries { BadEntry, are_bad, are_first_bad, bad_count, find_bad_entries }
import ./convention { Convention, is_blank, value_of }
import ./conversion { Outcome, disagree_on, is_outcome_of, outcomes_of }
import ./disputes { Reading, agree_on, are_readings_of, pick_examples, readings_of }
import ./elimination { Rejection, eliminate }
import ./family_memo { bad_counts }
import ./year_range { YearRange }

pub type Findings<C: Convention> {
  pub readonly batch: List<Text>,
  pub readonly allowed_bad: Size,
  pub readonly years: YearRange?,  // The range that the caller gave for dates, if any.
  pub readonly survivors: List<C>,
  pub readonly rejected: List<Rejection<C>>,
  pub readonly outcomes: List<Outcome<C.Value>>,  // There's one for each entry of the batch.
}
  claim @outcomes.size == @batch.size
  claim every index, entry in @batch { is_outcome_of(@outcomes[index], entry, @survivors, @years) }
  claim every each in @rejected {
    each.ruled_out_by.size == @allowed_bad + 1
      and are_first_bad(each.ruled_out_by, each.convention, @batch, @years)
  }

pub type Verdict =
  // The survivors agree on every entry. There may be several, if nothing tells them apart.
  | settled
  | ambiguous  // The survivors disagree on some entries.
  // No candidate survived, or the batch isn't all blank and no survivor can read any of it.
  | unexplained

// Why a batch couldn't be converted as a whole.
pub type Unsettled = ambiguous | unexplained

Unsettled is Shown {
  fn text(self) -> LogLine {
    match self {
      :ambiguous => "the conventions that explain the batch disagree on some of its entries"
      :unexplained => "no convention explains the batch"
    }
  }
}

// Says that the findings are about this batch, and that the allowance alone decided each candidate.
pub spec fn follows_from<C: Convention>(
  found: Findings<C>,
  batch: [Text],
  allowed_bad: Int,
  candidates: [C],
  years: YearRange?,
) -> Bool {
  found.batch == batch
    and found.allowed_bad == allowed_bad
    and found.years == years
    and found.survivors == candidates.filter(each => bad_count(each, batch, years) <= allowed_bad)
    and found.rejected.map(each => each.convention)
      == candidates.filter(each => bad_count(each, batch, years) > allowed_bad)
}

pub fn examine<C: Convention>(
  take batch: List<Text>,
  allowed_bad: Size,
  candidates: [C],
  years: YearRange?,
) -> Findings<C> {
  claim follows_from(result, old batch, allowed_bad, candidates, years)

  (survivors, rejected) = eliminate(batch, candidates, allowed_bad, years)
  outcomes = outcomes_of(batch, survivors, years)
  Findings { batch, allowed_bad, years, survivors, rejected, outcomes }
}

// Says that there's a survivor, and that one of them reads something unless the batch is all blank.
spec fn is_explained<C: Convention>(batch: [Text], survivors: [C], years: YearRange?) -> Bool {
  survivors.size > 0
    and ((every entry in batch { is_blank(entry) }) or any entry in batch {
      any each in survivors { value_of(each, entry, years) is not none }
    })
}

pub fn Findings.verdict(self) -> Verdict {
  claim (result == :unexplained) == not is_explained(@batch, @survivors, @years)
  claim (result == :ambiguous) == any entry in @batch { disagree_on(@survivors, entry, @years) }

  if @survivors.is_empty() or @is_unreadable() {
    :unexplained
  } else if @outcomes.any(outcome => outcome is :disputed) {
    :ambiguous
  } else {
    :settled
  }
}

// Says that the survivors read nothing, and survive only because the allowance covers the batch.
fn Findings.is_unreadable(self) -> Bool {
  not @survivors.is_empty()
    and @outcomes.all(outcome => outcome is :bad | :blank)
    and @outcomes.any(outcome => outcome is :bad)
}

// Returns a value for each entry, or fails unless the batch is settled. There's a none for each
// blank entry, and for each of the bad entries that were allowed.
pub fn Findings.values(self) -> List<C.Value?> fails Unsettled {
  claim succeeds
    == (is_explained(@batch, @survivors, @years)
      and every entry in @batch { not disagree_on(@survivors, entry, @years) })

  claim if succeeds {
    result.size == @batch.size and every each in @survivors {
      every index, entry in @batch { result[index] == value_of(each, entry, @years) }
    }
  }

  match @verdict() {
    :settled =>
      @outcomes.map(outcome => if outcome is :converted(value) { some(value) } else { none })
    :ambiguous => fail Unsettled.ambiguous
    :unexplained => fail Unsettled.unexplained
  }
}

// Returns the unit that the converted entries carry, or none if none of them carries one.
pub fn Findings.unit(self) -> Text? {
  claim (result is none) == every index in 0..@batch.size { @converted_unit(index) is none }
  claim result is none or any index in 0..@batch.size { @converted_unit(index) == result }

  for index in 0..@batch.size {
    if @converted_unit(index) is some(unit) { return unit }
  }

  none
}

// Every survivor reads a converted entry, so the first can say what unit it has.
fn Findings.converted_unit(self, index: Size) -> Text? {
  require index < @batch.size

  if @outcomes[index] is not :converted(_) { return none }
  @survivors[0].unit_in(unicode.trim(@batch[index]))
}

// Returns the index of each entry on which the survivors disagree.
pub fn Findings.disputed(self) -> List<Size> {
  claim result == range_list(0, @batch.size).filter(index => @outcomes[index] is :disputed)

  var indexes = List<Size>()
  for index, outcome in @outcomes {
    if outcome is :disputed { indexes.push(index) }
  }

  indexes
}

// Returns the index of each entry that isn't blank, and that no survivor can read.
pub fn Findings.bad(self) -> List<Size> {
  claim result == range_list(0, @batch.size).filter(index => @outcomes[index] is :bad)

  var indexes = List<Size>()
  for index, outcome in @outcomes {
    if outcome is :bad { indexes.push(index) }
  }

  indexes
}

// Returns the indexes of a few disputed entries. Knowing what these mean would leave no dispute.
pub fn Findings.examples(self) -> List<Size> {
  claim every index in result { index < @batch.size and @outcomes[index] is :disputed }
  claim every a in @survivors {
    every b in @survivors {
      if agree_on(a, b, @batch, result, @years) {
        every entry in @batch { value_of(a, entry, @years) == value_of(b, entry, @years) }
      }
    }
  }

  disputed = @disputed()
  prove every index, outcome in @outcomes {
    if outcome is :disputed { disputed.has(index) }
  }

  pick_examples(disputed, @batch, @survivors, @years)
}

// Returns each way that the survivors read an entry. Once you know which is right, examine the
// batch again with the same allowance and years, and that reading's conventions as the candidates.
pub fn Findings.readings(self, index: Size) -> List<Reading<C>> {
  require index < @batch.size
  claim are_readings_of(result, @batch[index], @survivors, @years)

  readings_of(@batch[index], @survivors, @years)
}

// Returns all of the entries that a convention can't read, whether or not it survived.
pub fn Findings.bad_entries(self, convention: C) -> List<BadEntry> {
  claim result.size == bad_count(convention, @batch, @years)
    and are_bad(result, convention, @batch, @years)

  find_bad_entries(convention, @batch, @batch.size, @years)
}

// Returns the first of the rejected conventions that have the fewest bad entries. When nothing
// survives, its bad entries are the ones to look at.
pub fn Findings.closest(self) -> C? {
  claim (result is none) == (@rejected.size == 0)
  claim if result is some(closest) {
    any at, each in @rejected {
      each.convention == closest and every other_at, other in @rejected {
        bad_count(other.convention, @batch, @years) > bad_count(closest, @batch, @years)
          or (bad_count(other.convention, @batch, @years) == bad_count(closest, @batch, @years)
            and other_at >= at)
      }
    }
  }

  counts = bad_counts(@rejected.map(each => each.convention), @batch, @years)
  @rejected[try counts.find_min_by(count => count)].convention
}
