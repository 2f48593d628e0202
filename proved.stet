// The harm that must never happen, stated for the two calls that users make. This file is only here
// for its proofs.
import unicode
import ./convention { Convention, flaw_in, is_blank, value_of }
import ./conventions { DateConvention, NumberConvention, Outcome, dates, numbers }
import ./date_conventions

// Says that an outcome doesn't contradict what its entry really means.
spec fn is_faithful<Value: Equal>(outcome: Outcome<Value>, truth: Value?) -> Bool {
  match outcome {
    :converted(value) => truth == value
    :bad | :blank => truth is none
    :disputed => true
  }
}

// If a batch was written in `real`, with no more bad entries than were allowed, then no date is
// converted wrongly, and no good one is called bad. The other candidates can be anything.
pub proof fn no_date_is_wrong(
  batch: List<Text>,
  allowed_bad: Size,
  candidates: [DateConvention],
  real: DateConvention,
) {
  require candidates.has(real)
  require batch.count(entry => flaw_in(real, entry) is not none) <= allowed_bad

  claim if dates(batch, allowed_bad, candidates) returns found {
    every index, outcome in found.outcomes {
      if value_of(real, batch[index]) returns truth { is_faithful(outcome, truth) }
    }
  }
}

// The same for numbers.
pub proof fn no_number_is_wrong(
  batch: List<Text>,
  allowed_bad: Size,
  candidates: [NumberConvention],
  real: NumberConvention,
) {
  require candidates.has(real)
  require batch.count(entry => flaw_in(real, entry) is not none) <= allowed_bad

  claim if numbers(batch, allowed_bad, candidates) returns found {
    every index, outcome in found.outcomes {
      if value_of(real, batch[index]) returns truth { is_faithful(outcome, truth) }
    }
  }
}

// If `values()` succeeds on such a batch, it has just what `real` says for each entry.
pub proof fn date_values_are_real(
  batch: List<Text>,
  allowed_bad: Size,
  candidates: [DateConvention],
  real: DateConvention,
) {
  require candidates.has(real)
  require batch.count(entry => flaw_in(real, entry) is not none) <= allowed_bad

  claim if dates(batch, allowed_bad, candidates) returns found {
    if found.values() returns values { are_real(values, batch, real) }
  }
}

// The same for numbers.
pub proof fn number_values_are_real(
  batch: List<Text>,
  allowed_bad: Size,
  candidates: [NumberConvention],
  real: NumberConvention,
) {
  require candidates.has(real)
  require batch.count(entry => flaw_in(real, entry) is not none) <= allowed_bad

  claim if numbers(batch, allowed_bad, candidates) returns found {
    if found.values() returns values { are_real(values, batch, real) }
  }
}

spec fn are_real<C: Convention>(values: [C.Value?], batch: [Text], real: C) -> Bool {
  values.size == batch.size
    and every index, entry in batch { values[index] == value_of(real, entry) }
}

// An import never loses a whole batch unawares. If `values()` succeeds on one that isn't empty or
// all blank, it gives at least one value, whatever the allowance and the candidates.
pub proof fn some_date_is_given(
  batch: List<Text>,
  allowed_bad: Size,
  candidates: [DateConvention],
) {
  require any entry in batch { not is_blank(entry) }

  claim if dates(batch, allowed_bad, candidates) returns found {
    if found.values() returns values {
      any value in values { value is not none }
    }
  }
}

// The same for numbers.
pub proof fn some_number_is_given(
  batch: List<Text>,
  allowed_bad: Size,
  candidates: [NumberConvention],
) {
  require any entry in batch { not is_blank(entry) }

  claim if numbers(batch, allowed_bad, candidates) returns found {
    if found.values() returns values {
      any value in values { value is not none }
    }
  }
}

// No date is invented. Each one that's converted exists, and is just what its entry spells under
// every survivor.
pub proof fn no_date_is_invented(
  batch: List<Text>,
  allowed_bad: Size,
  candidates: [DateConvention],
) {
  claim if dates(batch, allowed_bad, candidates) returns found {
    every index, outcome in found.outcomes {
      if outcome is :converted(date) {
        every each in found.survivors {
          date_conventions.means(each, unicode.trim(batch[index]), date)
        }
      }
    }
  }
}
