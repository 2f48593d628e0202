// The harm that must never happen, stated for the two calls that users make. This file is only here
// for its proofs.
import time
import unicode
import ./bad_entries { bad_count }
import ./convention { Convention, flaw_in, is_blank, value_of }
import ./conventions {
  DateConvention, DateValue, NumberConvention, Outcome, YearRange, dates, numbers,
}
import ./date_conventions { could_fall_in, is_inside, is_placed, means }
import ./number_candidates { candidates_for }
import ./number_conventions {
  is_required_unit, is_signed_by_cr_or_dr, is_zero, opposite, opposites_agree_only_on_zero,
  opposites_read_the_same_texts, written_unit,
}

// Says that an outcome doesn't contradict what its entry really means.
spec fn is_faithful<Value: Equal>(outcome: Outcome<Value>, truth: Value?) -> Bool {
  match outcome {
    :converted(value) => truth == value
    :bad | :blank => truth is none
    :disputed => true
  }
}

// If a batch was written in `real`, with no more bad entries than were allowed, then no date is
// converted wrongly, and no good one is called bad. The other candidates can be anything.
pub proof fn no_date_is_wrong(
  batch: List<Text>,
  allowed_bad: Size,
  candidates: [DateConvention],
  years: YearRange?,
  real: DateConvention,
) {
  require candidates.has(real)
  require batch.count(entry => flaw_in(real, entry, years) is not none) <= allowed_bad

  claim if dates(batch, allowed_bad, candidates, years) returns found {
    every index, outcome in found.outcomes {
      if value_of(real, batch[index], years) returns truth { is_faithful(outcome, truth) }
    }
  }
}

// The same for numbers.
pub proof fn no_number_is_wrong(
  batch: List<Text>,
  allowed_bad: Size,
  candidates: [NumberConvention]?,
  real: NumberConvention,
) {
  require (candidates else candidates_for(batch)).has(real)
  require batch.count(entry => flaw_in(real, entry) is not none) <= allowed_bad

  claim if numbers(batch, allowed_bad, candidates) returns found {
    every index, outcome in found.outcomes {
      if value_of(real, batch[index]) returns truth { is_faithful(outcome, truth) }
    }
  }

  // The real convention survives, so it had its say in every outcome.
  if numbers(batch, allowed_bad, candidates) returns found { prove found.survivors.has(real) }
}

// If `values()` succeeds on such a batch, it has just what `real` says for each entry.
pub proof fn date_values_are_real(
  batch: List<Text>,
  allowed_bad: Size,
  candidates: [DateConvention],
  years: YearRange?,
  real: DateConvention,
) {
  require candidates.has(real)
  require batch.count(entry => flaw_in(real, entry, years) is not none) <= allowed_bad

  claim if dates(batch, allowed_bad, candidates, years) returns found {
    if found.values() returns values { are_real(values, batch, real, years) }
  }
}

// The same for numbers.
pub proof fn number_values_are_real(
  batch: List<Text>,
  allowed_bad: Size,
  candidates: [NumberConvention]?,
  real: NumberConvention,
) {
  require (candidates else candidates_for(batch)).has(real)
  require batch.count(entry => flaw_in(real, entry) is not none) <= allowed_bad

  claim if numbers(batch, allowed_bad, candidates) returns found {
    if found.values() returns values { are_real(values, batch, real, none) }
  }

  if numbers(batch, allowed_bad, candidates) returns found { prove found.survivors.has(real) }
}

spec fn are_real<C: Convention>(
  values: [C.Value?],
  batch: [Text],
  real: C,
  years: YearRange?,
) -> Bool {
  values.size == batch.size
    and every index, entry in batch { values[index] == value_of(real, entry, years) }
}

// An import never loses a whole batch unawares. If `values()` succeeds on one that isn't empty or
// all blank, it gives at least one value, whatever the allowance and the candidates.
pub proof fn some_date_is_given(
  batch: List<Text>,
  allowed_bad: Size,
  candidates: [DateConvention],
  years: YearRange?,
) {
  require any entry in batch { not is_blank(entry) }

  claim if dates(batch, allowed_bad, candidates, years) returns found {
    if found.values() returns values {
      any value in values { value is not none }
    }
  }
}

// The same for numbers.
pub proof fn some_number_is_given(
  batch: List<Text>,
  allowed_bad: Size,
  candidates: [NumberConvention]?,
) {
  require any entry in batch { not is_blank(entry) }

  claim if numbers(batch, allowed_bad, candidates) returns found {
    if found.values() returns values {
      any value in values { value is not none }
    }
  }
}

// No date is invented. Each one that's converted exists, and is just what its entry spells under
// every survivor.
pub proof fn no_date_is_invented(
  batch: List<Text>,
  allowed_bad: Size,
  candidates: [DateConvention],
) {
  claim if dates(batch, allowed_bad, candidates) returns found {
    every index, outcome in found.outcomes {
      if outcome is :converted(date) {
        every each in found.survivors { means(each, unicode.trim(batch[index]), date) }
      }
    }
  }
}

// With a range, all that can be added to what the entry spells is the one century that fits.
pub proof fn no_century_is_guessed(
  batch: List<Text>,
  allowed_bad: Size,
  candidates: [DateConvention],
  years: YearRange,
) {
  claim if dates(batch, allowed_bad, candidates, years) returns found {
    every index, outcome in found.outcomes {
      if outcome is :converted(date) {
        every each in found.survivors {
          any written: DateValue {
            means(each, unicode.trim(batch[index]), written) and is_placed(date, written, years)
          }
        }
      }
    }
  }
}

// No converted date has a year outside the range. A year is left with two digits only if the range
// is over a hundred years long, and so has a year with every ending.
pub proof fn no_year_is_outside_the_range(
  batch: List<Text>,
  allowed_bad: Size,
  candidates: [DateConvention],
  years: YearRange,
) {
  claim if dates(batch, allowed_bad, candidates, years) returns found {
    every outcome in found.outcomes {
      if outcome is :converted(date) {
        match date.year {
          :full(year) => years.first <= year <= years.last
          :short(_) => years.last - years.first >= 100
          :unknown => true
        }
      }
    }
  }
}

// A range that's right does no harm. If an entry was written for a day in one of its years, it's
// still read, and is never moved to another day or century.
pub proof fn a_date_in_the_range_is_kept(
  convention: DateConvention,
  entry: Str,
  written: DateValue,
  real_year: time.Year,
  years: YearRange,
) {
  require value_of(convention, entry) == written
  require could_fall_in(real_year, written, years)

  claim value_of(convention, entry, years) is some(date)
    and date.month == written.month
    and date.day == written.day
    and (date.year == :full(real_year) or date.year == written.year)
}

// Any other entry with a year is a bad one, and its year is blamed just when that's outside.
pub proof fn a_date_outside_the_range_is_bad(
  convention: DateConvention,
  entry: Str,
  written: DateValue,
  years: YearRange,
) {
  require value_of(convention, entry) == written and written.year is not :unknown

  claim (flaw_in(convention, entry, years) is none)
    == any year: time.Year { could_fall_in(year, written, years) }
  claim (flaw_in(convention, entry, years) == :year_out_of_range)
    == every year: time.Year { not is_inside(year, written.year, years) }
}

// A range changes nothing for an entry that's bad without one, or for a convention with no year.
pub proof fn a_range_is_only_about_years(convention: DateConvention, entry: Str, years: YearRange) {
  claim if flaw_in(convention, entry) is some(flaw) { flaw_in(convention, entry, years) == flaw }
  claim if not convention.fields.has(:year) and not convention.fields.has(:short_year) {
    flaw_in(convention, entry, years) == flaw_in(convention, entry)
      and value_of(convention, entry, years) == value_of(convention, entry)
  }
}

// A euro never hides among the dollars. One survivor reads every converted entry, and finds in it
// either no unit or the one that the findings give.
pub proof fn units_are_not_mixed(
  batch: List<Text>,
  allowed_bad: Size,
  candidates: [NumberConvention]?,
) {
  claim if numbers(batch, allowed_bad, candidates) returns found {
    if found.unit() returns unit {
      every index, outcome in found.outcomes {
        if outcome is :converted(_) {
          text = unicode.trim(batch[index])
          found.survivors[0].parse(text) succeeds
            and (written_unit(found.survivors[0], text) is none
              or written_unit(found.survivors[0], text) == unit)
        }
      }
    }
  }
}

// The findings give a unit only if it's written in a converted entry.
pub proof fn no_unit_is_invented(
  batch: List<Text>,
  allowed_bad: Size,
  candidates: [NumberConvention]?,
) {
  claim if numbers(batch, allowed_bad, candidates) returns found {
    if found.unit() returns some(unit) {
      any index, outcome in found.outcomes {
        outcome is :converted(_)
          and written_unit(found.survivors[0], unicode.trim(batch[index])) == unit
      }
    }
  }
}

// Dollars never hide among the cents. If a survivor's unit is required, as ¢ and % are, then it's
// written in every converted entry.
pub proof fn no_required_unit_is_assumed(
  batch: List<Text>,
  allowed_bad: Size,
  candidates: [NumberConvention]?,
  survivor: NumberConvention,
) {
  require survivor.unit is some(unit) and is_required_unit(unit.symbol)

  claim if numbers(batch, allowed_bad, candidates) returns found {
    every index, outcome in found.outcomes {
      if found.survivors.has(survivor) and outcome is :converted(_) {
        written_unit(survivor, unicode.trim(batch[index])) == survivor.unit?.symbol
      }
    }
  }
}

// A debit never becomes a credit. If the caller passes no candidates, the only amount that's
// converted with CR or DR as its sign is zero.
pub proof fn no_sign_is_guessed(
  batch: List<Text>,
  allowed_bad: Size,
  index: Size,
  survivor: NumberConvention,
) {
  require index < batch.size and is_signed_by_cr_or_dr(survivor, unicode.trim(batch[index]))

  // Reading never panics, so these only suppose that there's memory enough to read each entry.
  require every entry in batch { flaw_in(survivor, entry) returns _ }
  require every entry in batch { flaw_in(opposite(survivor), entry) returns _ }

  claim if numbers(batch, allowed_bad) returns found {
    if found.survivors.has(survivor) and found.outcomes[index] is :converted(value) {
      is_zero(value)
    }
  }

  if numbers(batch, allowed_bad) returns found {
    if found.survivors.has(survivor) and found.outcomes[index] is :converted(value) {
      prove candidates_for(batch).has(survivor)
      prove candidates_for(batch).has(opposite(survivor))
      opposites_have_as_many_bad_entries(survivor, batch)
      prove found.survivors.has(opposite(survivor))
      opposites_agree_only_on_zero(survivor, unicode.trim(batch[index]), value)
    }
  }
}

proof fn opposites_have_as_many_bad_entries(convention: NumberConvention, batch: List<Text>) {
  require every entry in batch { flaw_in(convention, entry) returns _ }
  require every entry in batch { flaw_in(opposite(convention), entry) returns _ }
  claim bad_count(opposite(convention), batch, none) == bad_count(convention, batch, none)

  prove every entry in batch {
    (flaw_in(opposite(convention), entry) is none) == (flaw_in(convention, entry) is none)
  } by {
    opposites_read_the_same_texts(convention, unicode.trim(entry))
  }
}
