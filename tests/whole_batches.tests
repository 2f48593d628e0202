// Generated batches, drawn from entries that are often ambiguous, through the public calls.
import conventions { Convention, Findings, NumberConvention, YearRange, dates, numbers }

const date_entries: List<Text> = [
  "03/04/05", "03/03/04", "03/04/03", "05/05/05", "25/04/24", "04/25/24", "99/12/31", "03/04",
  "03-04-05", "n/a", " ",
]

const number_entries: List<Text> = [
  "1,250", "1.250", "1,25", "7", "-7", "(7)", "7-", "1 250", "1,234.5", "1,23,456", "0.500", "n/a",
  "",
]

// A pick serves for either list. Its bound is a multiple of both sizes, so `drawn` favors no entry.
type Pick = Int where 0 <= it < date_entries.size * number_entries.size
type Allowance = Int where 0 <= it <= 3

fn drawn(pool: [Text], picks: [Pick]) -> List<Text> {
  picks.first_items(6).map(pick => pool[pick % pool.size])
}

// Plays a user who knows that the batch was written in `real`, and looks up only the examples.
fn after_answers<C: Convention>(found: Findings<C>, real: C) -> List<C> {
  var left = copy found.survivors
  for index in found.examples() {
    answers = found.readings(index).filter(reading => reading.conventions.has(real))
    expect answers.size == 1
    left.retain(each => answers[0].conventions.has(each))
  }

  left
}

fn check_lists<C: Convention>(found: Findings<C>) {
  expect found.examples().size < max(found.survivors.size, 1)
  expect found.examples().is_sorted()
  for index, outcome in found.outcomes {
    expect found.bad().has(index) == (outcome is :bad)
    expect (found.readings(index).size > 1) == (outcome is :disputed)
    expect found.readings(index).sum(reading => reading.conventions.size) == found.survivors.size
  }

  if found.closest() is some(closest) {
    fewest = found.bad_entries(closest).size
    expect found.rejected.all(each => found.bad_entries(each.convention).size >= fewest)
  }
}

// `truth` has the real convention as its one candidate. If that can't read any entry, then the
// answers were all that the example is bad, and they leave the batch unexplained.
fn check_answered<C: Convention>(answered: Findings<C>, truth: Findings<C>) {
  expect answered.outcomes == truth.outcomes
  written = truth.batch.count(entry => not entry.is_blank())
  if written > 0 and truth.bad_entries(truth.survivors[0]).size == written {
    expect answered.values() fails :unexplained
  } else {
    expect answered.values() == truth.values()
  }
}

test "answering the examples leaves no date in dispute" (picks: List<Pick>, allowed: Allowance) {
  years: YearRange? = each(none, YearRange(2003, 2024), YearRange(1904, 2004))
  found = dates(drawn(date_entries, picks), allowed, years: years)
  check_lists(found)
  for real in found.survivors {
    answered = dates(found.batch, allowed, after_answers(found, real), years)
    check_answered(answered, dates(found.batch, allowed, [real], years))
  }
}

test "answering the examples leaves no number in dispute" (picks: List<Pick>, allowed: Allowance) {
  found = numbers(drawn(number_entries, picks), allowed)
  check_lists(found)
  for real in found.survivors {
    answered = numbers(found.batch, allowed, after_answers(found, real))
    check_answered(answered, numbers(found.batch, allowed, [real]))
  }
}

test "the order of a batch doesn't matter" (picks: List<Pick>, allowed: Allowance) {
  batch = drawn(number_entries, picks)
  forward = numbers(batch, allowed)
  backward = numbers(batch.reversed(), allowed)
  expect forward.survivors == backward.survivors
  expect forward.outcomes == backward.outcomes.reversed()
}

test "a batch with no unit, CR or DR gets just the usual candidates" (
  picks: List<Pick>,
  allowed: Allowance,
) {
  batch = drawn(number_entries, picks)
  (found, usual) = (numbers(batch, allowed), numbers(batch, allowed, NumberConvention.usual()))
  expect found.survivors == usual.survivors and found.rejected == usual.rejected
  expect found.outcomes == usual.outcomes and found.report() == usual.report()
}

test "any text at all can be examined, with any allowance" (batch: List<Text>) {
  allowed_bad: Size = each(batch.size, 1 << 56)
  expect dates(batch, allowed_bad).rejected.is_empty()
  expect numbers(batch, allowed_bad).rejected.is_empty()
}

// Returns the index of each entry that a report lists under a rejected convention.
fn listed_against(report: Str, name: Str) -> List<Int> {
  section = report.cut_text("\nRejected:\n").1 else panic("something was rejected")
  var indexes = List<Int>(), is_named = false
  for line in section.lines() {
    if line.strip_prefix("    #") is some(entry) {
      number = entry.cut(' ').0.to_int() else panic("an entry has a number")
      if is_named { indexes.push(number - 1) }
    } else if not indexes.is_empty() {
      break
    } else if line.trim().split_text(" | ").has(name) {
      is_named = true
    }
  }

  indexes
}

fn check_reasons<C: Convention>(found: Findings<C>, max_listed: Size) {
  report = found.report(max_listed)
  for rejection in found.rejected {
    shown = listed_against(report, "{rejection.convention}")
    expect shown.size == min(max_listed, found.allowed_bad + 1)
    expect shown.is_sorted() and Set.of(shown).size == shown.size
    expect shown.all(index => rejection.ruled_out_by.any(bad => bad.index == index))

    // An entry that no survivor can read either doesn't say why this one lost.
    expect found.survivors.is_empty()
      or shown.any(index => found.readings(index).any(reading => reading.value is not none))
  }
}

test "a report shows why each rejected convention lost, however short its lists are" (
  picks: List<Pick>,
  allowed: Allowance,
) {
  max_listed: Size = each(1, 2, 10)
  check_reasons(dates(drawn(date_entries, picks), allowed), max_listed)
  check_reasons(numbers(drawn(number_entries, picks), allowed), max_listed)
}
