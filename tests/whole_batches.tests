// Generated batches, drawn from entries that are often ambiguous, through the public calls.
import conventions { Convention, Findings, dates, numbers }

const date_entries: List<Text> = [
  "03/04/05", "03/03/04", "03/04/03", "05/05/05", "25/04/24", "04/25/24", "99/12/31", "03/04",
  "03-04-05", "n/a", " ",
]

const number_entries: List<Text> = [
  "1,250", "1.250", "1,25", "7", "-7", "(7)", "7-", "1 250", "1,234.5", "1,23,456", "0.500", "n/a",
  "",
]

type Pick = Int where 0 <= it < 143
type Allowance = Int where 0 <= it <= 3

fn drawn(pool: [Text], picks: [Pick]) -> List<Text> {
  picks.first_items(6).map(pick => pool[pick % pool.size])
}

// Plays a user who knows that the batch was written in `real`, and looks up only the examples.
fn after_answers<C: Convention>(found: Findings<C>, real: C) -> List<C> {
  var left = copy found.survivors
  for index in found.examples() {
    answers = found.readings(index).filter(reading => reading.conventions.has(real))
    expect answers.size == 1
    left.retain(each => answers[0].conventions.has(each))
  }

  left
}

fn check_lists<C: Convention>(found: Findings<C>) {
  expect found.examples().size < max(found.survivors.size, 1)
  expect found.examples().is_sorted()
  for index, outcome in found.outcomes {
    expect found.bad().has(index) == (outcome is :bad)
    expect (found.readings(index).size > 1) == (outcome is :disputed)
    expect found.readings(index).sum(reading => reading.conventions.size) == found.survivors.size
  }

  if found.closest() is some(closest) {
    fewest = found.bad_entries(closest).size
    expect found.rejected.all(each => found.bad_entries(each.convention).size >= fewest)
  }
}

test "answering the examples settles any batch of dates" (picks: List<Pick>, allowed: Allowance) {
  found = dates(drawn(date_entries, picks), allowed)
  check_lists(found)
  for real in found.survivors {
    expect dates(found.batch, allowed, after_answers(found, real)).values()
      == dates(found.batch, allowed, [real]).values()
  }
}

test "answering the examples settles any batch of numbers" (picks: List<Pick>, allowed: Allowance) {
  found = numbers(drawn(number_entries, picks), allowed)
  check_lists(found)
  for real in found.survivors {
    expect numbers(found.batch, allowed, after_answers(found, real)).values()
      == numbers(found.batch, allowed, [real]).values()
  }
}

test "the order of a batch doesn't matter" (picks: List<Pick>, allowed: Allowance) {
  batch = drawn(number_entries, picks)
  forward = numbers(batch, allowed)
  backward = numbers(batch.reversed(), allowed)
  expect forward.survivors == backward.survivors
  expect forward.outcomes == backward.outcomes.reversed()
}

test "any text at all can be examined, with any allowance" (batch: List<Text>) {
  allowed_bad: Size = each(batch.size, 1 << 56)
  expect dates(batch, allowed_bad).rejected.is_empty()
  expect numbers(batch, allowed_bad).rejected.is_empty()
}
