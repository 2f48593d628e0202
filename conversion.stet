// Converts the entries on which the survivors agree.
import ./convention { Convention, is_blank, value_of }
import ./families { Families }
import ./year_range { YearRange }

pub type Outcome<Value> =
  | converted(Value)  // Every survivor reads it as this value.
  | disputed          // The survivors read it differently, or only some of them can read it.
  | bad               // No survivor can read it.
  | blank

pub spec fn disagree_on<C: Convention>(survivors: [C], entry: Str, years: YearRange?) -> Bool {
  opaque
  any each in survivors {
    value_of(each, entry, years) != value_of(survivors[0], entry, years)
  }
}

// What each outcome promises about its entry. Only one of them can be true of an entry.
pub spec fn is_outcome_of<C: Convention>(
  outcome: Outcome<C.Value>,
  entry: Str,
  survivors: [C],
  years: YearRange?,
) -> Bool {
  match outcome {
    :converted(value) => survivors.size > 0
      and every each in survivors { value_of(each, entry, years) == value }
    :disputed => disagree_on(survivors, entry, years)
    :bad => not is_blank(entry) and every each in survivors { value_of(each, entry, years) is none }
    :blank => is_blank(entry)
  }
}

pub fn outcomes_of<C: Convention>(
  batch: [Text],
  survivors: [C],
  years: YearRange?,
) -> List<Outcome<C.Value>> {
  claim result.size == batch.size
  claim every index, entry in batch { is_outcome_of(result[index], entry, survivors, years) }

  families = Families.new(survivors)
  batch.map(entry => {
    if not families.can_stand_in(entry) { return outcome_of(entry, survivors, years) }
    outcome = outcome_of(entry, families.all, years)
    prove is_outcome_of(outcome, entry, survivors, years)
    outcome
  })
}

fn outcome_of<C: Convention>(entry: Str, survivors: [C], years: YearRange?) -> Outcome<C.Value> {
  claim is_outcome_of(result, entry, survivors, years)

  if is_blank(entry) { return :blank }
  if survivors.is_empty() { return :bad }
  first = value_of(survivors[0], entry, years)
  if survivors[1..].any(other => value_of(other, entry, years) != first) { return :disputed }
  if first is some(value) { :converted(value) } else { :bad }
}
