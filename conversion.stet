// Converts the entries on which the survivors agree.
import ./convention { Convention, is_blank, value_of }

pub type Outcome<Value> =
  | converted(Value)  // Every survivor reads it as this value.
  | disputed          // The survivors read it differently, or only some of them can read it.
  | bad               // No survivor can read it.
  | blank

pub spec fn disagree_on<C: Convention>(survivors: [C], entry: Str) -> Bool {
  opaque
  any each in survivors { value_of(each, entry) != value_of(survivors[0], entry) }
}

// What each outcome promises about its entry. Only one of them can be true of an entry.
pub spec fn is_outcome_of<C: Convention>(
  outcome: Outcome<C.Value>,
  entry: Str,
  survivors: [C],
) -> Bool {
  match outcome {
    :converted(value) => survivors.size > 0
      and every each in survivors { value_of(each, entry) == value }
    :disputed => disagree_on(survivors, entry)
    :bad => not is_blank(entry) and every each in survivors { value_of(each, entry) is none }
    :blank => is_blank(entry)
  }
}

pub fn outcome_of<C: Convention>(entry: Str, survivors: [C]) -> Outcome<C.Value> {
  claim is_outcome_of(result, entry, survivors)

  if is_blank(entry) { return :blank }
  if survivors.is_empty() { return :bad }
  first = value_of(survivors[0], entry)
  if survivors[1..].any(other => value_of(other, entry) != first) { return :disputed }
  if first is some(value) { :converted(value) } else { :bad }
}
