// Chooses the candidates for a batch of numbers, when the caller passes none.
import ./convention { flaw_in }
import ./markings { Markings, markings_of }
import ./number_conventions { NumberConvention, all_with, opposite, usual_with }
import ./units { Unit }

// The usual conventions, then those with CR and DR if a number has one, and then all of these again
// for each known unit that a number has.
pub fn candidates_for(batch: [Text]) -> List<NumberConvention> {
  claim every each in NumberConvention.usual() { result.has(each) }
  claim every each in result { result.has(opposite(each)) }

  var seen_units: List<Unit?> = [none], has_cr_or_dr = false
  for entry in batch {
    markings = markings_of(entry) else continue
    is_new = not seen_units.has(markings.unit) or (markings.has_cr_or_dr and not has_cr_or_dr)
    if is_new and conventions_for(markings).any(each => flaw_in(each, entry) is none) {
      seen_units.push_unique(markings.unit)
      has_cr_or_dr = has_cr_or_dr or markings.has_cr_or_dr
    }
  }

  seen_units.flat_map(unit => conventions_for(Markings { unit, has_cr_or_dr }))
}

fn conventions_for(markings: Markings) -> List<NumberConvention> {
  if markings.has_cr_or_dr { all_with(markings.unit) } else { usual_with(markings.unit) }
}
