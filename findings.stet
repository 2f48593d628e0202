// What was learned about a batch.
import ./convention { Convention }
import ./elimination { BadEntry, Rejection, eliminate, find_bad_entries }

pub type Findings<C: Convention> {
  pub readonly batch: List<Text>,
  pub readonly allowed_bad: Size,
  pub readonly survivors: List<C>,
  pub readonly rejected: List<Rejection<C>>,
}

pub fn examine<C: Convention>(
  take batch: List<Text>,
  allowed_bad: Size,
  candidates: [C],
) -> Findings<C> {
  (survivors, rejected) = eliminate(batch, candidates, allowed_bad)
  Findings { batch, allowed_bad, survivors, rejected }
}

// Returns all of the entries that a convention can't read, whether or not it survived.
pub fn Findings.bad_entries(self, convention: C) -> List<BadEntry> {
  find_bad_entries(convention, @batch, @batch.size)
}
