// The words that sign an amount on a bank statement.

pub type CrOrDr = cr | dr

// Says which of them the text is, in any letter case.
pub fn as_cr_or_dr(text: Str) -> CrOrDr? {
  match text.bytes {
    ['C' | 'c', 'R' | 'r'] => :cr
    ['D' | 'd', 'R' | 'r'] => :dr
    else => none
  }
}

// Returns the text without the word, or none if it doesn't end in that.
pub fn strip_ending(text: Str, word: CrOrDr) -> Str? {
  ending = text.last_bytes(2)
  if as_cr_or_dr(ending) == word { text.strip_suffix(ending) } else { none }
}

// Returns the text without a CR or a DR, or none if it has neither at its end or its start.
pub fn strip_from_either_end(text: Str) -> Str? {
  (start, end) = (text.first_bytes(2), text.last_bytes(2))
  if as_cr_or_dr(end) is not none { return text.strip_suffix(end) }
  if as_cr_or_dr(start) is not none { text.strip_prefix(start) } else { none }
}
