// What dates and numbers have in common: a convention reads an entry, or says why it can't.

pub trait Convention: Owned + Copy + Shown {
  type Value: Owned + Copy + Equal + Shown

  // The text has no whitespace around it.
  parse(self, text: Str) -> Self.Value fails Flaw uses nothing
}

// Why a convention can't read an entry.
pub table Flaw  | reason: Str {
  wrong_shape   | "doesn't have that form"
  no_such_month | "would have a month that doesn't exist"
  no_such_day   | "would have a day that its month doesn't have"
}

Flaw is Shown {
  fn text(self) -> Text { @reason }
}
