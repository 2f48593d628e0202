// What dates and numbers have in common: a convention reads an entry, or says why it can't.
import unicode
import ./year_range { YearRange }

pub trait Convention: Owned + Copy + Equal + Shown {
  type Value: Owned + Copy + Equal + Shown

  // The text has no whitespace around it.
  parse(self, text: Str) -> Self.Value fails Flaw uses nothing

  // Places a value that `parse` gave in a range of years. One that has no year is left as it is.
  place_within(take value: Self.Value, _years: YearRange) -> Self.Value fails Flaw uses nothing {
    value
  }

  // The unit that's written in text which `parse` reads, if there is one.
  unit_in(self, _text: Str) -> Text? uses nothing { none }

  // The convention's own unit, if it has one.
  unit_symbol(self) -> Str? uses nothing { none }

  // The same convention with no unit, or none if an entry can't leave its unit out.
  without_unit(self) -> Self? uses nothing {
    // The unit makes no difference to an entry that doesn't have it, and makes no entry bad.
    claim every entry: Str {
      every years: YearRange? {
        bare_value = if result is some(bare) { value_of(bare, entry, years) } else { none }
        (has_unit_of(self, entry) or value_of(self, entry, years) == bare_value)
          and (bare_value is none or value_of(self, entry, years) is not none)
      }
    }

    self
  }
}

// Says that the convention's unit is somewhere in an entry, whether or not that's a number.
pub fn has_unit_of<C: Convention>(convention: C, entry: Str) -> Bool {
  convention.unit_symbol() is some(symbol) and entry.contains(symbol)
}

// Why a convention can't read an entry.
pub table Flaw       | reason: Str {
  wrong_shape        | "doesn't have that form"
  no_such_month      | "would have a month that doesn't exist"
  no_such_day        | "would have a day that its month doesn't have"
  misplaced_grouping | "would have a grouping mark out of place"
  different_unit     | "has a different unit"
  year_out_of_range  | "would have a year outside the range"
}

Flaw is Shown {
  fn text(self) -> Text { @reason }
}

// A blank entry is a missing value, and says nothing about how the others are written.
pub fn is_blank(entry: Str) -> Bool {
  claim result == every c in entry.chars { c.is_space() }

  entry.chars.all(c => c.is_space())
}

// This is inline because a call for each entry and candidate slows down a batch of dates.
inline fn read_entry<C: Convention>(convention: C, entry: Str, years: YearRange?) -> C.Value
    fails Flaw {
  claim if years is none {
    succeeds == (convention.parse(unicode.trim(entry)) succeeds)
      and if succeeds { convention.parse(unicode.trim(entry)) == result }
  }

  claim every flaw: Flaw {
    if convention.parse(unicode.trim(entry)) fails flaw { fails flaw }
  }

  value = convention.parse(unicode.trim(entry))
  if years is some(range) { C.place_within(value, range) } else { value }
}

// Returns none if the entry is blank, or if the convention can read it.
pub fn flaw_in<C: Convention>(convention: C, entry: Str, years: YearRange? = none) -> Flaw? {
  claim (result is none) == (is_blank(entry) or read_entry(convention, entry, years) succeeds)
  claim if result is some(flaw) { read_entry(convention, entry, years) fails flaw }

  if is_blank(entry) { return none }
  _ = read_entry(convention, entry, years) catch flaw { return flaw }
  none
}

// Returns none if the entry is blank, or if the convention can't read it.
pub fn value_of<C: Convention>(convention: C, entry: Str, years: YearRange? = none) -> C.Value? {
  claim (result is none) == (is_blank(entry) or flaw_in(convention, entry, years) is not none)
  claim if result is some(value) { read_entry(convention, entry, years) == value }

  if is_blank(entry) { return none }
  read_entry(convention, entry, years) catch _ { none }
}
