// What a number may have beside its digits, such as $, kr or %.
import unicode

pub type Side = before | after

// Only `Unit.new` makes one, so its symbol can't be taken for a part of a number or of a pattern.
pub type Unit { pub readonly symbol: Text, pub readonly side: Side }

pub Unit is Equal

pub data InvalidUnit { symbol: Text }

InvalidUnit is Shown {
  fn text(self) -> LogLine { "{@symbol} can't be a unit" }
}

pub fn Unit.new(symbol: Str, side: Side) -> Unit fails InvalidUnit {
  if symbol.is_empty()
      or is_cr_or_dr(symbol)
      or symbol.starts_with(".")
      or symbol.chars.any(is_reserved) {
    fail InvalidUnit { symbol }
  }

  Unit { symbol, side }
}

fn is_cr_or_dr(text: Str) -> Bool { text.bytes is ['C' | 'c' | 'D' | 'd', 'R' | 'r'] }

fn is_reserved(c: Char) -> Bool {
  c.is_space()
    or c is '0'..='9' | '#' | '+' | '-' | '\u{2212}' | '(' | ')' | ',' | '\'' | '\u{2019}'
}

// Ledgers leave a currency out below their first line, but 0.05 beside 5% could mean two things.
pub fn Unit.is_required(self) -> Bool { @symbol == "%" }

// Returns the text without the unit and the space beside it, or none if the unit isn't at its end.
pub fn strip_unit(text: Str, unit: Unit) -> Str? {
  from text

  if unit.side is :after { return unicode.trim(try text.strip_suffix(unit.symbol)) }
  rest = try text.strip_prefix(unit.symbol)

  // The point in kr.500 ends an abbreviation, so that isn't a half.
  if (rest.starts_with(".") or rest.starts_with(",")) and ends_in_letter(unit.symbol) {
    return none
  }

  unicode.trim(rest)
}

// An accent or a vowel sign is part of the letter before it.
pub fn ends_in_letter(text: Str) -> Bool {
  last = text.chars.next_back() else return false
  unicode.is_letter(last) or unicode.category(last) is :nonspacing_mark | :spacing_mark
}
