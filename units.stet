// What a number may have beside its digits, such as $, kr or %.
import unicode
import ./cr_and_dr { as_cr_or_dr }

pub type Side = before | after

// Only this module makes one, so its symbol can't be taken for a part of a number or of a pattern.
pub type Unit { pub readonly symbol: Text, pub readonly side: Side }

pub Unit is Equal

pub data InvalidUnit { symbol: Text }

InvalidUnit is Shown {
  fn text(self) -> LogLine { "{@symbol} can't be a unit" }
}

pub fn Unit.new(symbol: Str, side: Side) -> Unit fails InvalidUnit {
  if symbol.is_empty()
      or as_cr_or_dr(symbol.replace(".", "")) is not none
      or symbol.starts_with(".")
      or symbol.chars.any(c => is_reserved(c) or is_dash(c)) {
    fail InvalidUnit { symbol }
  }

  Unit { symbol, side }
}

// These have a meaning of their own in a number or a pattern.
fn is_reserved(c: Char) -> Bool {
  c.is_space()
    or c is '0'..='9' | '#' | '+' | '-' | '\u{2212}' | '(' | ')' | ',' | '\'' | '\u{2019}'
}

// These aren't read as a minus, but a unit that had one would hide an amount's sign.
fn is_dash(c: Char) -> Bool { c is '\u{2010}'..='\u{2015}' | '\u{ff0d}' }

// None may begin or end with CR, DR or a point, or `markings_of` would miss it.
const known_symbols = [
  "$", "€", "£", "¥", "₹", "R$", "kr", "zł", "USD", "EUR", "GBP", "CHF", "JPY", "INR", "CAD", "AUD",
  "%",
]

// Returns none unless it's one of the units that are tried without being passed.
pub fn known_unit(symbol: Str, side: Side) -> Unit? {
  if known_symbols.has(symbol) { Unit { symbol, side } } else { none }
}

// Ledgers leave a currency out below their first line, but 0.05 beside 5% or 50¢ could mean two
// things. U+066A is the Arabic percent sign.
pub fn Unit.is_required(self) -> Bool {
  @symbol.chars.any(c => c is '%' | '％' | '\u{66a}' | '‰' | '‱' | '¢')
}

// Returns the text without the unit and the space beside it, or none if the unit isn't at its end.
pub fn strip_unit(text: Str, unit: Unit) -> Str? {
  from text

  if unit.side is :after { return unicode.trim(try text.strip_suffix(unit.symbol)) }
  rest = try text.strip_prefix(unit.symbol)
  if can_precede(unit, rest) { unicode.trim(rest) } else { none }
}

// Says that this text may come directly after the unit. $.50 is a half, but the point in kr.500 or
// ₹.500 may just end the unit.
pub fn can_precede(unit: Unit, rest: Str) -> Bool {
  starts_with_mark = rest.starts_with(".") or rest.starts_with(",")
  not starts_with_mark
    or unit.symbol.ends_with("$")
    or unit.symbol.ends_with("£")
    or unit.symbol.ends_with("€")
}
