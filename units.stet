// What a number may have beside its digits, such as $, kr or %.
import unicode
import ./cr_and_dr { as_cr_or_dr, strip_from_either_end }

pub type Side = before | after

// Only `Unit.new` makes one, so its symbol can't be taken for a part of a number or of a pattern.
pub type Unit { pub readonly symbol: Text, pub readonly side: Side }

pub Unit is Equal

pub data InvalidUnit { symbol: Text }

InvalidUnit is Shown {
  fn text(self) -> LogLine { "{@symbol} can't be a unit" }
}

pub fn Unit.new(symbol: Str, side: Side) -> Unit fails InvalidUnit {
  if symbol.is_empty()
      or as_cr_or_dr(symbol.replace(".", "")) is not none
      or symbol.starts_with(".")
      or symbol.chars.any(c => is_reserved(c) or is_dash(c)) {
    fail InvalidUnit { symbol }
  }

  Unit { symbol, side }
}

fn is_reserved(c: Char) -> Bool {
  c.is_space()
    or c is '0'..='9' | '#' | '+' | '-' | '\u{2212}' | '(' | ')' | ',' | '\'' | '\u{2019}'
}

// These aren't read as a minus, but a unit that had one would hide an amount's sign.
fn is_dash(c: Char) -> Bool { c is '\u{2010}'..='\u{2015}' | '\u{ff0d}' }

// Ledgers leave a currency out below their first line, but 0.05 beside 5% or 50¢ could mean two
// things. U+066A is the Arabic percent sign.
pub fn Unit.is_required(self) -> Bool {
  @symbol.chars.any(c => c is '%' | '％' | '\u{66a}' | '‰' | '‱' | '¢')
}

// Returns the text without the unit and the space beside it, or none if the unit isn't at its end.
pub fn strip_unit(text: Str, unit: Unit) -> Str? {
  from text

  if unit.side is :after { return unicode.trim(try text.strip_suffix(unit.symbol)) }
  rest = try text.strip_prefix(unit.symbol)
  if (rest.starts_with(".") or rest.starts_with(",")) and not unit.may_touch_mark() { return none }

  unicode.trim(rest)
}

// $.50 is a half, but the point in kr.500 or ₹.500 may just end the unit.
fn Unit.may_touch_mark(self) -> Bool {
  @symbol.ends_with("$") or @symbol.ends_with("£") or @symbol.ends_with("€")
}

// None begins or ends with CR, DR or a point, which `markings_of` relies on.
const known_symbols = [
  "$", "€", "£", "¥", "₹", "R$", "kr", "zł", "USD", "EUR", "GBP", "CHF", "JPY", "INR", "CAD", "AUD",
  "%",
]

const digits = ascii_set("0123456789")

pub data Markings { unit: Unit?, has_cr_or_dr: Bool }

// Says which known unit the text has if it's a number, and whether it has CR or DR. This only looks
// outside the digits, to save trying every unit on every entry, so a convention has to confirm it.
// Returns none if the text has no digit, or has something else there.
pub fn markings_of(text: Str) -> Markings? {
  lead = text[..try text.find_in(digits)]
  before = unicode.trim_where(lead, c => is_reserved(c) or c == '.')
  tail =
    unicode.trim_where(unicode.split_suffix_where(text, c => c is not '0'..='9').1, is_reserved)
  unsigned = strip_from_either_end(tail)
  after = unicode.trim(unsigned else tail)
  has_cr_or_dr = unsigned is not none

  if before.is_empty() and after.is_empty() { return Markings { unit: none, has_cr_or_dr } }
  if not before.is_empty() and not after.is_empty() { return none }
  (symbol, side) = if after.is_empty() { (before, Side.before) } else { (after, Side.after) }
  if not known_symbols.has(symbol) { return none }
  unit = Unit { symbol, side }

  // No convention reads ₹.500, and a whole column of those would be slow to confirm.
  if side is :before {
    _ = try strip_unit(unicode.split_prefix_where(lead, is_reserved).1, unit)
  }

  Markings { unit, has_cr_or_dr }
}
