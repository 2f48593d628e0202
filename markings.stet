// A quick look at what stands around an entry's digits, which saves trying every known unit on
// every entry. It isn't a reader. It mustn't miss a number, but it lets through text such as `-$-5`
// that isn't one, so each caller has the real reader confirm what it finds.
import unicode
import ./cr_and_dr { strip_from_either_end }
import ./units { Unit, can_precede, known_unit }

const digits = ascii_set("0123456789")

pub data Markings { unit: Unit?, has_cr_or_dr: Bool }

// Says which known unit the text has if it's a number, and whether it has CR or DR. Returns none if
// it has no digit, or has something around its digits that no such number could have.
pub fn markings_of(text: Str) -> Markings? {
  (before, gap) = split_lead(text[..try text.find_in(digits)])
  tail = unicode.trim_where(after_last_digit(text), is_sign_or_space)
  unsigned = strip_from_either_end(tail)
  after = unicode.trim(unsigned else tail)
  has_cr_or_dr = unsigned is not none

  match (before.is_empty(), after.is_empty()) {
    (true, true) => Markings { unit: none, has_cr_or_dr }
    (true, false) => Markings { unit: try known_unit(after, :after), has_cr_or_dr }
    (false, true) => {
      unit = try known_unit(before, :before)
      if can_precede(unit, gap) { Markings { unit, has_cr_or_dr } } else { none }
    }
    (false, false) => none
  }
}

// Takes the text before the first digit. Returns what could be a unit in it, and the signs, spaces
// and decimal mark that follow.
fn split_lead(lead: Str) -> (Str, Str) {
  unsigned = unicode.split_prefix_where(lead, is_sign_or_space).1
  unicode.split_suffix_where(unsigned, c => is_sign_or_space(c) or c is '.' | ',')
}

fn after_last_digit(text: Str) -> Str {
  unicode.split_suffix_where(text, c => c is not '0'..='9').1
}

fn is_sign_or_space(c: Char) -> Bool { c.is_space() or c is '+' | '-' | '\u{2212}' | '(' | ')' }
