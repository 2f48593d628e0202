// What it means for text to be a number. The reader is proved against this, so the signs, the marks
// and the groups are stated again here, and mustn't be taken from the reader's tables.
//
// First comes which texts are numbers, then what value each has, and last the terms that
// proved.stet uses. The lemmas about all of this are in proofs/.

part of number_conventions

// Returns none if the text isn't a number in any layout.
spec fn layout_of(convention: NumberConvention, text: Str) -> Layout? {
  if is_number(convention, text, :unit_outside) { return :unit_outside }
  if is_number(convention, text, :unit_inside) { return :unit_inside }
  if is_number(convention, text, :no_unit) { :no_unit } else { none }
}

// The whole part can be empty only before a decimal mark, and what follows that mark never can.
spec fn is_number(convention: NumberConvention, text: Str, layout: Layout) -> Bool {
  (whole, fraction) = sides_of(convention, text, layout)
  (fraction else whole).size > 0
    and is_whole_part(whole.chars.remaining(), convention.grouping)
    and every byte in (fraction else "") { '0' <= byte <= '9' }
}

// A whole part has no grouping marks, or else it has one before its last three digits and at even
// steps from there, and doesn't begin with a lone zero.
spec fn is_whole_part(chars: [Char], grouping: Grouping) -> Bool {
  (every c in chars { c is '0'..='9' })
    or (chars.size >= 5
      and ends_at_mark(chars[..chars.size - 3], grouping)
      and (every at in chars.size - 3..chars.size { chars[at] is '0'..='9' })
      and (chars[0] != '0' or chars[1] is '0'..='9'))
}

// Says that these are whole groups, each with the mark that follows it. The first may be short.
spec fn ends_at_mark(chars: [Char], grouping: Grouping) -> Bool {
  chars.size >= 2 and chars[0] is '0'..='9' and every at, c in chars {
    from_end = chars.size - 1 - at
    is_place_of_mark = if grouping is :indian { from_end % 3 == 0 } else { from_end % 4 == 0 }
    if is_place_of_mark { is_mark_of(grouping, c) } else { c is '0'..='9' }
  }
}

spec fn is_mark_of(grouping: Grouping, c: Char) -> Bool {
  match grouping {
    :ungrouped => false
    :comma | :indian => c == ','
    :point => c == '.'
    :space => c is ' ' | '\u{a0}' | '\u{2009}' | '\u{202f}'
    :apostrophe => c is '\'' | '\u{2019}'
  }
}

// Splits a number at its first decimal mark, into the whole part and any fraction.
spec fn sides_of(convention: NumberConvention, text: Str, layout: Layout) -> (Str, Str?) {
  digits = bare_digits(convention, text, layout) else return ("", none)
  digits.cut_text(if convention.decimal_mark is :point { "." } else { "," })
}

// What's left without the sign and the unit. A required unit can't be left out.
spec fn bare_digits(convention: NumberConvention, text: Str, layout: Layout) -> Str? {
  (style, unit) = (convention.negative, convention.unit)
  match layout {
    :unit_outside => unicode.trim(without_sign(try without_unit(text, unit), style))
    :unit_inside => without_unit(unicode.trim(without_sign(text, style)), unit)
    :no_unit if unit is some(own) and is_required_unit(own.symbol) => none
    :no_unit => unicode.trim(without_sign(text, style))
  }
}

// A unit is required if it has a sign for cents, percent, per mille or per ten thousand.
pub spec fn is_required_unit(symbol: Str) -> Bool {
  any c in symbol.chars { c is '%' | '％' | '\u{66a}' | '‰' | '‱' | '¢' }
}

// Returns none unless the text has the unit on its side. A mark can directly follow only $, £ or €.
spec fn without_unit(text: Str, unit: Unit?) -> Str? {
  wanted = try unit
  if wanted.side is :after { return unicode.trim(try text.strip_suffix(wanted.symbol)) }
  rest = try text.strip_prefix(wanted.symbol)
  may_touch_mark =
    wanted.symbol.ends_with("$") or wanted.symbol.ends_with("£") or wanted.symbol.ends_with("€")
  if rest.bytes is ['.' | ',', ..] and not may_touch_mark { none } else { unicode.trim(rest) }
}

// Returns none unless the text is marked as negative in this style.
spec fn without_minus(text: Str, style: NegativeStyle) -> Str? {
  match style {
    :leading_minus => text.strip_prefix("-") else text.strip_prefix("\u{2212}")
    :trailing_minus => text.strip_suffix("-") else text.strip_suffix("\u{2212}")
    :parentheses => (try text.strip_prefix("(")).strip_suffix(")")
    :trailing_dr => without_dr(text)
    :trailing_cr => without_cr(text)
  }
}

spec fn without_sign(text: Str, style: NegativeStyle) -> Str {
  without_minus(text, style)
    else (if style is :trailing_minus { text.strip_suffix("+") } else { none })
    else (if style is :trailing_dr { without_cr(text) } else { none })
    else (if style is :trailing_cr { without_dr(text) } else { none })
    else text.strip_prefix("+")
    else text
}

spec fn without_cr(text: Str) -> Str? {
  ending = text.last_bytes(2)
  if ending.bytes is ['C' | 'c', 'R' | 'r'] { text.strip_suffix(ending) } else { none }
}

spec fn without_dr(text: Str) -> Str? {
  ending = text.last_bytes(2)
  if ending.bytes is ['D' | 'd', 'R' | 'r'] { text.strip_suffix(ending) } else { none }
}

// The number with every one of its digits, in order, and with no mark but a minus and a point.
spec fn plain_form(convention: NumberConvention, text: Str, layout: Layout) -> [u8] {
  (whole, fraction) = sides_of(convention, text, layout)
  sign: [u8] = if has_minus(convention, text, layout) { ['-'] } else { [] }
  sign + digits_in(whole.chars.remaining()) + point_and(fraction else "")
}

spec fn point_and(fraction: [u8]) -> [u8] {
  if fraction.size == 0 { [] } else { ['.'] + fraction }
}

// Says that the decimal library reads a plain form as this value.
spec fn is_value_of(value: Unbounded, form: [u8]) -> Bool {
  any plain: Text { plain.bytes == form and Unbounded.read(plain) == value }
}

spec fn digits_in(chars: [Char]) -> [u8] {
  chars.filter(c => c is '0'..='9').map(c => u8.wrap(Int(c)))
}

spec fn has_minus(convention: NumberConvention, text: Str, layout: Layout) -> Bool {
  without_minus(signed_part(convention, text, layout), convention.negative) is not none
}

// The part of the text that has the sign at its ends.
spec fn signed_part(convention: NumberConvention, text: Str, layout: Layout) -> Str {
  if layout is :unit_outside { without_unit(text, convention.unit) else text } else { text }
}

// The unit that's written in a number, or none if it has just a sign and digits.
pub spec fn written_unit(convention: NumberConvention, text: Str) -> Text? {
  if layout_of(convention, text) is some(:unit_outside | :unit_inside) {
    convention.unit?.symbol
  } else {
    none
  }
}

// Says that the convention reads the text as a number whose sign is CR or DR.
pub spec fn is_signed_by_cr_or_dr(convention: NumberConvention, text: Str) -> Bool {
  layout = layout_of(convention, text) else return false
  signed = signed_part(convention, text, layout)
  convention.negative is :trailing_dr | :trailing_cr
    and (without_cr(signed) is not none or without_dr(signed) is not none)
}

// The same convention, but with the meanings of CR and DR exchanged.
pub spec fn opposite(convention: NumberConvention) -> NumberConvention {
  match convention.negative {
    :trailing_dr => NumberConvention { ..convention, negative: :trailing_cr }
    :trailing_cr => NumberConvention { ..convention, negative: :trailing_dr }
    else => convention
  }
}

// Zero is the one number that a minus in front doesn't change.
pub spec fn is_zero(value: Unbounded) -> Bool {
  any plain: Text {
    Unbounded.read(plain) == value and is_value_of(value, ['-'] + plain.bytes)
  }
}
