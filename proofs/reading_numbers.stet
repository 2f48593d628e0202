// The lemmas by which number_reader.stet is proved to follow number_grammar.stet.

part of number_conventions

// In a good whole part, the digits just before a mark are a full group, or else the first group.
proof fn group_fits(chars: [Char], grouping: Grouping, mark_at: Int, digits: Int) {
  spec start = mark_at - digits
  spec size = if grouping is :indian { 2 } else { 3 }

  require 0 <= digits <= mark_at < chars.size and chars[mark_at] is not '0'..='9'
  require every at in start..mark_at { chars[at] is '0'..='9' }
  require start == 0 or chars[start - 1] is not '0'..='9'

  claim if is_whole_part(chars, grouping) { digits == size or (start == 0 and 1 <= digits <= size) }

  if is_whole_part(chars, grouping) {
    spec groups = chars[..chars.size - 3]
    prove if mark_at > size { groups[mark_at - size - 1] is not '0'..='9' }
  }
}

// The decimal library takes a plain form for the same sign and digits, with no exponent.
proof fn plain_form_is_read(convention: NumberConvention, text: Str, layout: Layout, plain: Str) {
  spec whole = digits_in(sides_of(convention, text, layout).0.chars.remaining())
  spec fraction = sides_of(convention, text, layout).1 else ""
  spec is_negative = has_minus(convention, text, layout)

  require is_number(convention, text, layout)
    and plain.bytes == plain_form(convention, text, layout)

  claim decimal.split(plain) is some(parts)
    and parts.is_negative == is_negative
    and parts.whole == whole
    and parts.fraction == fraction
    and parts.exponent == 0

  spec chars = sides_of(convention, text, layout).0.chars.remaining()
  prove if chars.size > 0 { chars[0] is '0'..='9' and whole.size > 0 }
  decimal_finds_the_same_parts(plain, if is_negative { ['-'] } else { [] }, whole, fraction)
}

// The same, for any text that's made of a sign, a whole part and a fraction.
proof fn decimal_finds_the_same_parts(plain: Str, sign: [u8], whole: [u8], fraction: [u8]) {
  require sign.size == 0 or sign == ['-']
  require every byte in whole { '0' <= byte <= '9' }
  require every byte in fraction { '0' <= byte <= '9' }
  require whole.size + fraction.size > 0 and plain.bytes == sign + whole + point_and(fraction)
  claim decimal.split(plain) is some(parts)
    and parts.is_negative == (sign.size == 1)
    and parts.whole == whole
    and parts.fraction == fraction
    and parts.exponent == 0

  spec point = sign.size + whole.size
  prove every at in 0..whole.size { plain[sign.size + at] == whole[at] }
  prove if fraction.size > 0 { plain[point] == '.' }
  prove every at in sign.size..point { '0' <= plain[at] <= '9' }
  prove every at in point + 1..plain.size { '0' <= plain[at] <= '9' }
  prove plain.bytes.skip(sign.size, ascii_set("0123456789")) == point
  prove if fraction.size > 0 {
    plain.bytes.skip(point + 1, ascii_set("0123456789")) == plain.size
  }
}
