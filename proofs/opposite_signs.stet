// Why the two styles with CR and DR survive together, and dispute every signed amount but zero.

part of number_conventions

proof fn unchanged_by_minus(value: Unbounded, form: [u8], negated: [u8]) {
  require negated == ['-'] + form and is_value_of(value, form) and is_value_of(value, negated)
  claim is_zero(value)
}

pub proof fn opposites_read_the_same_texts(convention: NumberConvention, text: Str) {
  claim every layout: Layout {
    sides_of(opposite(convention), text, layout) == sides_of(convention, text, layout)
  }

  claim layout_of(opposite(convention), text) == layout_of(convention, text)
}

pub proof fn opposites_agree_only_on_zero(
  convention: NumberConvention,
  text: Str,
  value: Unbounded,
) {
  require is_signed_by_cr_or_dr(convention, text)
  require convention.parse(text) == value and opposite(convention).parse(text) == value

  claim is_zero(value)

  opposites_read_the_same_texts(convention, text)
  if layout_of(convention, text) is some(layout) {
    prove has_minus(opposite(convention), text, layout) != has_minus(convention, text, layout)
    spec own = plain_form(convention, text, layout)
    spec other = plain_form(opposite(convention), text, layout)
    if has_minus(convention, text, layout) {
      unchanged_by_minus(value, other, own)
    } else {
      unchanged_by_minus(value, own, other)
    }
  }
}
