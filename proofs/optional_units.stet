// Why conventions that differ only in their unit can share the reading of an entry.

part of number_conventions

// A unit that may be left out changes nothing for an entry that doesn't have it, and makes no entry
// bad. One that can't be left out makes every entry bad that doesn't have it.
proof fn unit_matters_only_where_written(convention: NumberConvention) {
  spec bare = NumberConvention { ..convention, unit: none }
  spec is_required = convention.unit is some(unit) and is_required_unit(unit.symbol)

  claim every entry: Str {
    every years: YearRange? {
      bare_value = if is_required { none } else { value_of(bare, entry, years) }
      (has_unit_of(convention, entry) or value_of(convention, entry, years) == bare_value)
        and (bare_value is none or value_of(convention, entry, years) is not none)
    }
  } by {
    unit_matters_only_if_in_entry(convention, entry, years)
  }
}

// The same, for one entry.
proof fn unit_matters_only_if_in_entry(
  convention: NumberConvention,
  entry: Str,
  years: YearRange?,
) {
  spec bare = NumberConvention { ..convention, unit: none }
  spec text = unicode.trim(entry)
  spec is_required = convention.unit is some(unit) and is_required_unit(unit.symbol)

  claim if not has_unit_of(convention, entry) {
    value_of(convention, entry, years)
      == if is_required { none } else { value_of(bare, entry, years) }
  }

  claim if not is_required and value_of(bare, entry, years) is not none {
    value_of(convention, entry, years) is not none
  }

  unit_is_in_text(convention, text)
  prove if not has_unit_of(convention, entry) {
    layout_of(convention, text) is none | some(:no_unit)
  }

  prove layout_of(bare, text) is none | some(:no_unit)
  if not is_required {
    prove sides_of(convention, text, :no_unit) == sides_of(bare, text, :no_unit)
    prove is_number(convention, text, :no_unit) == is_number(bare, text, :no_unit)
    prove plain_form(convention, text, :no_unit) == plain_form(bare, text, :no_unit)
  }
}

// Text can only be a number with a unit if that's somewhere in it.
proof fn unit_is_in_text(convention: NumberConvention, text: Str) {
  claim if layout_of(convention, text) is some(:unit_outside | :unit_inside) {
    convention.unit is some(unit) and text.contains(unit.symbol)
  }

  if convention.unit is some(unit) {
    spec unsigned = without_sign(text, convention.negative)
    spec inner = unicode.trim(unsigned)
    ends_are_in_text(text, unit.symbol)
    ends_are_in_text(inner, unit.symbol)
    unsigned_is_in_text(text, convention.negative)
  }
}

proof fn unsigned_is_in_text(text: Str, style: NegativeStyle) {
  claim text.contains(without_sign(text, style))

  ends_are_in_text(text, "-")
  ends_are_in_text(text, "\u{2212}")
  ends_are_in_text(text, "+")
  ends_are_in_text(text, "(")
}

proof fn ends_are_in_text(text: Str, end: Str) {
  claim if text.strip_prefix(end) is some(rest) { text.contains(end) and text.contains(rest) }
  claim if text.strip_suffix(end) is some(rest) { text.contains(end) and text.contains(rest) }

  if text.strip_prefix(end) is some(rest) {
    prove appears_at(text, end, 0) and appears_at(text, rest, end.size)
  }
}
