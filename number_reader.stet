// Reads one number under one convention. It's proved to follow the rule in number_grammar.stet.

part of number_conventions

// Typeset text has no-break and thin spaces, curly apostrophes and a true minus sign.
table Grouping.is_mark(self, c: Char) -> Bool {
  :comma or :indian | ','                => true
  :point            | '.'                => true
  :space            | ' ' or '\u{a0}' or '\u{2009}' or '\u{202f}' => true
  :apostrophe       | '\'' or '\u{2019}' => true
  _                 | _                  => false
}

const true_minus = "\u{2212}"

// Where an entry has its unit: $-5, -$5 or -5. With no sign, the first two are the same.
type Layout = unit_outside | unit_inside | no_unit

pub NumberConvention is Convention {
  Value = Unbounded

  fn parse(self, text: Str) -> Unbounded fails Flaw {
    claim never panics
    claim terminates
    claim succeeds == (layout_of(self, text) is not none)
    claim if succeeds and layout_of(self, text) is some(layout) {
      is_value_of(result, plain_form(self, text, layout))
    }

    (layout, plain) = find_layout(self, text) catch flaw {
      fail if has_different_unit(self, text) { Flaw.different_unit } else { flaw }
    }

    proof plain_form_is_read(self, text, layout, plain)
    Unbounded.read(plain) else panic("only a sign, digits and a point are left")
  }

  fn unit_in(self, text: Str) -> Text? {
    claim (result is not none) == (layout_of(self, text) is some(:unit_outside | :unit_inside))
    claim if result is some(symbol) { @unit is some(own) and own.symbol == symbol }

    unit = try @unit
    (layout, _) = find_layout(self, text) catch _ { return none }
    if layout is :no_unit { none } else { unit.symbol }
  }

  fn unit_symbol(self) -> Str? {
    if @unit is some(unit) { unit.symbol[..] } else { none }
  }

  fn without_unit(self) -> NumberConvention? {
    proof unit_matters_only_where_written(self)
    if @unit is some(unit) and unit.is_required() { return none }
    NumberConvention { ..self, unit: none }
  }
}

// Says that the convention would read the text if it had another known unit in place of its own.
fn has_different_unit(convention: NumberConvention, text: Str) -> Bool {
  own = convention.unit else return false
  other = markings_of(text)?.unit else return false
  if other == own or other.side != own.side { return false }
  _ = find_layout(NumberConvention { ..convention, unit: other }, text) catch _ { return false }
  true
}

// Returns the layout in which the text is a number, and its plain text. Each has to be tried, since
// a unit can look like a sign: 5 IDR doesn't have the sign DR, and 5 DR doesn't have the unit R.
fn find_layout(convention: NumberConvention, text: Str) -> (Layout, Text) fails Flaw {
  claim never panics
  claim terminates
  claim succeeds == (layout_of(convention, text) is not none)
  claim if succeeds {
    layout_of(convention, text) == result.0
      and result.1.bytes == plain_form(convention, text, result.0)
  }

  if convention.unit is none { return (:no_unit, plain_text(convention, text, :no_unit)) }

  var flaw = Flaw.wrong_shape
  for layout in Layout.all {
    plain = plain_text(convention, text, layout) catch found {
      if found is not :wrong_shape { flaw = found }
      continue
    }

    return (layout, plain)
  }

  fail flaw
}

// Rewrites a number as an optional minus and digits, with a point for any decimal mark. That's
// never longer than the text, so proofs know that any convention can finish reading any entry.
fn plain_text(convention: NumberConvention, text: Str, layout: Layout) -> Text fails Flaw {
  claim never panics
  claim terminates
  claim succeeds == is_number(convention, text, layout)
  claim if succeeds { result.bytes == plain_form(convention, text, layout) }

  (sign, digits) = split_amount(convention, text, layout) else fail Flaw.wrong_shape
  if digits.is_empty() { fail Flaw.wrong_shape }
  (whole, after_mark) = digits.cut_text(convention.decimal_mark.mark)
  fraction = after_mark else ""
  if not fraction.bytes.all(byte => byte.is_digit()) { fail Flaw.wrong_shape }

  var plain: Text = sign
  prove plain.size + whole.size <= text.size <= Size.max_items()
  add_whole_digits(edit plain, whole, convention.grouping)
  if after_mark is none { return plain }

  // 5,- is a round price and not minus five, and a stray "5," mustn't make 1,250 small. This waits
  // until the grouping has been checked, so that "1,25." is said to have a mark out of place.
  if fraction.is_empty() { fail Flaw.wrong_shape }
  prove plain.size + 1 + fraction.size <= text.size
  plain.push('.')
  plain.add(fraction)
  plain
}

// Returns "-" or "", and the text without its sign and unit, or none if it isn't in this layout.
fn split_amount(convention: NumberConvention, text: Str, layout: Layout) -> (Str, Str)? {
  from text
  claim result?.1 == bare_digits(convention, text, layout)
  claim if result is some((sign, _)) {
    sign == if has_minus(convention, text, layout) { "-" } else { "" }
  }

  claim if result is some((sign, digits)) { sign.size + digits.size <= text.size }

  outer = if layout is :unit_outside { try strip_unit(text, try convention.unit) } else { text }
  (sign, unsigned) = split_sign(outer, convention.negative)
  inner = unicode.trim(unsigned)
  match layout {
    :unit_outside => (sign, inner)
    :unit_inside => (sign, try strip_unit(inner, try convention.unit))
    :no_unit if convention.unit is some(unit) and unit.is_required() => none
    :no_unit => (sign, inner)
  }
}

// Returns "-" or "", and the text without its sign. A sign of another style stays in the text.
fn split_sign(text: Str, style: NegativeStyle) -> (Str, Str) {
  claim result.0 == if without_minus(text, style) is none { "" } else { "-" }
  claim result.1 == without_sign(text, style)

  negated = match style {
    :leading_minus => text.strip_prefix("-") else text.strip_prefix(true_minus)
    :trailing_minus => text.strip_suffix("-") else text.strip_suffix(true_minus)
    :parentheses => text.strip_prefix("(")?.strip_suffix(")")
    :trailing_dr => strip_ending(text, :dr)
    :trailing_cr => strip_ending(text, :cr)
  }

  if negated is some(rest) { return ("-", rest) }

  positive = match style {
    :leading_minus | :parentheses => none
    :trailing_minus => text.strip_suffix("+")
    :trailing_dr => strip_ending(text, :cr)
    :trailing_cr => strip_ending(text, :dr)
  }

  ("", positive else text.trim_prefix("+"))
}

// Copies the digits before the decimal mark, and checks how they're grouped. A number may leave out
// all of its grouping marks. Otherwise a stray 1250 would prove that 1,250 is one and a quarter.
fn add_whole_digits(edit plain: Text, whole: Str, grouping: Grouping) fails Flaw {
  spec chars = whole.chars.remaining()

  require plain.size + whole.size <= Size.max_items()
  claim plain.size <= (old plain).size + whole.size
  claim succeeds == is_whole_part(chars, grouping)
  claim if succeeds { plain.bytes == (old plain).bytes + digits_in(chars) }

  var is_grouped = false, run = 0
  spec var done = 0
  for c in whole.chars {
    invariant 0 <= run <= done <= chars.size and _rest.chars.remaining() == chars[done..]

    // Every digit so far has been copied. Those after the last mark are the run.
    invariant plain.bytes == (old plain).bytes + digits_in(chars[..done])
    invariant every at in done - run..done { chars[at] is '0'..='9' }
    invariant is_grouped == (run < done)
    invariant if is_grouped { ends_at_mark(chars[..done - run], grouping) }

    spec done += 1
    if c is '0'..='9' {
      plain.push_char(c)
      run += 1
    } else if grouping.is_mark(c) {
      proof group_fits(chars, grouping, done - 1, run)
      shortest = if is_grouped { grouping.group_size } else { 1 }
      if run < shortest or run > grouping.group_size { fail Flaw.misplaced_grouping }
      is_grouped = true
      run = 0
    } else {
      fail Flaw.wrong_shape
    }
  }

  if not is_grouped { return }

  prove done == chars.size and chars[chars.size - run - 1] is not '0'..='9'
  prove if is_whole_part(chars, grouping) { chars[chars.size - 4] is not '0'..='9' and run == 3 }

  // Nobody writes 250 as 0,250, though a fixed-width report may write it as 000,250.
  starts_with_lone_zero = whole.starts_with("0") and not whole[1].is_digit()
  if run != 3 or starts_with_lone_zero { fail Flaw.misplaced_grouping }
}
