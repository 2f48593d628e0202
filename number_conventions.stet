// The ways to write a number, and the patterns that name them.

part number_lists, number_reader, number_grammar
part proofs/opposite_signs, proofs/optional_units, proofs/reading_numbers

import decimal { Unbounded }
import unicode
import ./convention { Convention, Flaw, has_unit_of, value_of }
import ./cr_and_dr { strip_ending }
import ./markings { markings_of }
import ./units { InvalidUnit, Unit, strip_unit }
import ./year_range { YearRange }

pub table DecimalMark | mark: Str {
  point               | "."
  comma               | ","
}

// The last group has three digits, and those before it have `group_size`.
pub table Grouping | pattern: Str | group_size: Size {
  ungrouped        | "####"       | 3
  comma            | "#,###"      | 3
  point            | "#.###"      | 3
  space            | "# ###"      | 3
  apostrophe       | "#'###"      | 3
  indian           | "#,##,###"   | 2
}

// The last two both read CR and DR. Each is named for the one that it takes as negative.
pub table NegativeStyle | before: Str | after: Str {
  leading_minus         | "-"         | ""
  trailing_minus        | ""          | "-"
  parentheses           | "("         | ")"
  trailing_dr           | ""          | " DR"
  trailing_cr           | ""          | " CR"
}

// One way to write a number, such as -#,###.## or (#.###,##€).
pub data NumberConvention {
  decimal_mark: DecimalMark,
  grouping: Grouping,
  negative: NegativeStyle,
  unit: Unit? = none,
} where marks_differ(decimal_mark, grouping)

table marks_differ(decimal_mark: DecimalMark, grouping: Grouping) -> Bool {
  :point | :point            => false
  :comma | :comma or :indian => false
  _      | _                 => true
}

NumberConvention is Shown {
  fn text(self) -> Text {
    var amount = "{@grouping.pattern}{@decimal_mark.mark}##"
    if @unit is some(unit) {
      amount = if unit.side is :before { unit.symbol + amount } else { amount + unit.symbol }
    }

    "{@negative.before}{amount}{@negative.after}"
  }
}

// Reads a pattern as a convention prints it.
pub NumberConvention is FromText {
  fn read(text: Str) -> NumberConvention? {
    before = text.cut('#').0.trim_start_chars(ascii_set("-("))
    after = (try text.cut_last('#').1).cut_in(ascii_set("-) ")).0
    symbol = before + after
    conventions = if symbol.is_empty() {
      all_with(none)
    } else {
      NumberConvention.with_unit(symbol) catch _ { return none }
    }

    try conventions.first_where(each => "{each}" == text)
  }
}
