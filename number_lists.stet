// Lists the conventions for numbers, in the order in which they're tried and reported.

part of number_conventions

const usual_styles: List<NegativeStyle> = [:leading_minus, :trailing_minus, :parentheses]

// The 27 conventions that have no unit, CR or DR.
pub fn NumberConvention.usual() -> List<NumberConvention> {
  claim every each: NumberConvention {
    result.has(each) == (each.unit is none and each.negative is not :trailing_dr | :trailing_cr)
  }

  in_styles(usual_styles, none)
}

// The 90 conventions that have this unit: the 45 with it before the digits, and then after. It
// fails for a unit that could be taken for a part of a number, such as m2 or dr.
pub fn NumberConvention.with_unit(symbol: Str) -> List<NumberConvention> fails InvalidUnit {
  conventions_with(Unit.new(symbol, :before)) + conventions_with(Unit.new(symbol, :after))
}

// The 45 conventions that have this unit, or just the first 27.
pub fn conventions_with(unit: Unit?, with_cr_and_dr: Bool = true) -> List<NumberConvention> {
  claim every each: NumberConvention {
    result.has(each)
      == (each.unit == unit
        and (with_cr_and_dr or each.negative is not :trailing_dr | :trailing_cr))
  }

  usual = in_styles(usual_styles, unit)
  if with_cr_and_dr { usual + in_styles([:trailing_dr, :trailing_cr], unit) } else { usual }
}

// Each of the nine pairs of marks, in each of these styles.
fn in_styles(styles: [NegativeStyle], unit: Unit?) -> List<NumberConvention> {
  claim every each: NumberConvention {
    result.has(each) == (each.unit == unit and styles.has(each.negative))
  }

  mark_pairs().flat_map(((decimal_mark, grouping)) => styles.map(negative => NumberConvention {
    decimal_mark,
    grouping,
    negative,
    unit,
  }))
}

fn mark_pairs() -> List<(DecimalMark, Grouping)> {
  claim every pair: (DecimalMark, Grouping) { result.has(pair) == marks_differ(pair.0, pair.1) }

  var pairs = List<(DecimalMark, Grouping)>()
  for decimal_mark in DecimalMark.all {
    for grouping in Grouping.all {
      if marks_differ(decimal_mark, grouping) { pairs.push((decimal_mark, grouping)) }
    }
  }

  pairs
}
