// Lists the conventions for numbers, in the order in which they're tried and reported.

part of number_conventions

// The 27 conventions that have no unit, CR or DR.
pub fn NumberConvention.usual() -> List<NumberConvention> {
  claim every each: NumberConvention {
    result.has(each) == (each.unit is none and each.negative is not :trailing_dr | :trailing_cr)
  }

  usual_with(none)
}

// The 90 conventions that have this unit: the 45 with it before the digits, and then after. It
// fails for a unit that could be taken for a part of a number, such as m2 or dr.
pub fn NumberConvention.with_unit(symbol: Str) -> List<NumberConvention> fails InvalidUnit {
  all_with(Unit.new(symbol, :before)) + all_with(Unit.new(symbol, :after))
}

// The 27 conventions that have this unit, and a minus or parentheses for a negative.
pub fn usual_with(unit: Unit?) -> List<NumberConvention> {
  claim every each: NumberConvention {
    result.has(each) == (each.unit == unit and each.negative is not :trailing_dr | :trailing_cr)
  }

  in_styles([:leading_minus, :trailing_minus, :parentheses], unit)
}

// All 45 conventions that have this unit: the usual 27, and then the 18 with CR and DR.
pub fn all_with(unit: Unit?) -> List<NumberConvention> {
  claim every each: NumberConvention { result.has(each) == (each.unit == unit) }

  usual_with(unit) + in_styles([:trailing_dr, :trailing_cr], unit)
}

// Each of the nine pairs of marks, in each of these styles.
fn in_styles(styles: [NegativeStyle], unit: Unit?) -> List<NumberConvention> {
  claim every each: NumberConvention {
    result.has(each) == (each.unit == unit and styles.has(each.negative))
  }

  mark_pairs().flat_map(((decimal_mark, grouping)) => styles.map(negative => NumberConvention {
    decimal_mark,
    grouping,
    negative,
    unit,
  }))
}

fn mark_pairs() -> List<(DecimalMark, Grouping)> {
  claim every pair: (DecimalMark, Grouping) { result.has(pair) == marks_differ(pair.0, pair.1) }

  var pairs = List<(DecimalMark, Grouping)>()
  for decimal_mark in DecimalMark.all {
    for grouping in Grouping.all {
      if marks_differ(decimal_mark, grouping) { pairs.push((decimal_mark, grouping)) }
    }
  }

  pairs
}
