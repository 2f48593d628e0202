// Which candidates `numbers` tries, for a batch that has units, CR or DR.
import conventions { NumberConvention, numbers }
import ./helpers { names, shown }
import ./known_units { known_units }

test "candidates that are passed are the only ones tried, even if they're the usual ones or none" {
  candidates = each(NumberConvention.usual(), [])
  found = numbers(["$5", "6 DR"], 0, candidates)
  expect found.survivors.is_empty() and found.rejected.map(each => each.convention) == candidates
}

test "a heading that's only a unit adds no candidates" {
  found = numbers(["12.50", "7.25", "USD"], allowed_bad: 1)
  expect shown(found.values()) == ["12.5", "7.25", "-"]
  expect found.survivors.size == 15 and found.rejected.size == 12
  expect found.unit() is none
}

test "what isn't a number adds no candidates" {
  found = numbers([
    each(
      "$",
      "-$-5",
      "($5",
      "$5 USD",
      "1$250",
      "-5 DR",
      "+5 CR",
      "€ 5,-",
      "5. €",
      "kr.500",
      "usd 5",
      "INV001",
      "5 IDR",
    ),
  ])
  expect found.verdict() == :unexplained and found.rejected.size == 27
}

// Every candidate survives when every entry may be bad.
fn tried(batch: [Text]) -> List<Text> { names(numbers(copy batch, batch.size).survivors) }

// The patterns that the candidates should have, for units that are written as in "$_" and "_€".
fn expected(units: [Text], has_cr_or_dr: Bool) -> List<Text> {
  marks = [
    "####.##", "#,###.##", "# ###.##", "#'###.##", "#,##,###.##", "####,##", "#.###,##", "# ###,##",
    "#'###,##",
  ]

  var patterns = List<Text>()
  for unit in units {
    forms = marks.map(form => unit.replace("_", form))
    patterns.append(forms.flat_map(form => ["-{form}", "{form}-", "({form})"]))
    if has_cr_or_dr {
      patterns.append(forms.flat_map(form => ["{form} DR", "{form} CR"]))
    }
  }

  patterns
}

test "units add their candidates in order of first appearance, and CR or DR adds to them all" {
  batch: List<Text> = ["£", "$x5", "5 €", "", "$6", "7 €", "€8"]
  expect tried(batch) == expected(["_", "_€", "$_", "€_"], false)
  expect tried(batch + [each("9 cr", "$9 DR")]) == expected(["_", "_€", "$_", "€_"], true)
}

test "each known unit is found on either side, however the number is signed and spaced" {
  (symbol, space) = (each(known_units), each("", " \u{a0}"))
  unit = each("{symbol}_", "_{symbol}")
  signs = ["_", "-_", "\u{2212}_", "+_", "_-", "_\u{2212}", "_+", "(_)", "_CR", "_dr"]
  for sign in signs {
    for nested in [
      unit.replace("_", "{space}{sign}{space}"),
      sign.replace("_", "{space}{unit}{space}"),
    ] {
      for digits in ["5", "1 250,5", " .5", " ,5"] {
        entry = nested.replace("_", "{space}{digits}{space}")
        expect (entry, tried([entry])) == (entry, expected(["_", unit], sign is "_CR" | "_dr"))
      }
    }
  }
}
