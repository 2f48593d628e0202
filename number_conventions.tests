// How one convention reads one number, and the patterns that name the conventions.
import ./convention { Convention }
import ./tests/helpers { number_pattern }

fn number(convention: Str, text: Str) -> Text { "{number_pattern(convention).parse(text)}" }

test "the marks decide the number" {
  expect number("-#,###.##", "1,250") == "1250"
  expect number("-#.###,##", "1,250") == "1.25"
  expect number("-#.###,##", "1.234.567,89") == "1234567.89"
  expect number("-#,##,###.##", "12,34,567.89") == "1234567.89"
  expect number("-# ###,##", each("1 234,5", "1\u{a0}234,5", "1\u{2009}234,5", "1\u{202f}234,5"))
    == "1234.5"
  expect number("-#'###.##", each("1'234.5", "1\u{2019}234.5")) == "1234.5"
}

test "each negative style reads its own sign, and no other" {
  expect number("-####.##", each("-5", "\u{2212}5", "- 5")) == "-5"
  expect number("####.##-", each("5-", "5\u{2212}", "5 -")) == "-5"
  expect number("(####.##)", each("(5)", "( 5 )")) == "-5"
  expect number("-####.##", each("5-", "(5)", "--5", "-+5", "+-5", "5+")) fails :wrong_shape
  expect number("####.##-", each("-5", "(5)", "-5-", "+5-", "+5+")) fails :wrong_shape
  expect number("(####.##)", each("-5", "5-", "(5", "5)", "(-5)", "((5))")) fails :wrong_shape
}

test "one of CR and DR is negative, in any letter case, and the other is positive" {
  (debit, credit) = each(("5 DR", "5 CR"), ("5dr", "5cr"), ("5\u{a0}Dr", "5  cR"))
  expect number("####.## DR", debit) == "-5" and number("####.## DR", credit) == "5"
  expect number("####.## CR", debit) == "5" and number("####.## CR", credit) == "-5"
}

test "CR or DR is an entry's one sign, and an entry without one is positive" {
  convention = each("####.## DR", "####.## CR")
  expect number(convention, "5") == "5" and number(convention, "+5") == "5"
  text = each("-5 DR", "+5 CR", "5- DR", "(5) CR", "5 CR DR", "DR 5", "5 D R", "DR", "5. DR", "-5")
  expect number(convention, text) fails :wrong_shape
}

test "no other style reads CR or DR" {
  expect number(each("-####.##", "####.##-", "(####.##)"), each("5 CR", "5 DR")) fails :wrong_shape
}

test "a plus sign changes nothing" {
  expect number(each("-####.##", "####.##-", "(####.##)"), "+5") == "5"
  expect number("####.##-", "5+") == "5"
}

test "a trailing plus is only read where a minus would trail" {
  expect number(each("-####.##", "(####.##)"), "5+") fails :wrong_shape
}

test "each grouping reads its own mark, and no other" {
  expect number("-# ###.##", each("1'250", "1,250", "1_250", "1\t250")) fails :wrong_shape
  expect number("-#'###.##", each("1 250", "1,250", "1_250", "1`250")) fails :wrong_shape
}

test "grouping marks are all there or all left out" {
  expect number("-#,###.##", "1234567") == "1234567"
  text = each("1,25", "1,2500", "1234,567", "1,234567", ",250", "1,", "1,,250", "12,34,567", "1,.5")
  expect number("-#,###.##", text) fails :misplaced_grouping
  expect number("-#,##,###.##", each("123,456", "1,234,567", "1,23")) fails :misplaced_grouping
  expect number("-####.##", "1,250") fails :wrong_shape
}

test "a first group can be padded with zeros, but can't be just one" {
  expect number("-#,###.##", "000,250") == "250"
  expect number("-#,###.##", each("0,250", "-0,250")) fails :misplaced_grouping
  expect number("-# ###.##", each("0 250", "0\u{a0}250")) fails :misplaced_grouping
  expect number("-#'###.##", each("0'250", "0\u{2019}250")) fails :misplaced_grouping
}

test "a decimal mark needs a digit after it, but none before it" {
  expect number("-####.##", ".5") == "0.5"
  expect number("-####.##", each("5.", "-5.", "", ".", "-", "-.", "+")) fails :wrong_shape
}

test "a grouping mark out of place is blamed ahead of a missing digit after the decimal mark" {
  expect number("-#,###.##", "1,25.") fails :misplaced_grouping
  expect number("-#,###.##", "1,250.") fails :wrong_shape
}

test "what isn't a plain number is refused" {
  text = each("1.2.3", "1.234,567", "1e3", "1.5e3", "$5", "5%", "NaN", "0x10", "٥")
  expect number("-#,###.##", text) fails :wrong_shape
}

test "equal numbers are the same value, however they're padded" {
  convention = number_pattern("-####.##")
  expect convention.parse("01.50") == convention.parse("1.5")
  expect convention.parse("-0.00") == convention.parse("0")
}

test "no digit is lost from a long number" {
  expect number("-#,###.##", "-123,456,789,012,345,678,901,234,567,890.000000000000000000001")
    == "-123456789012345678901234567890.000000000000000000001"
}

test "every convention is read back from its pattern" {
  expect NumberConvention.usual().size == 27
  for convention in all_with(none) { expect number_pattern("{convention}") == convention }
  expect NumberConvention.read("-#,###,##") is none
}

test "the sign may be inside or outside the unit, with or without space" {
  expect number("-$####.##", each("-$5", "$-5", "- $ 5", "$\u{a0}\u{2212} 5")) == "-5"
  expect number("($####.##)", each("($5)", "$(5)", "$ ( 5 )")) == "-5"
  expect number("####.##€-", each("5- €", "5 €-")) == "-5"
  expect number("####.##USD CR", each("5 USD CR", "5 CR USD", "5USDcr")) == "-5"
  expect number(
    "-$####.##",
    each("-$-5", "+$-5", "$$5", "$-$5", "5$", "$", "$5."),
  ) fails :wrong_shape
  expect number("-USD####.##", "usd 5") fails :wrong_shape
  expect number("-$#,###.##", each("$1,25", "-$1,25", "1,25")) fails :misplaced_grouping
}

test "a currency may be left out but % may not, and no unit scales a value" {
  expect number("-$####.##", "-5") == "-5"
  expect number("-####.##%", "4.5%") == "4.5"
  expect number(each("-####.##%", "-%####.##"), "0.05") fails :wrong_shape
}

test "a decimal mark can directly follow a dollar sign, but not most units" {
  expect number("-$####.##", "$.50") == "0.5" and number("-R$####,##", "R$,50") == "0.5"
  expect number("-kr####.##", each("kr .50", "kr+.50")) == "0.5"
  unit = each("kr", "zł", "Kc\u{30c}", "रु", "₹", "S/", "Rs.", "%")
  expect number("-{unit}####.##", each("{unit}.500", "-{unit}.500")) fails :wrong_shape
  expect number("-{unit}####,##", "{unit},50") fails :wrong_shape
}

test "a mark that may not follow a unit isn't taken for a grouping mark out of place" {
  expect number("-₹#.###,##", "₹.500") fails :wrong_shape
}

test "a unit isn't taken for CR or DR, nor they for a unit" {
  unit = each("IDR", "R", "D", "CRC", "SCR", "DRDR")
  expect number("####.##{unit} DR", each("5 {unit}", "5{unit}CR", "5CR{unit}", "5 CR")) == "5"
  expect number("####.##{unit} DR", each("5{unit}DR", "5DR{unit}", "5 DR")) == "-5"
}

test "an entry has a different unit only if that's all that's wrong with it" {
  expect number("-$#,###.##", each("€6.00", "-R$1,250", "USD -5", "%5")) fails :different_unit
  expect number("####.##Kč DR", each("5 zł", "5 EUR CR", "5 DR €")) fails :different_unit
  expect number("-####.##%", "5 €") fails :different_unit
  expect number(
    "-$#,###.##",
    each("5 €", "Kč5", "(€5)", "€1,25", "€5 DR", "$€5", "€", "kr.500"),
  ) fails :wrong_shape
  expect number("-#,###.##", "€6.00") fails :wrong_shape
}

test "an entry's own unit decides whether a decimal mark may follow it" {
  expect number("-kr####.##", "$.50") fails :different_unit
  expect number("-$####.##", "kr.500") fails :wrong_shape
}

test "a unit has 90 conventions, and each is read back from its pattern" {
  unit = each("$", "Kč", "Rs.", "kg", "%", "IDR", "R", "m/s", "a|b")
  all = NumberConvention.with_unit(unit)
  expect all.size == 90 and Set.of(all).size == 90
  expect [0, 26, 27, 28, 45, 46, 89].map(at => "{all[at]}") == [
    "-{unit}####.##",
    "({unit}#'###,##)",
    "{unit}####.## DR",
    "{unit}####.## CR",
    "-####.##{unit}",
    "####.##{unit}-",
    "#'###,##{unit} CR",
  ]
  for convention in all { expect number_pattern("{convention}") == convention }
}

test "only what a convention prints is a pattern" {
  text = each("", "$", "#", "$-####.##", "-$ ####.##", "-$####.##€", "####.##IDR", "####.## dr")
  expect NumberConvention.read(text) is none
}

fn grouped(digits: Str, grouping: Grouping) -> Text {
  mark = match grouping {
    :ungrouped => ""
    :comma | :indian => ","
    :point => "."
    :space => " "
    :apostrophe => "'"
  }

  var text = ""
  for at, digit in digits.char_list() {
    left = digits.size - at
    starts_group = if grouping is :indian { left >= 3 and left % 2 == 1 } else { left % 3 == 0 }
    text.add(if at > 0 and starts_group { "{mark}{digit}" } else { "{digit}" })
  }

  text
}

test "a number that's written in a convention is read back" (
  whole: u64,
  fraction: u32?,
  is_negative: Bool,
) {
  digits = if fraction is some(n) { n.zero_pad(3) } else { "" }
  expected = Unbounded.read("{if is_negative { "-" } else { "" }}{whole}.{digits}0")
  for convention in all_with(none) {
    var text = grouped("{whole}", convention.grouping)
    if fraction is not none {
      text.add("{if convention.decimal_mark is :point { "." } else { "," }}{digits}")
    }

    if is_negative {
      text = match convention.negative {
        :leading_minus => "-{text}"
        :trailing_minus => "{text}-"
        :parentheses => "({text})"
        :trailing_dr => "{text} DR"
        :trailing_cr => "{text} CR"
      }
    }

    expect convention.parse(text) == expected
  }
}

// A plain model for text with no sign: the whole part is as a writer would have written its digits.
fn model(text: Str, grouping: Grouping, decimal_mark: u8, grouping_mark: Str) -> Unbounded? {
  parts = text.split_text("{Char(decimal_mark)}")
  if parts.size > 2 { return none }
  whole = parts[0].replace(grouping_mark, "")
  fraction = parts.get(1) else ""
  digits = whole + fraction
  if digits.is_empty() or digits.contains(",") or digits.contains(".") { return none }
  if parts.size == 2 and fraction.is_empty() { return none }
  if parts[0] != whole and parts[0] != grouped(whole, grouping) { return none }
  if parts[0].starts_with("0{grouping_mark}") { return none }
  Unbounded.read("0{whole}.{fraction}0")
}

test "every short text of digits and marks is read as the model reads it" {
  (name, decimal_mark, grouping_mark) =
    each(("-#,###.##", u8('.'), ","), ("-#.###,##", u8(','), "."), ("-#,##,###.##", u8('.'), ","))
  convention = number_pattern(name)
  for size in 1..=8 {
    for code in 0..Int(4).pow(size) {
      text = code.to_radix(4, size).replace("2", ",").replace("3", ".")
      actual: Unbounded? = convention.parse(text) catch _ { none }
      expect (text, actual) == (text, model(text, convention.grouping, decimal_mark, grouping_mark))
    }
  }
}
