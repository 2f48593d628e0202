// Which units are refused, which may be left out, and which a decimal mark may touch. Each rule is
// tried with every character that a unit could have.
import conventions { Convention, InvalidUnit, NumberConvention, Side, Unit }
import ./helpers { number_pattern }

// The first two planes, which have all of Unicode's signs and symbols.
fn characters() -> List<Char> {
  List.filled_by(0x2_0000, code => u32(code)).filter_map(Char.of)
}

// Returns none if the unit is refused.
fn with_unit(plain: NumberConvention, symbol: Str, side: Side) -> NumberConvention? {
  unit = Unit.new(symbol, side) catch _ { return none }
  NumberConvention { ..plain, unit }
}

fn number(convention: NumberConvention, text: Str) -> Text? {
  "{convention.parse(text)}" catch _ { none }
}

test "a decimal mark that touches a unit is read only if the unit ends in $, £ or €" {
  (plain, mark) = each((number_pattern("-#,###.##"), "."), (number_pattern("-#.###,##"), ","))
  start = each("", "S", "$")
  for last in characters() {
    symbol = "{start}{last}"
    convention = with_unit(plain, symbol, :before) else continue
    touching = ["{symbol}{mark}500", "-{symbol}{mark}500"].map(text => number(convention, text))
    expected: List<Text?> = if last is '$' | '£' | '€' { ["0.5", "-0.5"] } else { [none, none] }
    expect (symbol, touching) == (symbol, expected)
    expect number(convention, "{symbol} {mark}500") == "0.5"
    expect number(convention, "{symbol}-{mark}500") == "-0.5"
  }
}

test "a unit may be left out unless it has one of the six signs, such as % and ¢" {
  (plain, form, side) =
    (number_pattern("-####.##"), each("_", "US_/l"), each(Side.before, Side.after))
  var needed = ""
  for c in characters() {
    convention = with_unit(plain, form.replace("_", "{c}"), side) else continue
    if number(convention, "1.25") is none { needed.push_char(c) }
  }

  expect needed == "%¢\u{66a}‰‱％"
}

test "a unit that could be taken for a part of a number is refused" {
  unit = each(
    "",
    "m2",
    "dr",
    "CR",
    "cR",
    ".x",
    "US $",
    "a\u{a0}",
    "a\n",
    "#",
    "a+",
    "a-b",
    "\u{2212}",
    "a(",
    ")a",
    "a,",
    "'",
    "\u{2019}",
  )
  expect NumberConvention.with_unit(unit) fails InvalidUnit { .. }
  expect unit.is_empty() or NumberConvention.read("-{unit}####.##") is none
}

test "a debit's mark or a dash can't be passed as a unit, which would lose the sign" {
  unit = each("Dr.", "CR.", "d.r.", "\u{2013}", "$\u{2014}", "\u{ff0d}")
  expect NumberConvention.with_unit(unit) fails InvalidUnit { .. }
  expect NumberConvention.read("-####.##{unit}") is none
}

test "a unit that only resembles a debit's mark is accepted" {
  expect NumberConvention.with_unit(each("D", "DB", "IDR", "CRC", "Rs.")).size == 90
}

fn is_refused(symbol: Str) -> Bool {
  _ = Unit.new(symbol, :after) catch _ { return true }
  false
}

test "a unit can have any character but a digit, a space, a mark, a sign or a dash" {
  form = each("_", "$_", "a_b")
  dashes = "-\u{2010}\u{2011}\u{2012}\u{2013}\u{2014}\u{2015}\u{2212}\u{ff0d}"
  for c in characters() {
    symbol = form.replace("_", "{c}")
    is_taken = c.is_space() or symbol == "." or "0123456789#+(),'’{dashes}".contains("{c}")
    expect (symbol, is_refused(symbol)) == (symbol, is_taken)
  }
}

test "CR and DR are no units, wherever they have points, while longer and shorter words are" {
  points = ["", ".", ".."]
  (word, between, end) =
    (each("cr", "dr", "c", "r", "rd", "db", "idr", "crc"), each(points), each(points))
  for spelling in [word + "", word.upper_ascii(), word[..1].upper_ascii() + word[1..]] {
    symbol = spelling.char_list().map(letter => "{letter}").join(between) + end
    expect (symbol, is_refused(symbol)) == (symbol, word is "cr" | "dr")
  }
}
