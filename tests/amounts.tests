// Batches of amounts with a currency, a percent sign, or CR and DR, through the public calls.
import conventions { Convention, Findings, NumberConvention, dates, numbers }
import ./helpers { names, number_pattern, shown }
import ./known_units { currencies }

fn outcomes(found: Findings<NumberConvention>) -> List<Text> {
  found.outcomes.map(outcome => match outcome {
    :converted(value) => "{value}"
    :disputed => "disputed"
    :bad => "bad"
    :blank => "blank"
  })
}

test "dollars settle, wherever their sign is and though one has no unit" {
  found = numbers(["$1,250", "-$234,567.80", "$-.50", "980"])
  expect shown(found.values()) == ["1250", "-234567.8", "-0.5", "980"]
  expect names(found.survivors) == ["-$#,###.##"] and found.rejected.size == 53
  expect found.unit() == "$"
  expect found.report().lines()[1..4] == ["Unit: $", "", "Surviving:"]
}

test "euros settle with their unit after them" {
  found = numbers(["1.250 €", "(2.400,50\u{a0}€)", "(3)€"])
  expect shown(found.values()) == ["1250", "-2400.5", "-3"]
  expect names(found.survivors) == ["(#.###,##€)"]
}

test "a dollar sign doesn't say what a comma means" {
  found = numbers(["$1,250", "$980"])
  expect found.verdict() == :ambiguous and found.survivors.size == 18
  expect shown(found.readings(0).map(each => each.value)) == ["1250", "1.25"]
  expect outcomes(found) == ["disputed", "980"]
  expect found.unit() == "$" and found.report().lines()[1] == "Unit: $"
}

test "a euro among dollars leaves a batch unexplained" {
  found = numbers(["$5.00", "€6.00", "$7.00"])
  expect found.verdict() == :unexplained and found.rejected.size == 81
  expect found.unit() is none
  expect found.closest() == number_pattern("-$####.##")
  expect found.report().contains("with 1 bad entry:\n  #2 \"€6.00\" has a different unit\n")
}

test "a euro among dollars is a bad entry, if one is allowed" {
  found = numbers(["$5.00", "€6.00", "$7.00"], allowed_bad: 1)
  expect shown(found.values()) == ["5", "-", "7"] and found.survivors.size == 15
  expect found.unit() == "$"
}

test "a batch has its unit on one side" { expect numbers(["€5", "5 €"]).verdict() == :unexplained }

test "two units that are both within the allowance stay in dispute" {
  found = numbers(["$5.00", "€6.00", "7.00"], allowed_bad: 1)
  expect found.verdict() == :ambiguous and found.survivors.size == 30
  expect outcomes(found) == ["disputed", "disputed", "7"]
  expect found.unit() is none and not found.report().contains("Unit")
}

test "a ledger that names each section's currency once can settle in just one of them" {
  found = numbers(["€1.250,00", "2.500", "3.100", "$1,250.00", "80.00", "$300.00"], allowed_bad: 1)
  expect shown(found.values()) == ["-", "2.5", "3.1", "1250", "80", "300"]
  expect found.survivors.size == 6 and found.unit() == "$"
}

test "a few stray currencies among whole amounts are all that's in dispute" {
  strays: List<Text> =
    ["$", "€", "£", "₹", "USD", "EUR", "GBP", "CAD"].flat_map(unit => ["{unit} 500", "500 {unit}"])
  found = numbers(List.filled_by(200, n => "{n}") + strays, allowed_bad: 100)
  expect found.verdict() == :ambiguous and found.survivors.size == 459
  expect outcomes(found) == List.filled_by(216, n => if n < 200 { "{n}" } else { "disputed" })

  // A first group of three digits rules out Indian grouping, as it does in a million such amounts.
  grouped: List<Text> = List.filled_by(300, n => "{n + 1},250")
  expect numbers(grouped + strays, allowed_bad: 100).survivors.size == 255
}

test "the first currency is closest in a column that takes them all in turn" {
  found = numbers(List.filled_by(160, n => "{currencies[n % 16]}1,234.25"))
  expect found.verdict() == :unexplained and found.rejected.size == 459
  expect found.report().contains("Closest is -$#,###.##, with 150 bad entries:")
}

test "each candidate's own unit counts in finding the closest" {
  candidates =
    ["-$####.##", "-####.##%", "-€####.##", "($####.##)", "(€####.##)"].map(number_pattern)
  found = numbers(["$1", "€2", "€3", "4%", "5"], 0, candidates)
  expect found.verdict() == :unexplained
  expect candidates.map(each => found.bad_entries(each).size) == [3, 4, 2, 3, 2]
  expect found.closest() == number_pattern("-€####.##")
}

test "which of CR and DR is negative is for the caller to say" {
  found = numbers(["125,000.00 DR", "300.00 Cr", "45.10", "0.00 DR"])
  expect found.verdict() == :ambiguous and found.rejected.size == 43
  expect names(found.survivors) == ["#,###.## DR", "#,###.## CR"]
  expect outcomes(found) == ["disputed", "disputed", "45.1", "0"]
  expect shown(numbers(found.batch, candidates: [number_pattern("#,###.## DR")]).values())
    == ["-125000", "300", "45.1", "0"]
}

test "an amount can have both a unit and CR or DR" {
  found = numbers(["₹1,25,000.00 Dr", "₹300.00 Cr"])
  expect found.verdict() == :ambiguous and found.rejected.size == 88
  expect names(found.survivors) == ["₹#,##,###.## DR", "₹#,##,###.## CR"]
}

test "a debit in one entry and a unit in another are both tried" {
  found = numbers(["5.00 DR", "$6.00"])
  expect found.verdict() == :ambiguous and found.unit() == "$"
  expect found.survivors.size == 10 and found.rejected.size == 80
  expect outcomes(found) == ["disputed", "6"]
}

test "on a statement that marks only CR, just the CR style keeps debits and credits apart" {
  found = numbers(["500.00", "20.00 CR", "75.25"])
  expect found.verdict() == :ambiguous and found.survivors.size == 10 and found.disputed() == [1]
  (style, credit) = each(("#,###.## CR", "-20"), ("#,###.## DR", "20"))
  expect shown(numbers(found.batch, 0, [number_pattern(style)]).values())
    == ["500", credit, "75.25"]
}

test "neither Dr. nor a dash is read as a sign" {
  expect numbers([each("500.00 Dr.", "\u{2013}5"), "20.00"]).verdict() == :unexplained
}

test "a unit that means thousands or a debit changes no value, and may be left out" {
  thousands = numbers(["5k", "300"], candidates: NumberConvention.with_unit("k"))
  expect shown(thousands.values()) == ["5", "300"] and thousands.survivors.size == 45
  debits = numbers(["500.00 DB", "20.00"], candidates: NumberConvention.with_unit("DB"))
  expect shown(debits.values()) == ["500", "20"] and debits.survivors.size == 25
}

test "percentages aren't scaled" {
  found = numbers(["4,5 %", "-0,25%", "100%"])
  expect shown(found.values()) == ["4.5", "-0.25", "100"] and found.survivors.size == 4
  expect found.unit() == "%"
}

test "a bare number among percentages is a bad entry" {
  batch: List<Text> = ["5%", "0.05", "7%"]
  expect numbers(batch).verdict() == :unexplained
  expect shown(numbers(batch, allowed_bad: 1).values()) == ["5", "-", "7"]
}

test "a bare number among cents, or among parts of a hundred or a thousand, is a bad entry" {
  (unit, batch): (Str, List<Text>) = each(
    ("¢", ["50¢", "1.25"]),
    ("‰", ["5‰", "0.05"]),
    ("％", ["5％", "0.05"]),
    ("¢/kWh", ["12¢/kWh", "0.14"]),
  )
  found = numbers(batch, candidates: NumberConvention.with_unit(unit))
  expect found.verdict() == :unexplained and found.rejected.size == 90
}

test "dollars among cents can be allowed as bad entries, while crowns may leave their unit out" {
  cents = numbers(["50¢", "75¢", "1.25"], 1, NumberConvention.with_unit("¢"))
  expect shown(cents.values()) == ["50", "75", "-"] and cents.survivors.size == 45
  crowns = numbers(["500 Kč", "300"], candidates: NumberConvention.with_unit("Kč"))
  expect shown(crowns.values()) == ["500", "300"]
}

test "a unit that isn't known is read only if its conventions are passed" {
  crowns: List<Text> = ["1 250,50 Kč", "-80 Kč"]
  expect numbers(crowns).verdict() == :unexplained and numbers(crowns).rejected.size == 27
  found = numbers(crowns, candidates: NumberConvention.with_unit("Kč"))
  expect shown(found.values()) == ["1250.5", "-80"] and names(found.survivors) == ["-# ###,##Kč"]

  rupees = numbers(["Rs.500", "Rs. 1,25,000"], candidates: NumberConvention.with_unit("Rs."))
  expect shown(rupees.values()) == ["500", "125000"]
  expect shown(numbers(["5 IDR"], candidates: [number_pattern("####.##IDR DR")]).values()) == ["5"]
}

test "rupees with a point after their sign aren't fractions" {
  rupees: List<Text> = ["₹.500", "₹.250", "₹.1200"]
  expect numbers(rupees).verdict() == :unexplained and numbers(rupees).rejected.size == 27
  expect shown(numbers(rupees, candidates: NumberConvention.with_unit("₹.")).values())
    == ["500", "250", "1200"]

  soles = numbers(["S/.500", "S/.250"], candidates: NumberConvention.with_unit("S/"))
  expect soles.verdict() == :unexplained and soles.rejected.size == 90
}

test "a point after the rupee sign makes a bad entry, if one is allowed" {
  found = numbers(["₹500", "₹.250", "₹1200"], allowed_bad: 1)
  expect shown(found.values()) == ["500", "-", "1200"] and found.unit() == "₹"
  expect found.survivors.size == 27 and found.rejected.size == 27
  expect numbers(["₹.500"], 0, [number_pattern("-$####.##")])
    .report()
    .contains("doesn't have that form")
  expect numbers(["$.50"], 0, [number_pattern("-₹####.##")])
    .report()
    .contains("has a different unit")
}

test "a decimal mark is read after a dollar, a pound, a euro, a space or a sign" {
  expect shown(numbers([each("$.50", "£.50", "€,50", "R$,50", ".5%")]).values()) == ["0.5"]
  expect numbers(["¥.500"]).verdict() == :unexplained
  expect shown(numbers(["₹ .50", "₹-.50", "₹0.50"]).values()) == ["0.5", "-0.5", "0.5"]
}

test "the unit comes from the converted entries, and not from the survivors" {
  expect numbers(["5", "", " 6 kr "]).unit() == "kr"
  expect numbers(["$1,250", "980"]).unit() is none
  expect numbers(["5", "6 DR"], candidates: [number_pattern("####.##R DR")]).unit() is none
  expect dates(["25/04/2024"]).unit() is none
}

test "if survivors agree on a value but not on its unit, the first one's unit counts" {
  (rupiah, debit) = (number_pattern("-####.##IDR"), number_pattern("####.##I DR"))
  (candidates, unit) = each(([rupiah, debit], "IDR"), ([debit, rupiah], "I"))
  found = numbers(["0 IDR"], 0, candidates)
  expect shown(found.values()) == ["0"] and found.unit() == unit
}

test "the report spells out what can't be seen in a unit" {
  candidates = [number_pattern("-\u{1b}c####.##")]
  report = numbers([each("\u{1b}c5", "x")], 0, candidates).report()
  expect report.contains(`-\u{1b}c####.##`) and not report.contains("\u{1b}")
}

test "a convention that a caller builds has no unit unless it's given one" {
  built = NumberConvention { decimal_mark: :point, grouping: :comma, negative: :trailing_cr }
  in_dollars = NumberConvention { ..built, unit: conventions.Unit.new("USD", :after) }
  expect Set.of([built, in_dollars])
    == Set.of([number_pattern("#,###.## CR"), number_pattern("#,###.##USD CR")])
}

// An entry is made from its parts, so that the tests below know its unit without reading it.
data Written { unit: u8, sign: u8, digits: u8, is_unit_inside: Bool }

const written_units = ["_", "$_", "$_", "R$_", "_$", "_R$", "_EUR", "_CAD", "_%", "_"]
const written_signs = ["_", "_", "_", "-_", "(_)", "_ DR", "_cr", "_CR"]
const written_digits = ["5", "0", "0.00", "1,250", "7.25", "x"]

fn Written.unit_form(self) -> Str { written_units[@unit % 10] }
fn Written.sign_form(self) -> Str { written_signs[@sign % 8] }

fn Written.entry(self) -> Text {
  form = if @is_unit_inside {
    @sign_form().replace("_", @unit_form())
  } else {
    @unit_form().replace("_", @sign_form())
  }

  form.replace("_", written_digits[@digits % 6])
}

type Allowance = Int where 0 <= it <= 3

test "units are never mixed, and the sign of CR or DR is never guessed" (
  drawn: List<Written>,
  allowed: Allowance,
) {
  for batch in drawn.chunks(each(2, 3, 5)) {
    found = numbers(batch.map(each => each.entry()), allowed)
    var carried = List<Text>()
    for index, outcome in found.outcomes {
      :converted(value) = outcome else continue
      written = batch[index]
      if written.sign_form().lower_ascii().ends_with("r") { expect value.int() == 0 }
      if written.unit_form() != "_" { carried.push_unique(written.unit_form().replace("_", "")) }
    }

    expect carried.size <= 1 and found.unit() == carried.first()
  }
}
