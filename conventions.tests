// The rules for a whole batch, by example. Those for years and units are in tests/.
import ./tests/helpers { date_pattern, names, shown }

fn why_rejected(found: Findings<DateConvention>, convention: Str) -> List<BadEntry> {
  rejection = found.rejected.first_where(each => each.convention == date_pattern(convention))
    else panic("it was rejected")
  rejection.ruled_out_by
}

test "03/04 could be March or April" {
  expect names(dates(["03/04"]).survivors) == ["DD/MM", "MM/DD"]
}

test "one entry rules a convention out for the whole batch" {
  found = dates(["03/04/2024", "25/04/2024", "26/04/2024"])
  expect names(found.survivors) == ["DD/MM/YYYY"]
  expect found.rejected.size == 47
  expect why_rejected(found, "MM/DD/YYYY") == [BadEntry { index: 1, flaw: :no_such_month }]
  expect why_rejected(found, "DD-MM-YYYY") == [BadEntry { index: 0, flaw: :wrong_shape }]
  expect found.bad_entries(date_pattern("MM/DD/YYYY")).map(bad => bad.index) == [1, 2]
}

test "a convention survives as many bad entries as are allowed, and no more" {
  batch: List<Text> = ["n/a", "03/04/2024", "25/04/2024", "05/06/2024"]
  expect dates(batch, allowed_bad: 0).survivors.is_empty()
  expect names(dates(batch, allowed_bad: 1).survivors) == ["DD/MM/YYYY"]
  expect names(dates(batch, allowed_bad: 2).survivors) == ["DD/MM/YYYY", "MM/DD/YYYY"]
  expect why_rejected(dates(batch, allowed_bad: 1), "MM/DD/YYYY").map(bad => bad.index) == [0, 2]
}

test "a batch that mixes conventions has no survivor" {
  expect dates(["25/04/2024", each("04/25/2024", "25-04-2024", "25/04/24")]).survivors.is_empty()
}

test "blank entries and the space around an entry rule nothing out" {
  expect names(dates(["", " \t", "\u{a0}", " 2024-03-04\r\n"]).survivors) == ["YYYY-MM-DD"]
  expect dates([]).survivors == DateConvention.usual()
}

test "a placeholder for a missing value isn't blank, and counts against the allowance" {
  placeholder =
    each("-", " - ", "--", "\u{2014}", ".", "?", "n/a", "NULL", "\"\"", "\0", "\u{feff}")
  expect dates(["25/04/2024", placeholder]).verdict() == :unexplained
  expect dates(["25/04/2024", placeholder], allowed_bad: 1).outcomes[1] is :bad
  expect numbers(["5", placeholder]).verdict() == :unexplained
  expect numbers(["5", placeholder], allowed_bad: 1).outcomes[1] is :bad
}

test "any whitespace around an entry is ignored" {
  space = each(" ", "\t", "\r\n", "\u{a0}", "\u{3000}")
  expect shown(dates(["{space}25/04/2024{space}"]).values()) == ["25 April 2024"]
  expect shown(numbers(["{space}(5){space}"]).values()) == ["-5"]
}

// A convention that's missing from the defaults can't dispute a wrong reading, so each is named.
test "these are the default candidates for dates" {
  orders = [
    "DD/MM/YYYY", "MM/DD/YYYY", "YYYY/MM/DD", "DD/MM/YY", "MM/DD/YY", "YY/MM/DD", "DD/MM", "MM/DD",
    "MM/YYYY", "YYYY/MM",
  ]

  separated = ["/", "-", ".", " "].flat_map(mark => orders.map(order => order.replace("/", mark)))
  unseparated: List<Text> = [
    "DDMMYYYY", "MMDDYYYY", "YYYYMMDD", "DDMMYY", "MMDDYY", "YYMMDD", "MMYYYY", "YYYYMM",
  ]

  expect names(dates([]).survivors) == separated + unseparated
}

test "these are the default candidates for numbers" {
  unsigned = [
    "####.##", "#,###.##", "# ###.##", "#'###.##", "#,##,###.##", "####,##", "#.###,##", "# ###,##",
    "#'###,##",
  ]

  expect names(numbers([]).survivors)
    == unsigned.flat_map(form => ["-{form}", "{form}-", "({form})"])
}

test "six digits could be a month and a year, in either order" {
  expect names(dates(["012012"]).survivors) == ["MMDDYY", "MMYYYY", "YYYYMM"]
  expect dates(["012012"]).outcomes == [:disputed]
}

test "the caller can choose the candidates" {
  found =
    dates(["2024-25-04"], candidates: [date_pattern("YYYY-MM-DD"), date_pattern("YYYY-DD-MM")])
  expect names(found.survivors) == ["YYYY-DD-MM"] and found.rejected.size == 1
}

test "a settled batch is converted, even its entries that are ambiguous alone" {
  found = dates(["03/04/2024", "", "25/04/2024", "soon"], allowed_bad: 1)
  expect found.verdict() == :settled
  expect shown(found.values()) == ["3 April 2024", "-", "25 April 2024", "-"]
  expect found.outcomes[1] is :blank and found.outcomes[3] is :bad
}

test "an ambiguous batch converts only the entries that the survivors agree on" {
  found = dates(["03/04/2024", "05/05/2024"])
  expect found.verdict() == :ambiguous
  expect found.outcomes[0] is :disputed
  expect found.outcomes[1] is :converted(date) and "{date}" == "5 May 2024"
  expect found.values() fails :ambiguous
}

test "several survivors settle a batch if they agree on all of it" {
  found = dates(["05/05/2024", "6/6/2024"])
  expect found.survivors.size == 2
  expect shown(found.values()) == ["5 May 2024", "6 June 2024"]
}

test "an entry is disputed if a survivor takes it for a bad one" {
  found = dates(["25/04/2024", "05/05/2024"], allowed_bad: 1)
  expect found.outcomes[0] is :disputed
}

test "nothing is converted if nothing survives" {
  found = dates(["25/04/2024", "04/25/2024", "05/05/2024"])
  expect found.verdict() == :unexplained
  expect found.outcomes.all(outcome => outcome is :bad)
  expect found.values() fails :unexplained
  expect dates([], candidates: []).values() fails :unexplained
}

test "the closest convention has the fewest bad entries, and is the first of a tie" {
  (day_first, month_first) = (date_pattern("DD/MM/YYYY"), date_pattern("MM/DD/YYYY"))
  tied: List<Text> = ["25/04/2024", "04/25/2024"]
  expect dates(tied, candidates: [day_first, month_first]).closest() == day_first
  expect dates(tied, candidates: [month_first, day_first]).closest() == month_first
  expect dates(tied + ["04/26/2024"]).closest() == month_first
  expect dates([]).closest() is none
}

test "an empty batch is settled" { expect dates([]).values().is_empty() }

test "a disputed entry is shown with each reading, and the conventions behind it" {
  found = dates(["05/05/05", "03/03/04"])
  expect found.disputed() == [1]
  readings = found.readings(1)
  expect shown(readings.map(each => each.value)) == ["3 March '04", "4 March '03"]
  expect names(readings[0].conventions) == ["DD/MM/YY", "MM/DD/YY"]
  expect names(readings[1].conventions) == ["YY/MM/DD"]
}

test "one reading of an entry can be that it's bad" {
  found = dates(["25/04/2024", "05/05/2024"], allowed_bad: 1)
  expect shown(found.readings(0).map(each => each.value)) == ["25 April 2024", "-"]
}

test "one example stands for all the entries that split the survivors the same way" {
  found = dates(["05/05/2024", "03/04/2024", "06/07/2024", "01/02/2024"])
  expect found.disputed() == [1, 2, 3]
  expect found.examples() == [1]
}

test "there are two examples if one isn't enough, and only then" {
  expect dates(["03/03/04", "03/04/03"]).examples() == [0, 1]
  expect dates(["03/03/04", "03/04/05"]).examples() == [1]
}

test "there are no examples unless the batch is ambiguous" {
  expect dates([each("05/05/2024", "25/04/2024", "soon", "")]).examples().is_empty()
}

test "choosing a reading of the example settles the batch" {
  found = dates(["03/04/2024", "06/07/2024"])
  march = found.readings(found.examples()[0])[1]
  settled = dates(found.batch, candidates: march.conventions)
  expect shown(settled.values()) == ["4 March 2024", "7 June 2024"]
}

test "a batch with a bad entry needs its allowance again when a reading is chosen" {
  found = dates(["03/04/2024", "n/a", "06/07/2024"], allowed_bad: 1)
  april = found.readings(found.examples()[0])[0]
  expect dates(found.batch, candidates: april.conventions).values() fails :unexplained
  expect shown(dates(found.batch, found.allowed_bad, april.conventions).values())
    == ["3 April 2024", "-", "6 July 2024"]
}

test "1,250 could be large or small" {
  found = numbers(["1,250", "7"])
  expect found.examples() == [0]
  expect shown(found.readings(0).map(each => each.value)) == ["1250", "1.25"]
  expect found.outcomes[1] is :converted(number) and number.int() == 7
}

test "another entry can say which it is" {
  expect shown(numbers(["1,250", "3.5"]).values()) == ["1250", "3.5"]
  expect shown(numbers(["1,250", "1,000,000"]).values()) == ["1250", "1000000"]
  expect shown(numbers(["1,250", "3,5"]).values()) == ["1.25", "3.5"]
  expect shown(numbers(["1,250", "0,750"]).values()) == ["1.25", "0.75"]
  expect shown(numbers(["1,250", "(2.000,00)"]).values()) == ["1.25", "-2000"]
}

test "an entry with no grouping marks doesn't make 1,250 small" {
  expect numbers(["1,250", "1250"]).verdict() == :ambiguous
}

test "a batch has one negative style" {
  expect numbers(["-5", "(6)"]).verdict() == :unexplained
  expect shown(numbers(["5-", "6-", "7-", "(8)"], allowed_bad: 1).values())
    == ["-5", "-6", "-7", "-"]
}

test "a plus that means at least is taken for a sign" {
  found = numbers(["10,000+", "500+", "1,000,000+"])
  expect shown(found.values()) == ["10000", "500", "1000000"]
  expect names(found.survivors) == ["#,###.##-"]
}

test "the dash of a round price isn't a minus" {
  prices: List<Text> = ["12,50", "5,-", "1.250,-"]
  expect numbers(prices).verdict() == :unexplained
  found = numbers(prices, allowed_bad: 2)
  expect found.verdict() == :settled and found.survivors.size == 12
  expect shown(found.values()) == ["12.5", "-", "-"]
}

test "a stray comma doesn't make 1,250 small" {
  batch: List<Text> = ["1,250", "980", "5,"]
  expect numbers(batch).verdict() == :unexplained
  found = numbers(batch, allowed_bad: 1)
  expect found.verdict() == :ambiguous and found.disputed() == [0]
  expect shown(found.readings(0).map(each => each.value)) == ["1250", "1.25"]
  expect found.outcomes[1] is :converted(number) and number.int() == 980
  expect found.outcomes[2] is :bad
}

test "no convention reads a decimal mark with no digit after it" {
  entry = each("5,", "5.", "-5.", "(5.)", "5,-", "5.-", "5, -", "1,250.", "1'250.-")
  expect numbers([entry]).rejected.size == 27
}

test "a minus can follow the cents, and a decimal mark needs no digit before it" {
  expect shown(numbers(["12,50", "1.250,00-", ",5"]).values()) == ["12.5", "-1250", "0.5"]
  expect shown(numbers(["5,00-"]).values()) == ["-5"]
}

test "years and times of day aren't days and months" {
  found = dates(each(["2010", "2011", "2012"], ["0930", "1015", "1130"]))
  expect found.verdict() == :unexplained and found.rejected.size == 48
}

test "four bare digits are a day and a month only if the caller passes those conventions" {
  batch: List<Text> = ["2504", "0304"]
  expect dates(batch).verdict() == :unexplained
  expect shown(dates(batch, candidates: [date_pattern("DDMM"), date_pattern("MMDD")]).values())
    == ["25 April", "3 April"]
}

test "two short fields with a separator are a day and a month, unless the caller adds MM/YY" {
  expect shown(dates(["25/04", "03/04"]).values()) == ["25 April", "3 April"]
  expiries: List<Text> = ["03/27", "11/28"]
  expect shown(dates(expiries).values()) == ["27 March", "28 November"]
  expect dates(expiries, candidates: DateConvention.usual() + [date_pattern("MM/YY")]).verdict()
    == :ambiguous
}

fn expect_nothing_read<C: Convention>(found: Findings<C>, candidates: [C]) {
  expect found.verdict() == :unexplained
  expect found.values() fails :unexplained
  expect found.outcomes == [:bad, :blank, :bad]
  expect found.survivors == candidates and found.rejected.is_empty()
}

test "a batch in which nothing can be read is unexplained, though every candidate survives" {
  batch: List<Text> = ["foo", "", "bar"]
  expect_nothing_read(dates(batch, allowed_bad: 2), DateConvention.usual())
  expect_nothing_read(numbers(batch, allowed_bad: 2), NumberConvention.usual())
}

test "one entry that a survivor can read keeps a batch from being unexplained" {
  expect dates(["foo", "25/04/2024"], allowed_bad: 2).verdict() == :ambiguous
  expect shown(dates(["foo", "25/04/2024", "26/04/2024"], allowed_bad: 1).values())
    == ["-", "25 April 2024", "26 April 2024"]
}

test "an all-blank batch is settled, if it has a candidate" {
  batch: List<Text> = ["", " "]
  expect shown(dates(batch, allowed_bad: 2).values()) == ["-", "-"]
  expect shown(numbers(batch, allowed_bad: 2).values()) == ["-", "-"]
  expect dates(batch, allowed_bad: 2, candidates: []).values() fails :unexplained
}
