// Batches of dates with a range of years, through the public calls.
import conventions { BadEntry, DateValue, YearRange, dates }
import time
import ./helpers { date_pattern, shown }

test "a range settles a year of UK dates, and completes them" {
  batch: List<Text> = ["01/05/24", "25/12/24"]
  found = dates(batch, years: YearRange(2020, 2030))
  expect found.values().map(value => value?.to_date())
    == [time.Date.of(2024, 5, 1), time.Date.of(2024, 12, 25)]
  expect found.survivors == [date_pattern("DD/MM/YY")] and found.rejected.size == 47
  report = found.report()
  expect report.lines()[1] == "Years: 2020 to 2030"
  expect report.contains("\n  YY/MM/DD\n    #1 \"01/05/24\" would have a year outside the range")

  without = dates(batch)
  expect without.verdict() == :ambiguous and without.report().lines()[1] == ""
  expect without.survivors == [date_pattern("DD/MM/YY"), date_pattern("YY/MM/DD")]
}

test "a range says which end of eight digits is the year" {
  batch: List<Text> = ["20120304", "20110506"]
  found = dates(batch, years: YearRange(2000, 2030))
  expect shown(found.values()) == ["4 March 2012", "6 May 2011"]
  expect found.survivors == [date_pattern("YYYYMMDD")]
  expect dates(batch).survivors == [date_pattern("DDMMYYYY"), date_pattern("YYYYMMDD")]
}

const around_2000: List<Text> = ["31/12/95", "29/02/00", "01/01/05"]

test "a range can span two centuries" {
  expect shown(dates(around_2000, years: YearRange(1995, 2005)).values())
    == ["31 December 1995", "29 February 2000", "1 January 2005"]
}

test "a range that's too narrow rules out the real convention" {
  (years, index) = each((YearRange(1996, 2005), 0), (YearRange(1995, 2004), 2))
  found = dates(around_2000, years: years)
  expect found.verdict() == :unexplained and found.closest() == date_pattern("DD/MM/YY")
  expect found.bad_entries(date_pattern("DD/MM/YY"))
    == [BadEntry { index, flaw: :year_out_of_range }]
  expect found.report().lines()[1..4]
    == ["Years: {years}", "", "Closest is DD/MM/YY, with 1 bad entry:"]
}

test "a range that's too narrow can leave a wrong convention to settle the batch" {
  expect shown(dates(["25/12/19"], years: YearRange(2020, 2030)).values()) == ["19 December 2025"]
}

test "fiscal years are taken for months, even with a range" {
  expect shown(dates(["2009-10", "2010-11", "2011-12"], years: YearRange(2000, 2030)).values())
    == ["October 2009", "November 2010", "December 2011"]
}

test "a year outside the range counts against the allowance" {
  batch: List<Text> = ["2024-03-04", "9999-12-31", "2024-11-30"]
  found = dates(batch, years: YearRange(2024, 2024))
  expect found.verdict() == :unexplained and found.closest() == date_pattern("YYYY-MM-DD")
  expect shown(dates(batch, allowed_bad: 1, years: found.years).values())
    == ["4 March 2024", "-", "30 November 2024"]
}

test "readings have their century, and choosing one with the same range settles the batch" {
  found = dates(["03/04/24", "05/05/24"], years: YearRange(2020, 2030))
  expect found.verdict() == :ambiguous and found.examples() == [0]
  expect found.survivors == [date_pattern("DD/MM/YY"), date_pattern("MM/DD/YY")]
  expect found.outcomes[1] is :converted(date) and "{date}" == "5 May 2024"
  expect found.report().contains(`#1 "03/04/24" is 3 April 2024 or 4 March 2024`)

  readings = found.readings(0)
  expect shown(readings.map(each => each.value)) == ["3 April 2024", "4 March 2024"]
  march = readings[1].conventions
  expect shown(dates(found.batch, 0, march, found.years).values()) == ["4 March 2024", "5 May 2024"]
  expect shown(dates(found.batch, 0, march).values()) == ["4 March '24", "5 May '24"]
}

test "an entry is disputed if a survivor would put it outside the range" {
  found = dates(
    ["01/01/24"],
    1,
    [date_pattern("DD/MM/YY"), date_pattern("YY/MM/DD")],
    YearRange(2020, 2030),
  )
  expect found.outcomes == [:disputed]
  expect shown(found.readings(0).map(each => each.value)) == ["1 January 2024", "-"]
}

test "a range adds no day or year that wasn't written" {
  expect dates(["03/27"], 0, [date_pattern("MM/YY")], YearRange(2025, 2035)).values()
    == [DateValue { year: :full(2027), month: 3, day: none }]
  expect dates(["25/12"], years: each(YearRange(2020, 2030), YearRange(2024, 2024))).values()
    == [DateValue { year: :unknown, month: 12, day: 25 }]
}

test "29/02 has no year, so it's read even if the range has no leap year" {
  expect shown(dates(["29/02"], years: YearRange(2023, 2023)).values()) == ["29 February"]
}

test "an entry that's bad with no range keeps its reason" {
  convention = date_pattern("DD/MM/YYYY")
  batch: List<Text> = ["28/02/1999", "31/02/1999", "28/13/1999", "28/02/99"]
  found = dates(batch, 0, [convention], YearRange(2020, 2030))
  expect found.bad_entries(convention).map(bad => "{bad.flaw}") == [
    "would have a year outside the range",
    "would have a day that its month doesn't have",
    "would have a month that doesn't exist",
    "doesn't have that form",
  ]
}

test "a range of over a hundred years guesses no century" {
  found = dates(["25/12/24", "25/12/50"], years: YearRange(1920, 2030))
  expect shown(found.values()) == ["25 December '24", "25 December 1950"]
}

test "the report gives the range even if nothing was read" {
  found = dates([each("", "soon")], allowed_bad: 1, years: YearRange(0, 99))
  expect found.report().lines()[1] == "Years: 0 to 99"
}
