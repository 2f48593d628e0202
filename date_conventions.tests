// How one convention reads one date, and the patterns that name the conventions.
import time
import ./convention { Convention, value_of }
import ./tests/helpers { date_pattern }

fn date(convention: Str, text: Str) -> DateValue { date_pattern(convention).parse(text) }

test "the order of the fields decides the date" {
  expect "{date("DD/MM/YY", "03/04/05")}" == "3 April '05"
  expect "{date("MM/DD/YY", "03/04/05")}" == "4 March '05"
  expect "{date("YY/MM/DD", "03/04/05")}" == "5 April '03"
  expect "{date("DD.MM.YYYY", "3.4.2024")}" == "3 April 2024"
  expect "{date("YYYYMMDD", "20240403")}" == "3 April 2024"
  expect "{date("MM DD", "03 04")}" == "4 March"
  expect "{date("YYYY-MM", "2024-03")}" == "March 2024"
}

test "text of another form is refused" {
  text = each(
    "",
    "03/04",
    "03/04/24",
    "03/04/02024",
    "003/04/2024",
    "03-04-2024",
    "03/04-2024",
    "03//2024",
    "03/04/2024/",
    "03/04/2024 10:00",
    "+3/04/2024",
    "٣/04/2024",
  )
  expect date("DD/MM/YYYY", text) fails :wrong_shape
}

test "a year has exactly the digits of its pattern" {
  expect date(
    "DD/MM/YYYY",
    each("25/04/2", "25/04/20", "25/04/202", "25/04/20245"),
  ) fails :wrong_shape
  expect date("DD/MM/YY", each("25/04/4", "25/04/024", "25/04/2024")) fails :wrong_shape
}

test "with no separator, every field has its full width" {
  expect date("DDMMYYYY", each("3042024", "030420245", "03/42024", "0")) fails :wrong_shape
}

test "a date has to exist" {
  expect date("DD/MM/YYYY", each("01/13/2024", "01/00/2024")) fails :no_such_month
  expect date("MM/YYYY", each("00/2024", "0/2024", "13/2024")) fails :no_such_month
  expect date("DD/MM/YYYY", each("00/01/2024", "32/01/2024", "31/04/2024")) fails :no_such_day
}

test "29 February needs a year that could be a leap year" {
  expect date("DD/MM/YYYY", each("29/02/2024", "29/02/2000")).day == 29
  expect date("DD/MM/YY", each("29/02/24", "29/02/00")).day == 29
  expect date("DD/MM", "29/02").day == 29
  expect date("DD/MM/YYYY", each("29/02/2023", "29/02/1900")) fails :no_such_day
  expect date("DD/MM/YY", "29/02/23") fails :no_such_day
  expect date("DD/MM", "30/02") fails :no_such_day
}

test "no part of a date is guessed" {
  expect date("DD/MM/YYYY", "03/04/2024").to_date() == time.Date.of(2024, 4, 3)
  expect date("DD/MM/YY", "03/04/24").to_date() is none
  expect date("DD/MM", "03/04").to_date_from(1950) is none
  expect date("MM/YYYY", "03/2024").to_date_from(1950) is none
}

test "the caller chooses the century" {
  expect date("DD/MM/YY", "03/04/50").to_date_from(1950) == time.Date.of(1950, 4, 3)
  expect date("DD/MM/YY", "03/04/49").to_date_from(1950) == time.Date.of(2049, 4, 3)
  expect date("DD/MM/YY", "29/02/00").to_date_from(1900) is none
  expect date("DD/MM/YYYY", "03/04/1812").to_date_from(1950) == time.Date.of(1812, 4, 3)
}

fn within(first: Int, last: Int, convention: Str, text: Str) -> Text {
  years = YearRange(first, last) catch _ { panic("a valid range") }
  "{DateConvention.place_within(date_pattern(convention).parse(text), years)}"
}

test "a range includes its first year and its last" {
  expect within(1995, 2005, "MM/YYYY", "01/1995") == "January 1995"
  expect within(1995, 2005, "MM/YYYY", "12/2005") == "December 2005"
  expect within(1995, 2005, "MM/YYYY", each("12/1994", "01/2006")) fails :year_out_of_range
  expect within(1995, 2005, "MM/YY", each("12/94", "01/06")) fails :year_out_of_range
}

test "a range gives a two-digit year its century only if just one fits" {
  expect within(1925, 2024, "DD/MM/YY", "25/12/24") == "25 December 2024"
  expect within(1924, 2023, "DD/MM/YY", "25/12/24") == "25 December 1924"
  expect within(1924, 2024, "DD/MM/YY", "25/12/24") == "25 December '24"
  expect within(1924, 2024, "DD/MM/YY", "25/12/50") == "25 December 1950"
}

test "29 February '00 needs a leap year in the range" {
  expect within(1900, 2100, "DD/MM/YY", "29/02/00") == "29 February 2000"
  expect within(1600, 2000, "DD/MM/YY", "29/02/00") == "29 February '00"
  expect within(each(1601, 1900), 1999, "DD/MM/YY", "29/02/00") fails :no_such_day
  expect within(1901, 1999, "DD/MM/YY", "29/02/00") fails :year_out_of_range
}

test "a pattern needs a month, no field twice and one separator" {
  text = each(
    "",
    "MM",
    "DD/YYYY",
    "DD/MM/DD",
    "MM/DD/MM",
    "YY/MM/YYYY",
    "DD/MM-YYYY",
    "DD/MM/",
    "DDMM/YY",
    "DD/MM/YYY",
    "dd/mm",
  )
  expect DateConvention.read(text) is none
}

test "every usual convention is read back from its pattern" {
  expect DateConvention.usual().size == 48
  for convention in DateConvention.usual() { expect date_pattern("{convention}") == convention }
  for text in ["DDMM", "MMDD"] { expect "{date_pattern(text)}" == text }
}

test "a date that's written in a convention is read back" (written: time.Date, is_padded: Bool) {
  for convention in DateConvention.usual() + [date_pattern("DDMM"), date_pattern("MMDD")] {
    width = if is_padded or convention.separator is :unseparated { 2 } else { 1 }
    text = "{convention}"
      .replace("YYYY", written.year.zero_pad(4))
      .replace("YY", (written.year % 100).zero_pad(2))
      .replace("MM", written.month.zero_pad(width))
      .replace("DD", written.day.zero_pad(width))

    value = convention.parse(text)
    expect value.month == written.month
    expect value.day == if convention.fields.has(:day) { written.day } else { none }
    expect value.year
      == if convention.fields.has(:year) {
        :full(written.year)
      } else if convention.fields.has(:short_year) {
        :short(written.year % 100)
      } else {
        :unknown
      }
  }
}

test "exactly the days of the calendar are read" {
  (year, february) = each((1900, 28), (2000, 29), (2023, 28), (2024, 29))
  lengths = [0, 31, february, 31, 30, 31, 30, 31, 31, 30, 31, 30, 31, 0]
  convention = date_pattern("MM/DD/YYYY")
  for month, length in lengths {
    for day in 0..=99 {
      actual: DateValue? = convention.parse("{month}/{day}/{year}") catch _ { none }
      expect (actual is not none) == (1 <= day <= length)
    }
  }
}

test "no default takes a whole number of up to four digits for a date" {
  usual = DateConvention.usual()
  width = each(1..=4)
  for number in 0..Int(10).pow(width) {
    text = number.zero_pad(width)
    readers = usual.filter(each => value_of(each, text) is not none)
    expect (text, readers) == (text, [])
  }
}
