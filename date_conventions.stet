// The ways to write a date in digits.

part date_grammar

import time
import ./convention { Convention, Flaw }
import ./year_range { YearRange }

pub table DateField | symbol: Str | min_digits: Size | max_digits: Size {
  day               | "DD"        | 1                | 2
  month             | "MM"        | 1                | 2
  year              | "YYYY"      | 4                | 4
  short_year        | "YY"        | 2                | 2
}

pub table Separator | mark: Str {
  slash             | "/"
  dash              | "-"
  dot               | "."
  space             | " "
  unseparated       | ""
}

// One way to write a date, such as DD/MM/YYYY.
pub data DateConvention { fields: List<DateField>, separator: Separator }
  where is_field_order(fields)

// A date has a month, with a day, a year or both.
fn is_field_order(fields: [DateField]) -> Bool {
  fields.size >= 2
    and fields.count(field => field is :month) == 1
    and fields.count(field => field is :day) <= 1
    and fields.count(field => field is :year | :short_year) <= 1
}

DateConvention is Shown {
  fn text(self) -> Text { @fields.map(field => field.symbol).join(@separator.mark) }
}

pub type ShortYear = Int where 0 <= it <= 99
pub type Year = full(time.Year) | short(ShortYear) | unknown

// A date with just the parts that were written, and the century if a range of years decides it.
pub data DateValue { year: Year, month: time.Month, day: time.Day? }

// Spells the month out, since this is shown to people who are unsure of the order.
DateValue is Shown {
  fn text(self) -> Text {
    day = if @day is some(number) { "{number} " } else { "" }
    year = match @year {
      :full(number) => " {number.zero_pad(4)}"
      :short(number) => " '{number.zero_pad(2)}"
      :unknown => ""
    }

    "{day}{time.month_names[@month - 1]}{year}"
  }
}

spec fn DateValue.falls_on(self, date: time.Date) -> Bool {
  @month == date.month and @day == date.day
}

// Returns none unless the day, the month and all of the year are known.
pub fn DateValue.to_date(self) -> time.Date? {
  claim every date: time.Date {
    (result == date) == (@year == :full(date.year) and @falls_on(date))
  }

  :full(year) = @year else return none
  time.Date.of(year, @month, try @day)
}

// Like `to_date`, but puts a two-digit year in the hundred years that begin with `first_year`. That
// can leave no such date, as with 29 February 1900.
pub fn DateValue.to_date_from(self, first_year: time.Year) -> time.Date? {
  claim every date: time.Date {
    (result == date)
      == (@falls_on(date) and match @year {
        :full(year) => date.year == year
        :short(year) => date.year % 100 == year and first_year <= date.year < first_year + 100
        :unknown => false
      })
  }

  :short(year) = @year else return @to_date()
  time.Date.of(first_year + (year - first_year).floor_mod(100), @month, try @day)
}

const digits = ascii_set("0123456789")

pub DateConvention is Convention {
  Value = DateValue

  fn parse(self, text: Str) -> DateValue fails Flaw {
    claim never panics
    claim if succeeds { means(self, text, result) }
    claim every date: DateValue {
      if means(self, text, date) { succeeds and result == date }
    }

    var rest = text.bytes, year = Year.unknown, month = 0, day: Int? = none
    for at, field in @fields {
      invariant (day is not none) == @fields[..at].has(:day)
      invariant (year is :full(_)) == @fields[..at].has(:year)
      invariant (year is :short(_)) == @fields[..at].has(:short_year)
      invariant every date: DateValue {
        spells(text, self, 0, date)
          == (spells(rest, self, at, date)
            and (day is none or date.day == day)
            and (year is :unknown or date.year == year)
            and (not @fields[..at].has(:month) or date.month == month))
      }

      if at > 0 {
        rest = rest.strip_prefix(@separator.mark) else fail Flaw.wrong_shape
      }

      // With no separator, only a field's full width says where it ends.
      width = if @separator is :unseparated { field.max_digits } else { rest.skip(0, digits) }
      if width < field.min_digits or width > min(field.max_digits, rest.size) {
        fail Flaw.wrong_shape
      }

      number = rest[..width].parse_digits(10) else fail Flaw.wrong_shape
      match field {
        :day => day = number
        :month => month = number
        :year => year = :full(number)
        :short_year => year = :short(number)
      }

      rest = rest[width..]
    }

    if not rest.is_empty() { fail Flaw.wrong_shape }
    existing_date(year, month, day)
  }

  // Checks that a date can fall in the range, and gives a two-digit year its century. If several
  // centuries fit, any of them would be a guess, so the year stays as written.
  fn place_within(take date: DateValue, years: YearRange) -> DateValue fails Flaw {
    spec written = old date
    spec is_real = is_on_calendar(written.year, written.month, written.day)

    claim never panics
    claim if is_real {
      succeeds
        == (written.year is :unknown or any year: time.Year { could_fall_in(year, written, years) })
    }

    claim if is_real and succeeds { is_placed(result, written, years) }
    claim (fails :year_out_of_range)
      == (written.year is not :unknown
        and every year: time.Year { not is_inside(year, written.year, years) })

    match date.year {
      :unknown => date
      :full(year) if years.first <= year <= years.last => date
      :full(_) => fail Flaw.year_out_of_range
      :short(ending) => {
        first_inside = years.first + (ending - years.first).floor_mod(100)
        if first_inside > years.last { fail Flaw.year_out_of_range }
        prove is_inside(first_inside, written.year, years)

        // Of the years that end in 00, only every fourth has a 29 February.
        period = if ending == 0 and date.month == 2 and date.day == 29 { 400 } else { 100 }
        earliest = years.first + (ending - years.first).floor_mod(period)
        if earliest > years.last { fail Flaw.no_such_day }
        prove if is_real { could_fall_in(earliest, written, years) }
        if earliest + period <= years.last {
          prove if is_real { could_fall_in(earliest + period, written, years) }
          date
        } else {
          DateValue { ..date, year: :full(earliest) }
        }
      }
    }
  }
}

fn existing_date(year: Year, month: Int, day: Int?) -> DateValue fails Flaw {
  claim succeeds == is_on_calendar(year, month, day)
  claim if succeeds {
    result.year == year and result.month == month and result.day == day
  }

  if month < 1 or month > 12 { fail Flaw.no_such_month }
  number = day else return DateValue { year, month, day: none }

  // 29 February is allowed if any year that fits has one. 2000 was a leap year.
  fitting_year: Int = match year {
    :full(full) => full
    :short(short) => 2000 + short
    :unknown => 2000
  }

  if number < 1 or number > time.days_in_month(fitting_year, month) { fail Flaw.no_such_day }
  DateValue { year, month, day: number }
}

// Reads a pattern such as "DD/MM/YYYY" or "YYMMDD", which is also how a convention prints.
pub DateConvention is FromText {
  fn read(text: Str) -> DateConvention? {
    separator = Separator.all.first_where(each => text.contains(each.mark)) else :unseparated
    var fields = List<DateField>(), rest = text
    while fields.size < 3 and not rest.is_empty() {
      decreases 3 - fields.size

      if not fields.is_empty() { rest = try rest.strip_prefix(separator.mark) }
      field = try DateField.all.first_where(each => rest.starts_with(each.symbol))
      fields.push(field)
      rest = rest.trim_prefix(field.symbol)
    }

    if rest.is_empty() and is_field_order(fields) {
      DateConvention { fields, separator }
    } else {
      none
    }
  }
}

const usual_orders: List<List<DateField>> = [
  [:day, :month, :year],
  [:month, :day, :year],
  [:year, :month, :day],
  [:day, :month, :short_year],
  [:month, :day, :short_year],
  [:short_year, :month, :day],
  [:day, :month],
  [:month, :day],
  [:month, :year],
  [:year, :month],
]

// The candidates that are tried unless the caller gives others. YYYY-DD-MM is left out because it
// would put ISO dates in doubt, and MM/YY and YY/MM because they fit every MM/DD and DD/MM.
// DDMM and MMDD are left out because four bare digits are as likely to be a year or a time of day.
pub fn DateConvention.usual() -> List<DateConvention> {
  var all = Separator.all.flat_map(separator => usual_orders.map(fields => DateConvention {
    fields,
    separator,
  }))

  all.retain(
    each => each.separator is not :unseparated
      or each.fields.any(field => field is :year | :short_year)
  )
  all
}
