// What it means for text to be a date. The reader is proved against this, so the widths, the marks
// and the calendar are stated again here, and mustn't be taken from the reader's tables.

part of date_conventions

// Says that the text is a way to write the date, which exists and has no part that wasn't written.
pub spec fn means(convention: DateConvention, text: [u8], date: DateValue) -> Bool {
  spells(text, convention, 0, date)
    and is_on_calendar(date.year, date.month, date.day)
    and (date.day is none or convention.fields.has(:day))
    and (date.year is :unknown
      or convention.fields.has(:year)
      or convention.fields.has(:short_year))
}

// Says that the text is the date's fields from `at` on, with a separator before all but field 0.
spec fn spells(text: [u8], convention: DateConvention, at: Int, date: DateValue) -> Bool {
  decreases convention.fields.size - at

  field = convention.fields.get(at) else return text.size == 0
  rest =
    text.strip_prefix(if at > 0 { mark_of(convention.separator) } else { [] }) else return false
  any width in 1..rest.size + 1 {
    can_have_width(field, convention.separator, width)
      and (every byte in rest[..width] { '0' <= byte <= '9' })
      and part_of(date, field) == value_of_digits(rest[..width], 10)
      and spells(rest[width..], convention, at + 1, date)
  }
}

spec fn mark_of(separator: Separator) -> [u8] {
  match separator {
    :slash => ['/']
    :dash => ['-']
    :dot => ['.']
    :space => [' ']
    :unseparated => []
  }
}

spec fn can_have_width(field: DateField, separator: Separator, width: Int) -> Bool {
  match field {
    :day | :month => width == 2 or (width == 1 and separator is not :unseparated)
    :year => width == 4
    :short_year => width == 2
  }
}

spec fn part_of(date: DateValue, field: DateField) -> Int? {
  match field {
    :day => date.day
    :month => date.month
    :year => if date.year is :full(number) { number } else { none }
    :short_year => if date.year is :short(number) { number } else { none }
  }
}

spec fn is_on_calendar(year: Year, month: Int, day: Int?) -> Bool {
  could_be_leap = match year {
    :full(number) => number % 400 == 0 or (number % 4 == 0 and number % 100 != 0)
    :short(number) => number % 4 == 0
    :unknown => true
  }

  last_day = match month {
    2 => if could_be_leap { 29 } else { 28 }
    4 | 6 | 9 | 11 => 30
    else => 31
  }

  1 <= month <= 12 and 1 <= (day else 1) <= last_day
}

// Says that the year is in the range, and is the one that was written or ends in its two digits.
pub spec fn is_inside(year: Int, written: Year, years: YearRange) -> Bool {
  years.first <= year <= years.last and match written {
    :full(number) => year == number
    :short(ending) => year % 100 == ending
    :unknown => false
  }
}

// Says the same of the date's year, and that the calendar has the date in that year.
pub spec fn could_fall_in(year: time.Year, date: DateValue, years: YearRange) -> Bool {
  is_inside(year, date.year, years) and is_on_calendar(:full(year), date.month, date.day)
}

// Says that `placed` is what was written, with a full year if just one of the range could be meant.
pub spec fn is_placed(placed: DateValue, written: DateValue, years: YearRange) -> Bool {
  placed.month == written.month and placed.day == written.day and match placed.year {
    :full(year) => every other: time.Year {
      could_fall_in(other, written, years) == (other == year)
    }
    :short(_) => placed.year == written.year and any earlier: time.Year {
      could_fall_in(earlier, written, years)
        and any later: time.Year { could_fall_in(later, written, years) and earlier < later }
    }
    :unknown => written.year is :unknown
  }
}
