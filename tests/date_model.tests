// Compares the reader of dates with a plain model, on what it refuses as well as what it reads. The
// model works from a convention's pattern, and shares no code or table with the reader.
import conventions { Convention, DateConvention, DateValue, Flaw, Year, YearRange }
import time
import ./helpers { date_pattern }

type Answer = date(DateValue) | refused(Flaw)

// Every order that a convention can have, and not just the default ones.
const orders: List<Text> = [
  "DD/MM", "MM/DD", "MM/YY", "YY/MM", "MM/YYYY", "YYYY/MM", "DD/MM/YY", "DD/YY/MM", "MM/DD/YY",
  "MM/YY/DD", "YY/DD/MM", "YY/MM/DD", "DD/MM/YYYY", "DD/YYYY/MM", "MM/DD/YYYY", "MM/YYYY/DD",
  "YYYY/DD/MM", "YYYY/MM/DD",
]

const marks: List<Text> = ["/", "-", ".", " ", ""]

// Returns the text of each field, if the date has the form of the pattern.
fn fields_of(text: Str, symbols: [Str], mark: Str) -> List<Str>? {
  var parts = List<Str>(), rest = text
  if mark.is_empty() {
    for symbol in symbols {
      parts.push(try rest.slice(0, symbol.size))
      rest = rest[symbol.size..]
    }
  } else {
    parts = text.split_text(mark)
  }

  if parts.size != symbols.size or parts.join(mark) != text { return none }
  for at, part in parts {
    may_be_short = symbols[at] is "DD" | "MM"
    if part.size != symbols[at].size and not (may_be_short and part.size == 1) { return none }
    if not part.bytes.all(byte => byte.is_digit()) { return none }
  }

  parts
}

fn model(text: Str, order: Str, mark: Str) -> Answer {
  symbols = order.split_text("/")
  parts = fields_of(text, symbols, mark) else return :refused(:wrong_shape)
  var written = Map<Text, Int>()
  for at, part in parts {
    written[symbols[at]] = part.to_int() else panic("it's all digits")
  }

  var year = Year.unknown, could_be_leap = true
  if written.get("YYYY") is some(full) {
    year = :full(full)
    could_be_leap = full % 400 == 0 or (full % 4 == 0 and full % 100 != 0)
  } else if written.get("YY") is some(short) {
    year = :short(short)
    could_be_leap = short % 4 == 0
  }

  month = written.get("MM") else panic("every order has a month")
  lengths = [31, if could_be_leap { 29 } else { 28 }, 31, 30, 31, 30, 31, 31, 30, 31, 30, 31]
  length = lengths.get(month - 1) else return :refused(:no_such_month)
  day = written.get("DD") else return :date(DateValue { year, month, day: none })
  if 1 <= day <= length { :date(DateValue { year, month, day }) } else { :refused(:no_such_day) }
}

fn expect_as_model(texts: [Text], order: Str, mark: Str) {
  convention = date_pattern(order.replace("/", mark))
  for text in texts {
    actual = Answer.date(convention.parse(text)) catch flaw { Answer.refused(flaw) }
    expect (convention, text, actual) == (convention, text, model(text, order, mark))
  }
}

// These have every width from none to five, and lie on each side of a field's limits.
const field_texts: List<Text> = [
  "", "0", "2", "00", "02", "04", "12", "13", "23", "29", "30", "31", "32", "002", "202", "0000",
  "1900", "2000", "2023", "9999", "02024",
]

test "fields of every width and size are read as the model reads them" {
  mark = each(marks)
  pairs = field_texts.flat_map(first => field_texts.map(second => "{first}{mark}{second}"))
  triples = pairs.flat_map(pair => field_texts.map(third => "{pair}{mark}{third}"))
  for order in orders { expect_as_model(field_texts + pairs + triples, order, mark) }
}

test "a date with any one character added, changed or dropped is read as the model reads it" {
  mark = each(marks)
  strays = List.filled_by(128, code => "{Char(u8(code))}") + ["", "\u{a0}", "\u{2013}", "٣", "３"]
  for order in orders {
    good = order.replace("YY", "20").replace("MM", "11").replace("DD", "25").replace("/", mark)
    for at in 0..=good.size {
      for dropped in 0..=min(1, good.size - at) {
        texts = strays.map(stray => "{good[..at]}{stray}{good[at + dropped..]}")
        expect_as_model(texts, order, mark)
      }
    }
  }
}

// Tries each year of the range in turn.
fn model_within(text: Str, order: Str, first: Int, last: Int) -> Answer {
  answer = model(text, order, "/")
  :date(date) = answer else return answer
  if date.year is :unknown { return answer }

  var fitting = List<Int>()
  for year in first..=last {
    if date.year == :full(year) or date.year == :short(year % 100) { fitting.push(year) }
  }

  if fitting.is_empty() { return :refused(:year_out_of_range) }
  fitting.retain(year => time.Date.of(year, date.month, date.day else 1) is not none)
  match fitting {
    [] => :refused(:no_such_day)
    [year] => :date(DateValue { ..date, year: :full(year) })
    else => answer
  }
}

const range_ends = [0, 99, 100, 1601, 1900, 1901, 1924, 1999, 2000, 2023, 2024, 2300, 9900, 9999]

test "within a range, dates are read as the model reads them" {
  order = each(orders)
  convention = date_pattern(order)
  var texts = Set<Text>()
  for year in ["0000", "0024", "1900", "1999", "2000", "2001", "2023", "2024", "9999", "20xx"] {
    for (day, month) in [("28", "02"), ("29", "02"), ("30", "02"), ("29", "03"), ("01", "13")] {
      dated = order.replace("YYYY", year).replace("YY", year[2..])
      texts.add(dated.replace("MM", month).replace("DD", day))
    }
  }

  for at, first in range_ends {
    for last in range_ends[at..] {
      years = YearRange(first, last)
      for text in texts {
        actual = Answer.date(
          DateConvention.place_within(convention.parse(text), years)
        ) catch flaw {
          Answer.refused(flaw)
        }

        expect (years, text, actual) == (years, text, model_within(text, order, first, last))
      }
    }
  }
}
