// The years that a caller says a batch's dates fall in.
import time

// Both years are included.
pub type YearRange { pub readonly first: time.Year, pub readonly last: time.Year }
  where first <= last

pub YearRange is Equal

YearRange is Shown {
  fn text(self) -> Text { "{@first} to {@last}" }
}

pub data InvalidYearRange { first: Int, last: Int }

InvalidYearRange is Shown {
  fn text(self) -> LogLine {
    "{@first} to {@last} isn't a range of years within 0 to 9999"
  }
}

pub fn YearRange.new(first: Int, last: Int) -> YearRange fails InvalidYearRange {
  claim never panics
  claim succeeds == (0 <= first <= last <= 9999)
  claim if succeeds { result.first == first and result.last == last }

  if first < 0 or first > last or last > 9999 { fail InvalidYearRange { first, last } }
  YearRange { first, last }
}
