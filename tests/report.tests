// What the report says, and how it shows text that came from outside.
import conventions { DateConvention, dates, numbers }
import unicode
import ./helpers { date_pattern }

fn patterns(texts: [Str]) -> List<DateConvention> { texts.map(date_pattern) }

fn four_candidates() -> List<DateConvention> {
  patterns(["DD/MM/YYYY", "MM/DD/YYYY", "YYYY/MM/DD", "YYYY-MM-DD"])
}

test "a settled report shows the bad entries, and what ruled out each convention" {
  found = dates(["03/04/2024", "n/a", "25/04/2024"], 1, four_candidates())
  expect found.report() == """
    Settled: 1 convention explains 3 entries, of which 1 may be bad.

    Surviving:
      DD/MM/YYYY

    Bad under every survivor:
      #2 "n/a"

    Rejected:
      MM/DD/YYYY
        #2 "n/a" doesn't have that form
        #3 "25/04/2024" would have a month that doesn't exist
      YYYY/MM/DD | YYYY-MM-DD
        #1 "03/04/2024" doesn't have that form
        #2 "n/a" doesn't have that form
    """
}

test "an ambiguous report shows an example, and says how many disputes it left out" {
  batch: List<Text> = ["03/04/2024", "25/04/2024", "01/02/2024", "05/05/2024"]
  expect dates(batch, 1, patterns(["DD/MM/YYYY", "MM/DD/YYYY"])).report(max_listed: 2) == """
    Ambiguous: 2 conventions explain 4 entries, of which 1 may be bad.

    Surviving:
      DD/MM/YYYY | MM/DD/YYYY

    To settle it, find out what is meant by:
      #1 "03/04/2024"
        is 3 April 2024 under
          DD/MM/YYYY
        is 4 March 2024 under
          MM/DD/YYYY

    Disputed:
      #1 "03/04/2024" is 3 April 2024 or 4 March 2024
      #2 "25/04/2024" is 25 April 2024 or a bad entry
      and 1 more
    """
}

test "an unexplained report shows the convention that came closest" {
  found = dates(["04/25/2024", "04/26/2024", "02/30/2024"], 0, four_candidates())
  expect found.report() == """
    Unexplained: no convention explains 3 entries, of which 0 may be bad.

    Closest is MM/DD/YYYY, with 1 bad entry:
      #3 "02/30/2024" would have a day that its month doesn't have

    Rejected:
      DD/MM/YYYY
        #1 "04/25/2024" would have a month that doesn't exist
      MM/DD/YYYY
        #3 "02/30/2024" would have a day that its month doesn't have
      YYYY/MM/DD | YYYY-MM-DD
        #1 "04/25/2024" doesn't have that form
    """
}

test "an entry can't add lines to a report or control a terminal" {
  report = numbers(["1\nSettled\u{1b}[2J\"\\"]).report()
  expect report.contains(`#1 "1\u{a}Settled\u{1b}[2J\"\\" doesn't have that form`)
  expect numbers(["\u{7f}\u{9b}\u{2028}\u{202e}"])
    .report()
    .contains(`#1 "\u{7f}\u{9b}\u{2028}\u{202e}"`)
}

test "a report names every candidate, or none if they all survive and read nothing" (
  batch: List<Text>,
  allowed_bad: u8,
) {
  found = numbers(batch, allowed_bad % 3)
  named =
    found.report().lines().flat_map(line => line.trim().split_text(" | ")).map(name => copy name)
  candidates = found.survivors + found.rejected.map(each => each.convention)
  expect conventions.NumberConvention.usual().all(each => candidates.has(each))
  written = batch.count(entry => not unicode.trim(entry).is_empty())
  is_unreadable = 0 < written <= found.allowed_bad
    and candidates.all(each => found.bad_entries(each).size == written)
  for candidate in candidates { expect named.has("{candidate}") == not is_unreadable }
}

test "a report names the usual candidates too, when only those with a unit read anything" {
  report = numbers(["3kr"], allowed_bad: 1).report()
  expect report.starts_with("Ambiguous: 54 conventions explain 1 entry")
  expect report.contains("is a bad entry under\n      -####.## | ")
  expect report.contains("is 3 under\n      -####.##kr | ")
}

test "a report shows every example with all of its readings, however short its lists are" {
  candidates = patterns(["DD/MM/YY", "MM/DD/YY", "YY/MM/DD"])
  expect dates(["03/03/04", "03/04/03"], 0, candidates).report(max_listed: 0) == """
    Ambiguous: 3 conventions explain 2 entries, of which 0 may be bad.

    Surviving:
      DD/MM/YY | MM/DD/YY | YY/MM/DD

    To settle it, find out what is meant by:
      #1 "03/03/04"
        is 3 March '04 under
          DD/MM/YY | MM/DD/YY
        is 4 March '03 under
          YY/MM/DD
      #2 "03/04/03"
        is 3 April '03 under
          DD/MM/YY | YY/MM/DD
        is 4 March '03 under
          MM/DD/YY

    Disputed:
      and 2 more
    """
}

test "an entry that's read in three ways is shown with all three" {
  report = dates(["012012"]).report()
  expect report.contains("    is December 0120 under\n      YYYYMM\n")
  expect report.contains(`#1 "012012" is 20 January '12 or January 2012 or December 0120`)
}

test "each list of entries stops at ten, and says so only if it left some out" {
  (count, ending) = each((10, ""), (11, "and 1 more"))
  good = List<Text>.filled(count, "03/04/2024")
  bad = List<Text>.filled(count, "x")
  (found, title) = each(
    (dates(good), "Disputed:"),
    (dates(bad, count), "Bad under every survivor:"),
    (dates(bad + good, count), "Bad under every survivor:"),
    (dates(bad), "Closest is DD/MM/YYYY, with {count} bad entries:"),
    (dates(bad, count - 1, patterns(["DD/MM"])), "Rejected:\n  DD/MM"),
  )
  section = (found.report().cut_text("{title}\n").1 else "").cut_text("\n\n").0 + ""
  lines = section.lines().map(line => line.trim())
  expect lines.first_items(10).map(line => line.cut(' ').0 + "")
    == List.filled_by(10, n => "#{n + 1}")
  expect lines[10..].join("\n") == ending
}

test "a report says what's wrong with a number, and values() why there are none" {
  expect numbers(["1,25"]).report().contains(`#1 "1,25" would have a grouping mark out of place`)
  expect "{conventions.Unsettled.unexplained}" == "no convention explains the batch"
  expect "{conventions.Unsettled.ambiguous}"
    == "the conventions that explain the batch disagree on some of its entries"
}

test "placeholders at the top of a batch don't hide the entry that ruled a convention out" {
  batch = List<Text>.filled(10, "n/a") + ["03/04/2024", "25/04/2024"]
  report = dates(batch, 10, patterns(["DD/MM/YYYY", "MM/DD/YYYY"])).report()
  expect report.ends_with("""
        #9 "n/a" doesn't have that form
        #12 "25/04/2024" would have a month that doesn't exist
        and 1 more
    """)
}

test "an entry that's bad for an unseen character doesn't look like a good one" {
  expect dates(["\u{feff}25/04/2024"])
    .report()
    .contains(`#1 "\u{feff}25/04/2024" doesn't have that form`)
  expect dates(["25\u{a0}04\u{a0}2024"])
    .report()
    .contains(`#1 "25\u{a0}04\u{a0}2024" doesn't have that form`)
}

// Returns the characters that have one of Unicode's properties.
fn chars_with(property: Str) -> List<Char> {
  ranges = unicode.property_ranges(property) else panic("a known property")
  var chars = List<Char>()
  for range in ranges.chunks(2) {
    for code in range[0]..=range[1] { chars.push(Char.of(u32(code)) else continue) }
  }

  chars
}

fn as_reported(c: Char) -> Text {
  report = dates(["x{c}x"], 0, patterns(["DD/MM"])).report()
  after = report.cut_text("#1 \"x").1 else panic("the entry is listed")
  after.cut_text("x\" doesn't").0
}

test "a report spells out every character that can't be seen, or that passes for a space" {
  for c in chars_with(each("Default_Ignorable_Code_Point", "White_Space", "Control", "Format")) {
    expect as_reported(c) == if c == ' ' { " " } else { "\\u\{{Int(c).hex(1)}}" }
  }
}

test "a report leaves the digits, marks and currency signs of every script as they are" {
  for c in chars_with(each("Number", "Punctuation", "Currency_Symbol", "Math_Symbol")) {
    expect as_reported(c) == if c is '"' | '\\' { "\\{c}" } else { "{c}" }
  }
}

test "a report on a batch in which nothing can be read says so, and names no convention" {
  batch: List<Text> = ["foo", "", "bar"]
  expect each(dates(batch, 2).report(), numbers(batch, 2).report()) == """
    Unexplained: no entry can be read in a batch of 3 entries, of which 2 may be bad.

    Bad under every survivor:
      #1 "foo"
      #3 "bar"
    """
}
