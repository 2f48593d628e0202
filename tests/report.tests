import conventions { DateConvention, dates, numbers }

fn patterns(texts: [Str]) -> List<DateConvention> {
  texts.map(text => DateConvention.read(text) else panic("a valid pattern"))
}

fn four_candidates() -> List<DateConvention> {
  patterns(["DD/MM/YYYY", "MM/DD/YYYY", "YYYY/MM/DD", "YYYY-MM-DD"])
}

test "a settled report shows the bad entries, and what ruled out each convention" {
  found = dates(["03/04/2024", "n/a", "25/04/2024"], 1, four_candidates())
  expect found.report() == """
    Settled: 1 convention explains 3 entries, of which 1 may be bad.

    Surviving:
      DD/MM/YYYY

    Bad under every survivor:
      #2 "n/a"

    Rejected:
      MM/DD/YYYY
        #2 "n/a" doesn't have that form
        #3 "25/04/2024" would have a month that doesn't exist
      YYYY/MM/DD | YYYY-MM-DD
        #1 "03/04/2024" doesn't have that form
        #2 "n/a" doesn't have that form
    """
}

test "an ambiguous report shows an example, and says how many disputes it left out" {
  batch: List<Text> = ["03/04/2024", "25/04/2024", "01/02/2024", "05/05/2024"]
  expect dates(batch, 1, patterns(["DD/MM/YYYY", "MM/DD/YYYY"])).report(max_listed: 2) == """
    Ambiguous: 2 conventions explain 4 entries, of which 1 may be bad.

    Surviving:
      DD/MM/YYYY | MM/DD/YYYY

    To settle it, find out what is meant by:
      #1 "03/04/2024"
        is 3 April 2024 under
          DD/MM/YYYY
        is 4 March 2024 under
          MM/DD/YYYY

    Disputed:
      #1 "03/04/2024" is 3 April 2024 or 4 March 2024
      #2 "25/04/2024" is 25 April 2024 or a bad entry
      and 1 more
    """
}

test "an unexplained report shows the convention that came closest" {
  found = dates(["04/25/2024", "04/26/2024", "02/30/2024"], 0, four_candidates())
  expect found.report() == """
    Unexplained: no convention explains 3 entries, of which 0 may be bad.

    Closest is MM/DD/YYYY, with 1 bad entry:
      #3 "02/30/2024" would have a day that its month doesn't have

    Rejected:
      DD/MM/YYYY
        #1 "04/25/2024" would have a month that doesn't exist
      MM/DD/YYYY
        #3 "02/30/2024" would have a day that its month doesn't have
      YYYY/MM/DD | YYYY-MM-DD
        #1 "04/25/2024" doesn't have that form
    """
}

test "an entry can't add lines to a report or control a terminal" {
  report = numbers(["1\nSettled\u{1b}[2J\"\\"]).report()
  expect report.contains(`#1 "1\u{a}Settled\u{1b}[2J\"\\" doesn't have that form`)
}

test "a report names every candidate" (batch: List<Text>, allowed_bad: u8) {
  found = numbers(batch, allowed_bad % 3)
  named =
    found.report().lines().flat_map(line => line.trim().split_text(" | ")).map(name => copy name)
  for candidate in conventions.NumberConvention.usual() { expect named.has("{candidate}") }
}
