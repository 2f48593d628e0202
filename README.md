# conventions
This Stet package works out how a whole batch writes its dates or numbers. It's for programs that import a column of text, such as one from a bank statement, without being told its format.

`03/04` could be March or April, and `1,250` could be large or small, but the other entries of the same column often say which. A *convention* is one way to write them, such as `DD/MM/YYYY` or `-#,###.##`. The package tries each candidate convention on the batch, and keeps those that explain it. You get the converted values, or else the surviving conventions and the entries that would settle the matter.

## A first program
In your own Stet project, run `stet add PATH/TO/THIS/FOLDER local/conventions`. Then save this as src/main.stet:

```stet
import local/conventions

fn main() {
  // The second entry shows that the comma is the decimal mark, so 1,250 is one and a quarter.
  amounts = conventions.numbers(["1,250", "(2.400,50)", ""])
  for value in amounts.values() {  // This fails unless the batch is settled.
    if value is some(amount) { Console.print("{amount}") }
  }

  // Nothing here shows whether the day or the month comes first.
  dates = conventions.dates(["03/04/2024", "05/05/2024"])
  Console.print("The dates are {dates.verdict().name}.")
  for index in dates.examples() {
    for reading in dates.readings(index) {
      if reading.value is some(date) {
        Console.print("{dates.batch[index]} is {date} under {reading.conventions[0]}.")
      }
    }
  }
}
```

`stet run src/main.stet` prints:

```text
1.25
-2400.5
The dates are ambiguous.
03/04/2024 is 3 April 2024 under DD/MM/YYYY.
03/04/2024 is 4 March 2024 under MM/DD/YYYY.
```

To see a full report, and how to settle a batch by answering such a question, run `stet run demo/main.stet` in this folder.

## The calls
`dates(batch, allowed_bad, candidates, years)` and `numbers(batch, allowed_bad, candidates)` take a `List<Text>`, and return `Findings`. You only have to pass the batch.

An entry that a convention can't read is a *bad* one for it. A convention survives if it has no more bad entries than `allowed_bad`, which is 0 by default. Whitespace around an entry is ignored, and an entry with nothing else is blank and doesn't count. A placeholder such as `-`, `n/a` or `NULL` isn't blank, so it counts against the allowance. Month names, times of day and exponents aren't read, so an entry that has one is bad too.

Indexes start at 0, though the report numbers entries from 1.

| In `Findings` | What it is |
|-|-|
| `verdict()` | `:settled` if the survivors agree on every entry, `:ambiguous` if they don't, or `:unexplained` if there are none, or if the batch isn't all blank and none of them can read any entry |
| `values()` | A value for each entry, with none for a blank or a bad one. It fails unless the batch is settled |
| `outcomes` | For each entry, `:converted(value)`, `:disputed`, `:bad` or `:blank`. An ambiguous batch still converts what its survivors agree on |
| `unit()` | The unit that the converted entries carry, such as `$`, or none if none carries one. The report has it on its second line |
| `years` | The range of years that you gave, or none. The report has it on its second line |
| `survivors` | The conventions whose bad entries are within the allowance |
| `rejected` | The others, each with the entries that it was `ruled_out_by`: its first bad ones, one more than were allowed |
| `disputed()`, `bad()` | The indexes of the entries with that outcome |
| `examples()` | The indexes of a few disputed entries. Knowing what they mean leaves nothing in dispute |
| `readings(index)` | Each way that the survivors read an entry. Pass the right one's `conventions` as the `candidates` of a new call, with the same `allowed_bad` and `years` |
| `bad_entries(convention)` | Every entry that a convention can't read, and why |
| `closest()` | The rejected convention with the fewest bad entries, or the first of a tie. It's none if nothing was rejected |
| `report(max_listed)` | A summary for a person to read. It shows every example, and each other list of entries stops at `max_listed`, which is 10 by default |

Keep `allowed_bad` small. The more you allow, the more entries it takes to rule a convention out. An entry is disputed if one survivor reads it and another takes it for a bad one, so negative amounts stay in dispute if there are no more of them than the allowance. If you allow as many as there are entries, nothing is ruled out. A batch in which nothing can be read is then unexplained, though every candidate survives it.

A convention prints as a pattern, and `DateConvention.read("YYYY-DD-MM")` or `NumberConvention.read("(#.###,##)")` makes one from its pattern. If you pass candidates, they're the only ones tried. `usual()` on either type lists the defaults.

## Where a value can be wrong with no warning
The package sees only the text, and can only choose among its candidates. If the real convention isn't one of them, or has more bad entries than you allowed, the batch may settle under a wrong one. These are the known ways to get a value that the writer didn't mean.

**Dates**
- A card expiry is taken for a day and a month, even with a range of years. So `03/27` is 27 March, unless you pass `MM/YY`.
- A fiscal year is taken for a month. So `2009-10` is October 2009.
- A range of years that's too narrow can rule out the real convention. With 2020 to 2030, `25/12/19` settles as 19 December 2025, even if it was written for Christmas 2019. If you're unsure, make the range wider.

**Signs**
- A plus that means "at least" is taken for a sign. In the batch `10,000+`, `500+`, `1,000,000+`, the first is read as exactly 10,000.
- On a statement that marks only CR, it's the CR style that keeps debits and credits apart. Under `#,###.## CR`, the batch `500.00`, `20.00 CR` settles as 500 and -20. Under `#,###.## DR` it settles as 500 and 20, so the debit and the credit have the same sign.
- A unit never makes a value negative, and marks for a debit such as `D` and `DB` can't be told from units. If you pass the unit `DB`, then `500.00 DB` is a positive 500.

**Units**
- A ledger that names each section's currency only once can settle in one currency, if the allowance excuses the other's line. With 1 allowed, `€1.250,00`, `2.500`, `3.100`, `$1,250.00`, `80.00`, `$300.00` settles in dollars, and the €2,500 becomes $2.50.
- A unit never scales a value, so `4.5%` is 4.5. The `k` of `5k` can't be told from a currency, so if you pass the unit `k`, the batch `5k`, `300` settles as 5 and 300.
- A unit is only what was written. `$` doesn't tell which dollar is meant, nor `kr` which crown.

## Dates
A date is written in digits, which are separated by `/`, `-`, `.`, a space or nothing. There are 48 default conventions, which have these orders with each separator:
- Day-month-year, month-day-year and year-month-day, with a year of four digits or two.
- A day and a month in either order, but only if they have a separator.
- A month and a four-digit year in either order.

`DDMM`, `MMDD`, `MM/YY`, `YY/MM` and `YYYY-DD-MM` are only tried if you pass them. So by default, `2010` and `0930` are bad entries.

A `DateValue` has just the parts that were written, and the century if a range gave it one. `to_date()` gives a `time.Date` if it's complete. `to_date_from(1950)` also puts a year that still has two digits between 1950 and 2049.

### A range of years
`01/05/24` could be 1 May '24 or 24 May '01. If you know which years a column covers, say so. These lines print `1 May 2024` and `25 December 2024`:

```stet
years = conventions.YearRange(2020, 2030)
for value in conventions.dates(["01/05/24", "25/12/24"], years: years).values() {
  if value is some(date) { Console.print("{date}") }
}
```

Both years are included. `YearRange` fails with `InvalidYearRange` if either is outside 0 to 9999, or if the first is after the last.

An entry that a convention would put in another year is a bad one, which "would have a year outside the range", and it counts against the allowance. An entry that's bad with no range keeps its reason. A convention with no year, such as `DD/MM`, reads as it does with no range.

A two-digit year is inside if a year of the range ends in those digits, and it takes its century from that year. In a range of over a hundred years several may fit, and then none is guessed. With 1920 to 2030, `50` is 1950, while `24` stays '24.

## Numbers
A number has a point or a comma as its decimal mark. Its digits are grouped by commas, points, spaces or apostrophes, in the Indian way (`12,34,567`) or not at all, which makes nine pairs of marks. A negative is written as `-5`, `5-` or `(5)`. Each pair with each of those three styles makes the *usual* 27 conventions.

A decimal mark needs a digit after it. So `.5` and `5,00-` are numbers, while `5.` and the round price `5,-` are bad entries. A value is an exact `decimal.Unbounded`, which has `to<Usd>()`, `int()` and `float()`.

### CR and DR
CR or DR may trail an amount, in any letter case, as its one sign. That makes two more styles, and so 45 conventions in all. Under `#,###.## DR`, DR is negative and CR is positive, and under `#,###.## CR` it's the reverse. An unsigned entry is positive under both. Nothing in a batch can tell the two apart, so signed amounts other than zero are disputed until you pass the one that you mean.

### Units
A convention may have one unit, before or after its digits, as in `-$#,###.##`, `(#.###,##€)` and `-####.##%`. Units match exactly, in letter case too. The sign may be inside or outside the unit, with or without space, as in `-$5`, `$-5`, `$(5)` and `5- €`.

An entry may leave its unit out, unless the unit is *required*. That's any unit that has `%`, `％`, `٪`, `‰`, `‱` or `¢` in it.

A decimal mark may directly follow a unit only if that ends in `$`, `£` or `€`. So `$.50` is a half, while `kr.500` and `₹.500` are bad entries, unless you pass the unit `kr.` or `₹.`. With a space or a sign between, as in `₹ .50` and `₹-.50`, the mark is read.

The *known* units are `$ € £ ¥ ₹ R$ kr zł USD EUR GBP CHF JPY INR CAD AUD %`. An entry that would be read but for another known unit "has a different unit".

For any unit, a call such as `NumberConvention.with_unit("Kč")` gives its 90 conventions to pass: the 45 with it before the digits, and then the 45 with it after. It fails with `InvalidUnit` in these cases, and a pattern can't have such a unit either:
- The unit is empty, or begins with a point.
- It's CR or DR in any letter case, once its points are left out.
- It has a digit 0 to 9, whitespace, a dash (U+2010 to U+2015, or U+FF0D) or any of `#+-−(),'’`.

### The default candidates
If you pass no candidates, `numbers` tries these, in order:
1. It always tries the usual 27.
2. If some entry is a number signed by CR or DR, it adds 18 more: each pair of marks with DR, and then with CR.
3. It tries all of those again for each known unit and side with which some entry is a number, in order of first appearance. A heading such as `USD` adds nothing.

## What's proved, and what's tested
The compiler proves the rules in the next three lists for every input, in each call that returns. That a call never panics is proved only where a rule says so.

**Reading one entry**
- An entry is blank exactly when it has nothing but whitespace. Any other is trimmed, and read by the convention's `parse`, which never panics.
- Text is read as a date exactly when it has the convention's fields, in order, with their widths and its separator, and the calendar has such a date. The value has those parts and no others. date_grammar.stet has the full rule.
- `to_date` gives a date exactly when the value has a day and a full year. `to_date_from` adds only the century that the caller chose.
- Text is read as a number exactly when it has a digit, and its sign, unit, grouping and decimal mark fit the convention. Any unit but a required one may be left out. A decimal mark needs a digit after it, and can directly follow a unit only if that ends in `$`, `£` or `€`. number_grammar.stet has the full rule.
- A number keeps its sign and all of its digits, in order and on the same side of the decimal mark.

**The batch**
- A candidate survives exactly when its bad entries are within the allowance. Every other candidate is listed as rejected, with its first bad entries, one more than the allowance.
- An entry is converted exactly when there are survivors and they all read it as the same value.
- `values()` succeeds exactly when the batch is settled, and gives what the survivors read. That's at least one value, unless the batch is empty or all blank.
- No value is wrong and no good entry is called bad, **if** the batch's real convention is a candidate and its bad entries are within the allowance. Otherwise a batch can settle under a wrong convention.
- If you pass no candidates, `numbers` tries every convention that has no unit, CR or DR, and those are just what `NumberConvention.usual()` lists. Which others it tries, and which `dates` tries, is only tested.
- Units aren't mixed: each converted entry has no unit or the one that `unit()` gives, and `unit()` gives one only if a converted entry has it. If survivors differ on an entry's unit, the first one's counts.
- If a survivor's unit is required, as `%` and `¢` are, every converted entry has that unit.
- If you pass no candidates, an amount signed by CR or DR is converted only if it's zero.
- The examples are disputed entries, and survivors that agree on all of them agree on the whole batch.
- `verdict()`, `disputed()`, `bad()`, `readings`, `bad_entries` and `closest()` give what the table above says, with nothing left out. Only a candidate that you pass twice is listed twice.

**A range of years**
- `YearRange` refuses just the ranges described above, and never panics.
- No converted date has a year outside the range. A year keeps two digits only if the range is over a hundred years long.
- A converted date is what its entry spells under every survivor. A two-digit year gains a century exactly when the date could fall in just one year of the range, and nothing else is added.
- A date with a year is read exactly when it could fall in a year of the range. It "would have a year outside the range" exactly when no year of the range matches its four digits, or ends in its two.
- A range changes nothing for a convention with no year, and an entry that's bad without a range keeps its reason.
- The rules for the batch hold with a range too. But a correct date outside the range counts as a bad entry, so more of those than the allowance rule out the real convention.

**Where the proofs stop.** They take as given that `unicode.trim` removes just the whitespace at each end, and that `Unbounded.read` keeps the value of the digits that it's given. They don't say which pattern names which convention. Nor do they say which reason a bad entry gets, except for a year outside the range.

**Only tested**
- The points just above are tested by comparing both readers with plain models that start from the pattern, on text that they should refuse as well as read.
  - For dates, that covers all 90 conventions, with the reasons for bad entries, and each order of their fields under 105 ranges.
  - For numbers, it covers all 45 conventions with no unit, and 70 with units, some of which look like CR or DR. It also finds that no text has two values under one convention. The reason for a bad number is checked by examples.
- Tests name each of the 48 default conventions for dates and the usual 27 for numbers. Another checks that no default reads four bare digits as a date.
- Tests check which candidates a batch's units, CR and DR add, and in what order. They also check what `with_unit` gives, and which units it refuses.
- A test checks that a batch with no unit, CR or DR gets the findings and the report of the usual 27.
- Tests check that an entry with a decimal mark directly after its unit gives no number, except after `$`, `£` or `€`. They use entries as they're written, and units that end in any character. What's proved is that the reader follows the grammar, which has that rule.
- When a batch has several units, the entries that are picked as examples are compared with a plain model.
- The report is only tested. So are how a value prints, whether a failure of `values()` is `:ambiguous` or `:unexplained`, and that there are fewer examples than survivors.

Two things are checked at run time: that `readings` is given an index in the batch, and that a convention which you build makes sense.

## How long it takes
These times are for a million entries with their report, in an optimized program such as `stet build` makes. `stet run` and `stet test --scripts` don't optimize, and take about five times as long. When nothing survives, the report has to find the `closest()` convention, which is usually most of the time.

| The batch | About |
|-|-|
| Dates, with a range or without, or amounts that leave few survivors | 0.1 to 2 s |
| Amounts that leave many, such as plain integers or `1,250`, with 16 of `n/a` allowed as bad | 4 to 5 s |
| The same, with 16 stray currencies in place of those | 5 s |
| Dollars with one `n/a`, so that nothing survives | 5 s |
| The 16 known currencies in turn, so that nothing survives | 7 s |
| Round prices such as `€ 5,-`, which are all bad | 2 s |
| Bad entries that look like an amount until their digits are read, such as `€ 1,2,3` | 7 s |

The scripts in test/ and slow/ time all but the last. Those in slow/ fail if stray or mixed currencies take over three times as long as the row above them. To time one as the table does, run `stet build slow/mixed_currencies.stet`, and then `tmp/mixed_currencies`.

## Working on the package
SPEC.md is the owner's brief, and NOTES.md has the rules that must always hold, and the finer ones that this page leaves out. A change has to pass `stet prove --thorough`, and then `stet test --thorough --scripts`.

| To find | Read |
|-|-|
| The public calls | conventions.stet, and then findings.stet and report.stet |
| What dates and numbers have in common | convention.stet |
| Which candidates survive | elimination.stet and bad_entries.stet |
| Which entries are converted, and which are the examples | conversion.stet and disputes.stet |
| The shortcut that keeps a batch with many units quick | families.stet, and then family_memo.stet |
| Dates | date_conventions.stet and year_range.stet |
| The conventions for numbers, and their patterns | number_conventions.stet and number_lists.stet |
| How a number is read | number_reader.stet, units.stet and cr_and_dr.stet |
| How a batch's units add candidates | number_candidates.stet and markings.stet |
| The rules that the readers are proved to follow | date_grammar.stet and number_grammar.stet |
| The harm that's proved never to happen | proved.stet, with the lemmas about numbers in proofs/ |

The grammars, the spec functions and the tests' models restate the code on purpose, as does the tests' list of known units. Don't merge one with what it checks, or a single slip would change both.

| A new test of | Goes in | And is run by |
|-|-|-|
| One module, or a plain rule for a batch | The .tests file beside that module, or conventions.tests | `stet test` |
| A topic, such as units, years or the report, or a comparison with a model | That topic's file in tests/, whose first line says what it covers | `stet test` |
| A large batch, or its speed | A script in test/ | `stet test --scripts` |
| The same, if it takes over a minute unoptimized | A script in slow/ | You, before you finish a change |

The helpers that tests share are in tests/helpers.tests, and their list of known units is in tests/known_units.stet.
