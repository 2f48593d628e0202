# conventions
Works out how a whole batch writes its dates or numbers. `03/04` could be March or April, and `1,250` could be large or small, but the other values of the same field often say which. This package tries each candidate convention on the batch, and keeps those that explain it. You get the converted values, or the remaining candidates and the entries that would settle the matter.

Add it to a Stet project with `stet add PATH/TO/THIS/FOLDER local/conventions`.

```stet
import local/conventions

fn main() {
  amounts = conventions.numbers(["1,250", "(2.400,50)", ""])
  for value in amounts.values() {  // This fails unless the batch is settled.
    if value is some(amount) { Console.print("{amount}") }  // 1.25, and then -2400.5
  }

  dates = conventions.dates(["03/04/2024", "05/05/2024"])
  if dates.verdict() is not :settled { Console.print(dates.report()) }
}
```
The report says that DD/MM/YYYY and MM/DD/YYYY both survive, and asks what `03/04/2024` means. demo/main.stet goes on to answer such a question.

## The calls
`dates(batch, allowed_bad, candidates, years)` and `numbers(batch, allowed_bad, candidates)` take a `List<Text>`, and return `Findings`. A convention survives if it can read all but `allowed_bad` of the entries, which is 0 by default. Blank entries don't count, and whitespace around an entry is ignored. Indexes start at 0, though the report numbers entries from 1.

| In `Findings` | What it is |
|-|-|
| `verdict()` | `:settled` if the survivors agree on every entry, `:ambiguous` if they don't, or `:unexplained` if there are none, or if the batch isn't all blank and none of them can read any entry |
| `values()` | A value for each entry, with none for a blank or a bad one. It fails unless the batch is settled |
| `outcomes` | For each entry, `:converted(value)`, `:disputed`, `:bad` or `:blank`. An ambiguous batch still converts what its survivors agree on |
| `unit()` | The unit that the converted entries carry, such as `$`, or none if none carries one. The report has it on its second line |
| `years` | The range of years that you gave, or none. The report has it on its second line |
| `survivors` | The conventions whose bad entries are within the allowance |
| `rejected` | The others, each with the entries that it was `ruled_out_by`: its first bad ones, one more than were allowed |
| `disputed()`, `bad()` | The indexes of the entries with that outcome |
| `examples()` | The indexes of a few disputed entries. Knowing what they mean leaves nothing in dispute |
| `readings(index)` | Each way that the survivors read an entry. Pass the right one's `conventions` as the `candidates` of a new call, with the same `allowed_bad` and `years` |
| `bad_entries(convention)` | Every entry that a convention can't read, and why |
| `closest()` | The rejected convention with the fewest bad entries, or the first of a tie. It's none if nothing was rejected |
| `report(max_listed)` | A summary for a person to read. It shows every example, and each other list of entries stops at `max_listed`, which is 10 by default |

Keep `allowed_bad` small. The more you allow, the more entries it takes to rule a convention out, and an entry is disputed if one survivor reads it and another takes it for a bad one. If you allow as many as there are entries, nothing is ruled out. A batch in which nothing can be read is then unexplained, though every candidate survives it.

## A range of years
`01/05/24` could be 1 May '24 or 24 May '01. If you know which years a column covers, say so:

```stet
years = conventions.YearRange(2020, 2030)
for value in conventions.dates(["01/05/24", "25/12/24"], years: years).values() {
  if value is some(date) { Console.print("{date}") }  // 1 May 2024, and then 25 December 2024
}
```
Both years are included. `YearRange` fails with `InvalidYearRange` if either is outside 0 to 9999, or if the first is after the last.
- An entry that a convention would put in another year is a bad one, which "would have a year outside the range". It counts against the allowance. An entry that's bad with no range keeps its reason.
- A two-digit year is inside if a year of the range ends in those digits, and takes its century from that year. In a range of over a hundred years several may fit, and then none is guessed: with 1920 to 2030, `50` is 1950, while `24` stays '24.
- A convention with no year, such as DD/MM, reads as it does with no range.

**A range that's too narrow can rule out the real convention.** The batch may then be unexplained, or it may settle under a wrong one with no warning. With 2020 to 2030, `25/12/19` settles as 19 December 2025, even if it was written for Christmas 2019. So if you're unsure, make the range wider.

## The candidates
A convention prints as a pattern, and `DateConvention.read("YYYY-DD-MM")` or `NumberConvention.read("(#.###,##)")` makes one from its pattern. `usual()` on either type lists the defaults, to which a batch of numbers can add. Candidates that you pass are the only ones tried.

**Dates** are in digits, separated by `/`, `-`, `.`, a space or nothing. The default orders are day-month-year, month-day-year and year-month-day, with four- or two-digit years; day and month in either order, if they have a separator; and month and four-digit year in either order. **DDMM, MMDD, MM/YY, YY/MM and YYYY-DD-MM are only tried if you pass them.** So by default `2010` and `0930` are bad entries, and the card expiry `03/27` is 27 March, with no warning.

A `DateValue` has just the parts that were written, and the century if a range gave it one. `to_date()` gives a `time.Date` if it's complete, and `to_date_from(1950)` also puts a year that still has two digits between 1950 and 2049.

**Numbers** have a point or a comma as the decimal mark. They're grouped by commas, points, spaces or apostrophes, in the Indian way (`12,34,567`) or not at all. Negatives are `-5`, `5-` or `(5)`. A decimal mark needs a digit after it, so `.5` and `5,00-` are numbers, while `5.` and the round price `5,-` are bad entries. A value is an exact `decimal.Unbounded`, which has `to<Usd>()`, `int()` and `float()`.

**Units.** A number convention may have one unit, before or after its digits, as in `-$#,###.##`, `(#.###,##€)` and `-####.##%`.
- The sign may be inside or outside the unit, with or without space: `-$5`, `$-5`, `$(5)`, `5- €`. Units match exactly, in letter case too.
- A unit never scales a value, so `4.5%` is 4.5.
- An entry may leave its unit out, unless that's a fraction: a unit that has any of `%`, `％`, `٪`, `‰`, `‱` and `¢` in it. **The `k` of `5k` can't be told from a currency,** so under the unit `k`, the batch `5k`, `300` settles as 5 and 300, with no warning.
- A decimal mark may directly follow a unit only if that ends in `$`, `£` or `€`. So `$.50` is a half, while `kr.500` and `₹.500` are bad entries, unless you pass the unit `kr.` or `₹.`. With a space or a sign between, as in `₹ .50` and `₹-.50`, the mark is read.
- **A unit never makes a value negative.** Marks for a debit such as `D` and `DB` can't be told from units, so under the unit `DB`, `500.00 DB` is a positive 500.
- A unit is only what was written. **`$` doesn't tell which dollar,** nor `kr` which crown.
- An entry that would be read but for another known unit "has a different unit".

The known units are `$ € £ ¥ ₹ R$ kr zł USD EUR GBP CHF JPY INR CAD AUD %`. For any unit, `NumberConvention.with_unit("Kč")` gives its 90 conventions to pass: the 45 with it before, and then after. It fails with `InvalidUnit` if the unit is empty, is CR or DR in any letter case once its points are left out, begins with a point, or has a digit 0 to 9, whitespace, a dash (U+2010 to U+2015, or U+FF0D) or any of `#+-−(),'’`. A pattern can't have such a unit either.

**CR and DR** trail an amount, in any letter case, as its one sign. Under `#,###.## DR`, DR is negative and CR positive, and under `#,###.## CR` it's the reverse. An unsigned entry is positive. Nothing in a batch can tell the two apart, so such amounts, except zero, are disputed until you pass the one that you mean.

**If you pass no candidates,** `numbers` tries these, in order:
1. The usual 27.
2. If some entry is a number signed by CR or DR, 18 more: each pair of marks with DR, and then with CR.
3. All of the above again for each known unit and side with which some entry is a number, in order of first appearance. A heading such as `USD` adds nothing.

Month names, times of day and exponents aren't read, so an entry that has one is bad.

## What's proved, and what's tested
The rules below are proved for every call that returns. That a call never panics is proved only where a rule says so.

**Reading one entry**
- An entry is blank exactly when it has nothing but whitespace. Any other is trimmed, and read by the convention's `parse`, which never panics.
- Text is read as a date exactly when it has the convention's fields, in order, with their widths and its separator, and the calendar has such a date. The value has those parts and no others. date_grammar.stet has the full rule.
- `to_date` gives a date exactly when the value has a day and a full year. `to_date_from` adds only the century that the caller chose.
- Text is read as a number exactly when it has a digit, and its sign, unit, grouping and decimal mark fit the convention. Any unit but a fraction may be left out. A decimal mark needs a digit after it, and can directly follow a unit only if that ends in `$`, `£` or `€`. number_grammar.stet has the full rule.
- A number keeps its sign and all of its digits, in order and on the same side of the decimal mark.

**The batch**
- A candidate survives exactly when its bad entries are within the allowance. Every other candidate is listed as rejected, with its first bad entries, one more than the allowance.
- An entry is converted exactly when there are survivors and they all read it as the same value.
- `values()` succeeds exactly when the batch is settled, and gives what the survivors read. That's at least one value, unless the batch is empty or all blank.
- No value is wrong and no good entry is called bad, **if** the batch's real convention is a candidate and its bad entries are within the allowance. Otherwise a batch can settle under a wrong convention.
- If you pass no candidates, `numbers` tries every convention that has no unit, CR or DR, and those are just what `NumberConvention.usual()` lists. Which others it tries, and which `dates` tries, is only tested.
- Units aren't mixed: each converted entry has no unit or the one that `unit()` gives, and `unit()` gives one only if a converted entry has it. If survivors differ on an entry's unit, the first one's counts.
- If a survivor's unit is a fraction, such as `%` or `¢`, every converted entry has that unit.
- If you pass no candidates, an amount signed by CR or DR is converted only if it's zero.
- The examples are disputed entries, and survivors that agree on all of them agree on the whole batch.
- `verdict()`, `disputed()`, `bad()`, `readings`, `bad_entries` and `closest()` give what the table above says, with nothing left out. Only a candidate that you pass twice is listed twice.

**A range of years**
- `YearRange` refuses just the ranges described above, and never panics.
- No converted date has a year outside the range. A year keeps two digits only if the range is over a hundred years long.
- A converted date is what its entry spells under every survivor. A two-digit year gains a century exactly when the date could fall in just one year of the range, and nothing else is added.
- A date with a year is read exactly when it could fall in a year of the range. It "would have a year outside the range" exactly when no year of the range matches its four digits, or ends in its two.
- A range changes nothing for a convention with no year, and an entry that's bad without a range keeps its reason.
- The rules for the batch hold with a range too. But a correct date outside the range counts as a bad entry, so more of those than the allowance rule out the real convention.

**Where the proofs stop.** They take as given that `unicode.trim` removes just the whitespace at each end, and that `Unbounded.read` keeps the value of the digits that it's given. They don't say which pattern names which convention. Nor do they say which reason a bad entry gets, except for a year outside the range.

**Only tested**
- The points just above. Both readers are compared with plain models that start from the pattern, on text that they should refuse as well as read.
  - For dates, that covers all 90 conventions, with the reasons for bad entries, and each order of their fields under 105 ranges.
  - For numbers, it covers all 45 conventions with no unit, and 70 with units, some of which look like CR or DR. It also finds that no text has two values under one convention. The reason for a bad number is checked by examples.
- That the defaults are the 48 and the 27 described above. A test names each one, and another checks that no default reads four bare digits as a date.
- Which candidates a batch's units, CR and DR add, and in what order. What `with_unit` gives, and which units it refuses.
- That a batch with no unit, CR or DR gets the findings and the report of the usual 27.
- That an entry with a decimal mark directly after its unit gives no number, on entries as they're written and with units that end in any character. What's proved is that the reader follows the grammar, which has that rule.
- Which entries are picked as examples when a batch has several units. They're compared with a plain model.
- The report, whether a failure of `values()` is `:ambiguous` or `:unexplained`, how a value prints, and that there are fewer examples than survivors.

**Checked at run time:** that `readings` is given an index in the batch, and that a convention which you build makes sense.

## How long it takes
These are for a million entries, with their report. When nothing survives, most of the time goes on `closest()`, which the report calls.

| The batch | About |
|-|-|
| Dates, with a range or without, or amounts that leave few survivors | 0.1 to 0.7 s |
| Amounts that leave many, such as plain integers or `1,250`, with 16 of `n/a` allowed as bad | 4 to 5 s |
| The same, with 16 stray currencies in place of those | 5 s |
| Dollars with one `n/a`, so that nothing survives | 5 s |
| The 16 known currencies in turn, so that nothing survives | 7 s |

The scripts in test/ and slow/ time them. Those in slow/ fail if stray or mixed currencies take over three times as long as the row above.
