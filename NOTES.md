# Notes

## Open questions about the spec
None.

## Rules that must always hold
1. A convention survives exactly when the entries that it can't read are within the number that I allowed. Every other candidate is rejected, with entries that it really can't read, and enough of them to rule it out.
2. A value is converted when, and only when, every surviving convention reads it the same way. If nothing survives, nothing is converted.
3. I never get a wrong value: if my batch's real convention is a candidate, and the batch has no more bad entries than I allowed, each converted value is what that convention says.
4. The examples are enough: once I know what they mean, no disagreement is left anywhere in the batch.
5. When `values()` succeeds on a batch that isn't empty or all blank, it gives at least one value.
6. Reading loses nothing and invents nothing. A number keeps every digit, a date is one that exists, and no century, year or day is guessed.
7. No converted date has a year outside the range that I gave.
8. No number is read from an entry whose decimal mark has no digit after it, or directly follows a unit that doesn't end in `$`, `£` or `€`.
9. A batch's converted values never come from entries with different units. Under a unit that has any of `%`, `％`, `٪`, `‰`, `‱` and `¢` in it, every converted entry carries that unit.
10. Unless I pass candidates, no amount signed by CR or DR is converted, except zero: its sign is never guessed.
11. A batch with no unit, CR or DR gets the findings and the report that the usual 27 candidates give it, about as fast.
12. Several currencies make a large batch, with its examples and its report, take at most about three times as long. A few strays are compared with `n/a` in their place, and a mixed column with one of dollars that has an `n/a`.

## Other rules

### Dates
- A four-digit year is anything from 0000 to 9999, on the Gregorian calendar. So with no range, `20120304` could be 20 December 0304.
- A day or a month may have one digit or two, unless the date has no separator. The width of the year is part of a convention, so a batch can't mix `25/04/24` with `25/04/2024`.
- 29 February is read if some year that fits is a leap year, so `29/02` and `29/02/00` are dates and `29/02/23` isn't. With 1900 to 2000, `29/02/00` is in 2000. With 1900 to 1999 it "would have a day that its month doesn't have", since its year is inside.
- The range belongs to the findings, and not to their conventions. `bad_entries` applies it to any convention, and a convention that's passed to a new call brings no range with it.

### Numbers
- Under a convention with grouping, a number has all of its grouping marks or none. So `1250` beside `1,250` settles nothing.
- A first group can't be a lone zero, though a padded one such as `000,250` can be grouped. So `0,250` is a quarter, and with no allowance it makes a `1,250` beside it one and a quarter.
- No-break and thin spaces count as a grouping space, ’ as an apostrophe, and − as a minus.
- A leading plus is read under every negative style, so `+5` is 5 under the CR and DR styles too. A trailing one is read only with a trailing minus. There may be space between a sign and its digits.
- CR or DR may be on either side of a unit that follows the digits, and needs no space: `5 USD CR`, `5 CR USD` and `5CR` are all read.
- Numbers are compared by value, so 1.50 is 1.5 and -0 is 0.

### The reason for a bad number
- "Has a different unit" is only for an entry that's a number with a known unit on the convention's own side. So `$.50` has a different unit under `-₹####.##`, while under `-$####.##`, each of `5 €`, `Kč5` and `₹.500` "doesn't have that form".
- An entry "doesn't have that form" if its unit is directly followed by a point or a comma that may not follow it. That's so even for the convention's grouping mark, as with `₹.500` under `-₹#.###,##`.
- A grouping mark out of place is blamed ahead of a missing digit after the decimal mark. Under `-#,###.##`, `1,25.` "would have a grouping mark out of place", while `1,250.` "doesn't have that form".

### The findings and the report
- An empty or all-blank batch is settled if it has a candidate, and every candidate survives it.
- When nothing survives, each entry that isn't blank has the outcome `:bad`, and the report shows the closest convention and the rejected, whatever they can read.
- If there are survivors and they can't read any entry, the report says that no entry can be read, lists the bad entries and names no convention.
- If the report can't list all that ruled a convention out, it first leaves out the entries that no survivor can read either.
- The report spells out control characters, invisible ones and any space but the plain one, as in `\u{feff}`, in entries and in units.
- The report doesn't pad the years of a range, as in `Years: 0 to 99`.
