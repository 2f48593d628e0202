# Notes

## Open questions about the spec
None.

## Rules that must always hold
1. A convention survives exactly when the entries that it can't read are within the number that I allowed. Every other candidate is rejected, and none goes missing.
2. A value is converted when, and only when, every surviving convention reads it the same way. If nothing survives, nothing is converted.
3. I never get a wrong value: if my batch's real convention is a candidate, and the batch has no more bad entries than I allowed, each converted value is what that convention says.
4. Each rejected convention comes with entries that it really can't read, and enough of them to rule it out.
5. The examples are enough: once I know what they mean, no disagreement is left anywhere in the batch.
6. Reading loses nothing and invents nothing. A number keeps every digit, a date is one that exists, and no century, year or day is guessed.
7. No number is read from text whose decimal mark has no digit after it.
8. When `values()` succeeds on a batch that isn't empty or all blank, it gives at least one value.
9. A batch's converted values never come from entries with different units.
10. Unless I pass candidates, no amount signed by CR or DR is converted, except zero: its sign is never guessed.
11. A batch with no unit, CR or DR gets the findings and the report that the usual 27 candidates give it, about as fast.
12. No converted date has a year outside the range that I gave.
13. With no range, every batch gets the findings and the report that it got before there were ranges, about as fast.
14. No number is read from an entry whose decimal mark directly follows a unit, unless that unit ends in `$`, `£` or `€`.
15. Under a unit that has any of `%`, `％`, `٪`, `‰`, `‱` and `¢` in it, every converted entry carries that unit.
16. With a few stray currencies, examining a large batch, its examples and its report take at most about three times as long as with `n/a` in their place.
17. A large column of mixed currencies, with its report, takes at most about three times as long as one of dollars with an `n/a`.

## Other rules
- An example is an entry of the batch, shown with each way that the survivors read it. No made-up values are offered.
- 03/04 is a day and a month. MM/YY, YY/MM and YYYY-DD-MM are tried only when passed, so a card expiry such as 03/27 settles as 27 March.
- A survivor that can't read an entry disagrees with one that can. So amounts with some negatives, but no more than the allowance, stay in dispute.
- A four-digit year is anything from 0000 to 9999, on the Gregorian calendar. So with no range, 20120304 could be 20 December 0304.
- With no allowance, one well-formed entry can decide a batch. Beside 0,250, the entry 1,250 is one and a quarter.
- The width of the year is part of a convention, so a batch can't mix 25/04/24 with 25/04/2024.
- A day or a month may have one digit or two, unless the date has no separator.
- 29 February is read if some year that fits is a leap year, so 29/02 and 29/02/00 are dates and 29/02/23 isn't.
- Where several years of the range end in an entry's two digits, its year stays as written. With 1920 to 2030, `25/12/24` is inside the range and stays 25 December '24, while `25/12/50` is in 1950.
- With a range, 29/02/00 can only fall in a leap year of it. So with 1900 to 2000 it's in 2000, and with 1900 to 1999 it "would have a day that its month doesn't have", since its year is inside.
- The range belongs to the findings, and not to their conventions. `bad_entries` applies it to any convention, and a convention that's passed to a new call brings no range with it.
- The report doesn't pad the years of a range, as in `Years: 0 to 99`.
- Under a convention with grouping, a number has all of its grouping marks or none. So 1250 beside 1,250 settles nothing.
- A first group can't be a lone zero, so 0,250 is a quarter. A padded one such as 000,250 can be grouped.
- No-break and thin spaces count as a grouping space, ’ as an apostrophe, and − as a minus.
- A leading plus is read under every negative style, so `+5` is 5 under the CR and DR styles too. A trailing one is read only with a trailing minus. There may be space between a sign and its digits.
- CR or DR may be on either side of a unit that follows the digits, and needs no space: `5 USD CR`, `5 CR USD` and `5CR` are all read.
- "Has a different unit" is only for a known unit on the convention's own side. Under `-$####.##`, `5 €` and `Kč5` don't have that form.
- An entry's own unit decides whether a decimal mark may follow it. So `$.50` "has a different unit" under `-₹####.##`, while `₹.500`, which is no number, "doesn't have that form" under `-$####.##`.
- A point or a comma that may not follow an entry's unit gives the reason "doesn't have that form", even where it's the convention's grouping mark, as with `₹.500` under `-₹#.###,##`.
- If candidates that I pass agree on an entry's value but not on its unit, as `IDR` and `I` with DR can, the findings give the first survivor's.
- Numbers are compared by value, so 1.50 is 1.5 and -0 is 0.
- Only whitespace is blank. A placeholder such as -, n/a or NULL is a bad entry, and counts against the allowance.
- An empty or all-blank batch is settled if it has a candidate, and every candidate survives it.
- When nothing survives, each entry that isn't blank has the outcome `:bad`.
- If there are survivors and they can't read any entry, the report says that no entry can be read, lists the bad entries and names no convention.
- When nothing survives, the report shows the closest convention and the rejected, whatever they can read.
- If the report can't list all that ruled a convention out, it first leaves out the entries that no survivor can read either.
- The report spells out control characters, invisible ones and any space but the plain one, as in `\u{feff}`, in entries and in units.
