# Reviews

## 2027-01-07, at 916c304
One bug, of speed. No panic, and no answer that SPEC.md, README.md or NOTES.md rules out.

### What was tried
All of it through a built caller that isn't committed.
- 20,000 batches of dates and 15,000 of numbers, made from known answers and then damaged, against a separate model written for this review. They had allowances, ranges around 100 and 400 years long, every known unit on each side, CR and DR. Survivors, rejected, outcomes and verdicts all matched, and the examples always sufficed.
- About 150 batches by hand: the ends of a range, 29/02/00, units that resemble CR or DR, doubled signs, times and addresses that resemble values, empty batches, no candidates, and the largest allowance.
- Every Unicode character in a report, every kind of space around an entry, malformed patterns, `to_date_from` at its ends, and the README's examples in a new project.
- A million entries, changing the allowance, the range and the units one at a time, and entries of a million digits.

### Bug: a few stray currencies make `numbers` take minutes
- **Input:** a column of whole amounts typed by hand, in which a few people added a currency. Take `0` to `999999`, and then 16 more entries: `U 500` and `500 U` for each U of `$ € £ ₹ USD EUR GBP CAD`. Call `numbers(batch, allowed_bad: 100)`.
- **Right:** an answer in seconds. With 16 entries of `n/a` in place of those, the call takes 4.9 s and converts the same million entries to the same values. The README's slowest time for examining a million is about 5 s, and it warns of a cost for each unit only when nothing survives.
- **Seen:** 123 s in `numbers` itself, with 459 survivors. The answer is right. With just the first four strays it takes 31 s, and with 100,000 amounts and all 16 it takes 12 s.

### For the owner to decide
Each follows a rule or a gap that README.md or NOTES.md names, and each could hurt a user. The worst are first.
1. **Should a point after a currency sign be a decimal mark?** `₹.500`, `₹.250`, `₹.1200` settle as 0.5, 0.25 and 0.12, with no warning, though people write rupees that way by analogy with `Rs.500`. So do `S/.500` and `S/.250` under `with_unit("S/")`. The rule that saves `kr.500` covers only letters.
2. **Should a unit that changes the scale be optional?** Under `with_unit`, `50¢`, `1.25` settle as 50 and 1.25 with the unit ¢. Likewise `5k`, `300`, and `5‰`, `0.05`, and `5％`, `0.05` with the full-width percent sign. Only `%` is protected, and a caller can't ask the same for another unit.
3. **Is an unsigned amount positive when a batch has CR but no DR?** Some statements mark only credits. `500.00`, `20.00 CR`, `75.25` converts the unsigned two as positive, and under `#,###.## DR` the credit is positive too, so debits and credits get one sign. Only `#,###.## CR` keeps them apart.
4. **Should a narrow range settle a batch silently?** With 2020 to 2030, `25/12/19`, `26/12/19` settle as 19 December 2025 and 19 December 2026. `values()` gives no hint that the range alone ruled out DD/MM/YY.
5. **Should a range let a date with no year settle?** With 2025 to 2035, the card expiries `03/27`, `11/28` settle as 27 March and 28 November, though a caller who gives years probably expects some.
6. **Should a tie for `closest()` favor a convention that fails only on the year?** With 2020 to 2030, `1999-01-02`, `1999-03-04` reports "Closest is DD/MM/YYYY", and that each entry "doesn't have that form". The real trouble, that YYYY-MM-DD is outside the range, is on the report's last line.
7. **Is two minutes too long for the report on a column of mixed currencies?** A million amounts such as `$1,234.25`, taking the 16 known currencies in turn, are found unexplained in 0.1 s, and `report()` then takes 129 s. The README's figure of 5 s for each unit comes to 80 s, and its first example prints the report whenever a batch isn't settled.
8. **The century in a long range,** which is NOTES.md's open question. With 1920 to 2030 and DD/MM/YY, `25/12/24`, `25/12/50` are settled, but only the second has a century. So `to_date()` gives none for some rows of a settled column of birth dates.

## 2027-01-07, at bd4baa2
A second review of the same code, of what the first left out. No new bug. The first review's bug hasn't been fixed.

### What was tried
All of it through built callers that aren't committed.
- 6,000 batches of numbers against a new model. Half had passed candidates, some shuffled or repeated, with 41 custom units such as `Rs.`, `R`, `CRC` and `د.إ`. Survivors, outcomes, `ruled_out_by`, "has a different unit", `unit()`, `closest()`, and the report's rejected names and quoted entries all matched. Every such pattern read back as its convention.
- Answering the examples one at a time, as the README says, for the 3,031 of those that were ambiguous. Each ended with the chosen convention's values, within four rounds.
- Rules 11 and 13, against builds from before units (52b7b2e) and before ranges (1c4914f). On 6,000 batches each, the findings and the reports were identical, and a million entries took about as long.
- About 100 batches by hand, mostly what real exports have and what only resembles a date or an amount.
- Conventions that a caller builds, `to<Usd>()`, `int()` and `float()` at their limits, eight columns in tasks at once, 100,000 small batches, allowances of 5% to 100% of a batch, `stet prove deps` in a caller, and `stet release` on a copy.

### Slow, but not minutes
The README's timings don't cover these. Whoever fixes the first review's bug could time them too.
- **Stray currencies slow `examples()` and the report as well.** Take a million amounts such as `1,250`, with that bug's 16 strays and `allowed_bad: 100`. `numbers` takes 27 s, `examples()` 27 s more, and `report()` 32 s more. With `n/a` in place of the strays, each takes under 2 s.
- **Entries that have a known unit but aren't numbers.** On a million round prices, `€ 0,-` to `€ 999999,-`, `numbers` takes 11 s, though nothing survives. With `€ 1,00` in front of them it takes 0.08 s, and before there were units it took 0.03 s.

### For the owner to decide
Each follows a rule or a gap that README.md or NOTES.md names. The worst are first.
1. **Should the allowance excuse an entry in another currency, when other entries leave their unit out?** A ledger may give each section's currency on its first line only. With 1 allowed, `€1.250,00`, `2.500`, `3.100`, `$1,250.00`, `80.00`, `$300.00` settles as none, 2.5, 3.1, 1250, 80 and 300, with the unit `$`. So €2,500 becomes $2.50. Rule 9 holds only for the units that are written.
2. **Should `with_unit` refuse other ways to write a sign?** `500.00 Dr.` is a bad entry by default, so a user may try `with_unit("Dr.")`. That's accepted, though `Dr` is refused, and `500.00 Dr.`, `20.00` then settle as 500 and 20, with the debit's sign lost. So are `D`, `DB` and the en dash, under which `–5`, `6` settle as 5 and 6.
3. **Should a trailing plus be a sign when the batch has no trailing minus?** The counts `10,000+`, `500+`, `1,000,000+` mean "at least", and settle as exact numbers.
4. **Should README.md warn of fiscal years, as it does of card expiries?** `2009-10`, `2010-11`, `2011-12` settle as October 2009, November 2010 and December 2011, even with 2000 to 2030.
