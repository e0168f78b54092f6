# Notes

## Open questions about the spec
None.

## Rules that must always hold
1. I'm told that two oils are similar enough only on evidence that they are, and never just because no difference showed. However many trays each taster answers, oils that too many can tell apart pass as similar no more often than my limit allows.
2. I'm told that two oils differ only if guessing would do that well no more often than my limit allows.
3. The panel size or number of rounds that I'm given meets both of my error limits exactly as I stated them, and no smaller one does. With `--booths`, the number that I'm told to invite meets them too, and no smaller one that fills its sittings does.
4. Every possible serving order is used equally often, or within one of that, wherever on the sheet the tasting stops.
5. The odds of a guess are the true ones for the test, whichever cup a taster favors.
6. Each answer counts once, against the cups that were served, and each taster counts as one person, whatever the sheet's line endings. An answer that can't be read is never scored as right or wrong.
7. The chances that I'm shown are the ones that the conclusion or the plan rests on, and are never understated.
8. When I give the seed and size, I get a conclusion only if the sheet has exactly the trays that were printed.
9. A sheet that any version of `orders` printed for up to 20000 tasters, and that's properly filled in, always passes its own check. So what a seed prints can never change.
10. Every search ends, and I'm told that no panel will do only if none up to the largest does. That's 20000 for one round, and 100 for more. Likewise, I'm told that no number of rounds will do only if none up to 25 does, and that none fills its sittings only if no such panel meets both limits.
11. The number of tasters that I'm told to invite fills every sitting. Sittings are counted in tasters, however many rounds there are.
12. I'm cautioned about a low score exactly when guessers would score that low less than 1 time in 100.

## Other rules
- Evidence of both kinds gives "different", which is the cautious answer, with a remark that fewer people notice than the limit.
- None of the three limits has a default.
- Both oils take turns as the duo-trio's reference, which makes four orders.
- A limit is above 0%, and the two risks are below 100%. A percentage with more than 14 decimal places is refused, not rounded. So is a bare number of 1 or more, which may have lost its % sign.
- A chance that equals its limit is within it.
- A chance is printed rounded up, to two decimal places or as many as its limit has, so it never looks to be on the wrong side of the limit.
- A refusal that gives a range gives the one that the command takes: below 100% for the two risks, and the largest panel for its rounds, however long the number that was typed.
- An option that's given twice is refused.
- A sheet with more rows than the largest panel has trays, answered or not, is refused before any of them is looked at. That's 20000 rows, or 100 for each of several rounds. It goes for an old sheet that `orders` printed, too.
- The list of larger sizes stops at the largest panel, and a plan for that size has none.
- If the fewest rounds is 1, the report is the one without `--rounds`, so its larger sizes may pass 100.
- If rounding up for `--booths` would break a limit, `plan` goes on to the first full size that meets both, and doesn't say which sizes it passed over.
- `--rounds fewest` needs `--tasters`, so it can't be used with `--booths`.
- The numbers of tasters and sittings are written without commas, as `--tasters` takes them.
- Cup codes are three digits, and differ within a taster's tray. Another tray may use the same code for either oil.
- A sheet is CSV in UTF-8, separated by commas, semicolons, tabs or bars. Empty rows are skipped, and the first other row is the header. Columns are found by name, and only added ones may share a name.
- Every cell is read as it looks. Invisible characters are ignored, and so are the kind and number of spaces between words.
- One bad row refuses the whole sheet, by its line. That includes a row with more or fewer cells than the header, an order from another test, and a taster who appears twice in a round, ignoring case, the forms of letters, such as ligatures, and the look-alikes that README.md lists. A name that's nothing but tatweels is blank. A sheet with no answers is refused too, and so is one with a zero byte, which is a sign of damage.
- A round is written in plain digits, so `01`, `+1`, `1.0` and `١` are refused. With one round, a `round` column is ignored, and the message for a repeated taster mentions `--rounds`.
- A quoted cell may have several lines, which end in LF, CR LF, CR or any other of Unicode's line breaks. But if it holds as many cells as a row, with a serving order among them, the sheet is refused, since stray quotes have hidden a taster. Outside quotes, only LF and CR LF end a row, and a sheet is refused if another line break has joined a taster's row to the header.
- A checked sheet is refused by its first bad row, whether that has a wrong tray or another mistake. Missing trays are only reported if no row is bad. Each message about trays says that the seed or size, or with several rounds their number, may be wrong instead. The check doesn't tie a tray to its taster or its round.
- If no row is bad and no tray is missing, the first taster from the top who has no row for some round refuses the sheet. The message names them and the lowest such round.
- `--seed` or `--tasters` alone with a sheet is a wrong command line. So is `--seed` with no sheet, or `--right` with one.
- A tray with a blank answer is left out of the count, and the report says how many were. With one round, it calls them tasters.
- With several rounds, a taster who answered nothing isn't counted as one, but is listed under "By taster" with 0 of 0. Names there are in the order of their first rows, and spelled as those rows look.
- The caution about a low score comes right after the conclusion, before any other remark.
- If the answered orders aren't balanced, the sheet is still scored, with a caution.
- Output that can't be written exits with 101, or with 141 if the pipe was closed.
