# Notes

## Rules that must always hold
1. I'm told that two oils are similar enough only on evidence that they are, and never just because no difference showed. However many trays each taster answers, oils that too many can tell apart pass as similar no more often than my limit allows.
2. I'm told that two oils differ only if guessing would do that well no more often than my limit allows.
3. The panel size or number of rounds that I'm given meets both of my error limits exactly as I stated them, and no smaller one does. Every search ends, and I'm told that none will do only if none does up to the largest: 20000 tasters for one round, 100 tasters for more, or 25 rounds.
4. With `--booths`, rule 3 holds among the panels that fill every sitting, and I'm told to invite one of those. Sittings are counted in tasters, however many rounds there are.
5. Every possible serving order is used equally often, or within one of that, wherever on the sheet the tasting stops.
6. The odds of a guess are the true ones for the test, whichever cup a taster favors.
7. Each answer counts once, against the cups that were served, and each taster counts as one person, whatever the sheet's line endings. An answer that can't be read is never scored as right or wrong.
8. The chances that I'm shown are the ones that the conclusion or the plan rests on, and are never understated.
9. When I give the seed and size, I get a conclusion only if the sheet has exactly the trays that were printed. A sheet that any version of `orders` printed for up to 20000 tasters, and that's properly filled in, always passes that check. So what a seed prints can never change.
10. I'm cautioned about a low score exactly when guessers would score that low less than 1 time in 100.

## Other rules
### Options
- None of the three limits has a default.
- A limit is above 0%, and the two risks are below 100%. A percentage with more than 14 decimal places is refused, not rounded. So is a bare number of 1 or more, which may have lost its % sign.
- A refusal that gives a range gives the one that the command takes: below 100% for the two risks, and the largest panel for its rounds, however long the number that was typed.
- An option that's given twice is refused.
- `--rounds fewest` needs `--tasters`.
- `--seed` or `--tasters` alone with a sheet is a wrong command line. So is `--seed` with no sheet, or `--right` with one.

### Plans and serving orders
- The list of larger sizes stops at the largest panel, and a plan for that size has none. If the fewest rounds is 1, the report is the one for one round, so its list may pass 100.
- `plan` doesn't say which sizes it passed over for `--booths`.
- The numbers of tasters and sittings are written without commas, as `--tasters` takes them.
- Both oils take turns as the duo-trio's reference, which makes four orders.
- Cup codes are three digits, and differ within a tray.

### Reading a sheet
- A sheet is CSV in UTF-8, separated by commas, semicolons, tabs or bars. Empty rows are skipped, and the first other row is the header. Columns are found by name, and only added ones may share a name.
- Every cell is read as it looks. Invisible characters are ignored, and so are the kind and number of spaces between words.
- A round is written in plain digits, so `01`, `+1`, `1.0` and `١` are refused.
- A quoted cell may have several lines, which end in LF, CR LF, CR or any other of Unicode's line breaks. But if it holds as many cells as a row, with a serving order among them, the sheet is refused, since stray quotes have hidden a taster. Outside quotes, only LF and CR LF end a row, and a sheet is refused if another line break has joined a taster's row to the header.
- A sheet with no answers is refused, and so is one with a zero byte, which is a sign of damage.
- A sheet with more rows than the largest panel has trays, answered or not, is refused before any of them is marked. That's 20000 rows, or 100 for each of several rounds.
- A sheet is refused by the line of its first bad row, whether that has a wrong tray or another mistake. If no row is bad, it's refused for any missing trays. If none is missing, it's refused for the first taster from the top who has no row for some round, and the message names them and the lowest such round.
- A row is bad if it has more or fewer cells than the header. A name that's nothing but tatweels is blank.
- With one round, the message for a repeated taster mentions `--rounds`. Each message about trays says that the seed or size, or with several rounds their number, may be wrong instead.

### Reports
- A chance is printed to two decimal places, or as many as its limit has.
- If there's evidence of both kinds, "different" comes with a remark that fewer people notice than the limit.
- The report says how many trays were left out for a blank answer. With one round, it calls them tasters.
- With several rounds, a taster who answered nothing isn't counted as one, but is listed under "By taster" with 0 of 0. Names there are in the order of their first rows, and spelled as those rows look.
- If the answered orders aren't balanced, the sheet is scored with a caution.
- If standard output can't be written, the exit code is 101, or 141 if the pipe was closed. Losing standard error doesn't change the exit code, though `orders` then loses the seed that it chose.
