# Reviews

## 2027-01-08, at 804f392
**No bug was found.**

### What was tried
- 500 random designs, with limits that tie with a chance, against a separate exact model: `plan` alone and with `--booths`, `--rounds` and `--rounds fewest`, the balance of `orders`, and `score` on shuffled sheets with blanks and notes. All agreed.
- Sheets that were cut at every byte, doubled, meant for another test, sorted by one column, or given ditto marks, odd line endings or other encodings, and 6000 with random damage. None panicked.
- Odd values for the options, a full disk, `orders` piped into `score`, and a million rows. The slowest search took 2.8 s, with `stet build`.

### Gaps, for the owner to decide
Each follows from README.md or NOTES.md, but could hurt a user. Unless it says otherwise, it's a triangle at 5%, 10% and 30%, and any sheet has seed 7.

1. **A score far below guessing passes as similar, with no caution.** `score duo-trio --right 0 --tasters 40` says "similar enough". Guessers would do that once in 10^12 tastings. It's what comes of tasters who can all tell, but were asked for the cup that differs from the reference. Should so low a score get a caution?
2. **The check doesn't tie a tray to its taster.** Both of these pass `--seed` and `--tasters`. README.md said that any column sorted alone is caught, which isn't so.
   - Take 3 tasters in 4 rounds, with each one's rows together, named Youssef, Amina and Karim. Only Youssef is ever right. Sort the `taster` column alone, and "By taster" gives Amina 4 of 4 and Youssef 0 of 4.
   - Take 12 tasters in 10 rounds. Tasters 7 to 12 answer nothing, and the others get 22 of 60, which is "undecided". Reverse the names in rounds 6 to 10, and it's "similar enough", from 12 tasters.
3. **Without `--rounds`, a `round` column is ignored.** 12 tasters in 5 rounds with 24 right is "undecided". Number the `taster` column from 1 to 60 and score it with `--seed 7 --tasters 60`, and it's "similar enough", with no warning, though the sheet still shows rounds 1 to 5.
4. **Stopping because of the answers breaks the limits in one round too.** Score after each of 53 guessers and stop at the first "different", and that comes 18.3% of the time. README.md warned of this only for several rounds, and said among its proofs that a tasting "can stop early". `score` can't tell why rows are blank.
5. **An unchecked sheet can lose rows.** 24 right of 53 is "different". Cut off the last four rows, all of them right, and it's "similar enough", with only the notice on standard error. `--seed` and `--tasters` catch it.
6. **A fixed panel with favorite cups can pass `--false-alarm` a little.** Let 53 tasters always pick cups 1, 2, 3, 1, 2, 3 and so on, down the sheet. Seeds 0 to 9999 gave "different" 6.1% of the time, where `plan` says 4.69%, and random picks gave 4.3%. Each guess has the right odds, but balanced orders tie the guesses together. It takes habits that line up with the sheet, which tasters drawn at random wouldn't have.
7. **`--booths 6` invites 60 and not 54,** where the ticket only rounds up. That's the open question in NOTES.md. It's the safe answer, since 54 breaks a limit.

## 2027-01-08, second review, at 372231d
**One small bug was found.** Unless it says otherwise, each case below is a triangle at 5%, 10% and 30%, and any sheet has seed 7.

### The bug: ditto marks can still hide a taster, if the line between them ends in a lone CR
    printf 'taster,order,cup1,cup2,cup3,answer,notes\n1,AAB,885,155,195,195,bitter\n2,BBA,463,237,588,588,"\r3,ABB,758,945,893,945,"\n4,BAA,506,605,332,506,\n' > sheet.csv
    tasters score triangle --false-alarm 5% --miss 10% --noticers 30% sheet.csv

- **The right answer** is to refuse line 3, and exit with 1. NOTES.md says so of a quoted cell that holds a row's cells with a serving order among them, and its rule 6 says that each answer counts once. The four tasters got 3 of 4, which is "undecided".
- **The program** loses taster 3, prints "3 of 3" and "different", and exits with 0. Its only warning is the usual one, that the sheet wasn't checked.
- **It's unlikely in practice,** since it takes mixed line endings. The sheet is refused with an LF in place of the CR, with a CR anywhere outside quotes, or with `--seed 7 --tasters 4`.

### What else was tried
This review looked where the first didn't, and found nothing wrong in these:
- Four earlier versions, back to the first with `orders`. 300 of their sheets, with seeds up to 2^64 - 1, were the same as today's and passed their check. 300 commands without `--booths` gave just what they did before that ticket.
- 200000 trays of each test. The codes are evenly spread, and neither their size nor their rank gives the order away. In 3000 runs without `--seed`, no seed came twice, and the 200 that were tried again printed the same sheet.
- 600 sheets with notes of several lines, empty rows, a byte-order mark, and each separator. The good ones were scored, and each refusal named the right line.
- Decimal commas, exponents and Arabic digits in a limit. Answers such as `-`, `n/a`, `3.0` and `B`. Arabic and Tifinagh names, and a terminal escape in one.
- A sheet reached through a link, a broken link, a file name that isn't UTF-8, or a pipe that stalls for 35 s.
- 16384 columns, 35 MB of notes, and the largest counts with limits of 14 places. The slowest took 1.2 s.

### More gaps, for the owner to decide
8. **Names that look alike count as two tasters.** `M'hamed` and `M’hamed`, which a spreadsheet's autocorrect can make of one name, are two. With Amina they make "3 of 3" and "different", which passes `--seed` and `--tasters`, where one spelling would be refused. So are `محمد` and `محمـد`, `أمينة` with an Arabic and a Persian yeh, and `Fatima-Zahra` with a plain and a non-breaking hyphen. Each pair of the last two looks the same, so README.md's "write each taster one way only" can't be checked by eye.
9. **One code often stands for both oils.** NOTES.md allows it, but README.md doesn't warn whoever pours. For 53 tasters, 856 is oil A for taster 3 and oil B for taster 35, and all of 500 seeds had such a code. With 12 tasters in 11 rounds, 478 of them gave one to a single taster: taster 11 has 386 as A in round 2, and as B in round 3. Cups that are poured ahead and found by their code could be swapped, and `score` couldn't tell.
10. **With several rounds, a sitting isn't balanced, and nor is a taster.** The sheet goes round by round, but with `--booths` each sitting does all of its rounds. If the last of four sittings of 4 is called off, in 6 rounds, BAB has been served 15 times and ABB 10. `score` does give its caution. With 15 tasters in 6 rounds, taster 8 has the odd cup in the middle five times running, so a habit can look like skill under "By taster".
11. **A refusal can suggest looser limits that aren't needed.** With `--noticers 15% --rounds 2`, `plan` only says to loosen them. But 82 tasters meet them in 3 rounds, and 202 in one.
12. **`score --help` doesn't say that `--right` needs every tray answered.** Only README.md does. 12 tasters who were given 11 rounds but answered 10, with 50 right, are "different". Entered with `--rounds 11`, they're "similar enough".
13. **`orders` can lose its seed and exit with 0.** Without `--seed`, and with `2>/dev/full` or `2>&-`, it prints a sheet that can never be checked. NOTES.md says that output which can't be written exits with 101, but perhaps it means only standard output.
