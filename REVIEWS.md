# Reviews

## 2027-01-08, at 804f392
**No bug was found.**

### What was tried
- 500 random designs, with limits that tie with a chance, against a separate exact model: `plan` alone and with `--booths`, `--rounds` and `--rounds fewest`, the balance of `orders`, and `score` on shuffled sheets with blanks and notes. All agreed.
- Sheets that were cut at every byte, doubled, meant for another test, sorted by one column, or given ditto marks, odd line endings or other encodings, and 6000 with random damage. None panicked.
- Odd values for the options, a full disk, `orders` piped into `score`, and a million rows. The slowest search took 2.8 s, with `stet build`.

### Gaps, for the owner to decide
Each follows from README.md or NOTES.md, but could hurt a user. Unless it says otherwise, it's a triangle at 5%, 10% and 30%, and any sheet has seed 7.

1. **A score far below guessing passes as similar, with no caution.** `score duo-trio --right 0 --tasters 40` says "similar enough". Guessers would do that once in 10^12 tastings. It's what comes of tasters who can all tell, but were asked for the cup that differs from the reference. Should so low a score get a caution?
2. **The check doesn't tie a tray to its taster.** Both of these pass `--seed` and `--tasters`. README.md said that any column sorted alone is caught, which isn't so.
   - Take 3 tasters in 4 rounds, with each one's rows together, named Youssef, Amina and Karim. Only Youssef is ever right. Sort the `taster` column alone, and "By taster" gives Amina 4 of 4 and Youssef 0 of 4.
   - Take 12 tasters in 10 rounds. Tasters 7 to 12 answer nothing, and the others get 22 of 60, which is "undecided". Reverse the names in rounds 6 to 10, and it's "similar enough", from 12 tasters.
3. **Without `--rounds`, a `round` column is ignored.** 12 tasters in 5 rounds with 24 right is "undecided". Number the `taster` column from 1 to 60 and score it with `--seed 7 --tasters 60`, and it's "similar enough", with no warning, though the sheet still shows rounds 1 to 5.
4. **Stopping because of the answers breaks the limits in one round too.** Score after each of 53 guessers and stop at the first "different", and that comes 18.3% of the time. README.md warned of this only for several rounds, and said among its proofs that a tasting "can stop early". `score` can't tell why rows are blank.
5. **An unchecked sheet can lose rows.** 24 right of 53 is "different". Cut off the last four rows, all of them right, and it's "similar enough", with only the notice on standard error. `--seed` and `--tasters` catch it.
6. **A fixed panel with favorite cups can pass `--false-alarm` a little.** Let 53 tasters always pick cups 1, 2, 3, 1, 2, 3 and so on, down the sheet. Seeds 0 to 9999 gave "different" 6.1% of the time, where `plan` says 4.69%, and random picks gave 4.3%. Each guess has the right odds, but balanced orders tie the guesses together. It takes habits that line up with the sheet, which tasters drawn at random wouldn't have.
7. **`--booths 6` invites 60 and not 54,** where the ticket only rounds up. That's the open question in NOTES.md. It's the safe answer, since 54 breaks a limit.
