# Can Tasters Tell

Will anyone notice the new blend? `tasters` plans and scores olive oil tastings with exact odds, and keeps evidence that two oils differ apart from evidence that they're alike.

Build it with `stet release -o out/tasters`.

## A tasting, from start to finish
Choose a test. Call the current oil A, and the new one B.

| Test | Each taster | A guess is right |
|-|-|-|
| `triangle` | picks the odd cup from three | 1 time in 3 |
| `tetrad` | sorts four cups into two pairs | 1 time in 3 |
| `duo-trio` | matches one of two cups to a reference | 1 time in 2 |

    out/tasters odds triangle

shows where those odds come from. Then choose three limits, before anyone tastes. Write each as `5%` or `0.05`.

| Option | Or | Meaning |
|-|-|-|
| `--noticers` | `--pd` | The share of people able to tell the oils apart that would be too many |
| `--false-alarm` | `--alpha` | The most risk you'll take of hearing "different" when nobody can tell |
| `--miss` | `--beta` | The most risk you'll take of missing it when too many can |

**1. Find the panel size.**

    out/tasters plan triangle --false-alarm 5% --miss 10% --noticers 30%

This takes 53 tasters, and 24 or more right means different. A larger panel isn't always enough: 54 breaks a limit here. So `plan` lists the next sizes that work, and checks your own if you add `--tasters 60`.

If tasters come in sittings, give the number of booths, from 1 to 100, in place of `--tasters`.

    out/tasters plan triangle --false-alarm 5% --miss 10% --noticers 30% --booths 5

The report then ends with the panel rounded up to fill every sitting:

    For full sittings of 5, invite 55 tasters, which makes 11 sittings.
      25 or more right means different. 24 or fewer means similar enough.

A size that would break a limit is passed over, so `--booths 6` invites 60, and not 54. If rounding up would pass the largest panel, `plan` asks for another `--booths` or looser limits. It works with a number of `--rounds` too, and a taster keeps their booth for all of them.

**2. Print the serving orders.**

    out/tasters orders triangle --tasters 53 --seed 7 > sheet.csv

Keep the seed and the size for step 3. Leave out `--seed` for a new sheet each time, and `orders` tells you the seed that it chose. A row such as `1,AAB,885,155,195,` says to serve taster 1 oil A in cups 885 and 155, and then oil B in cup 195. In a duo-trio, `A:BA` has A as the reference, and then B and A in the coded cups.

**Pour by the row, and never by the code alone,** because one code may stand for both oils in different rows.

Under `answer`, write the code of the cup that the taster picks, or for a tetrad the codes of either pair, as in `885+155`. Everyone who tastes has to answer, even by guessing. You may replace the tasters' numbers with names, and add columns. Write each taster one way only: `1`, `01` and `١` are three tasters, and a name with a dropped accent is another one too.

When names are compared, case, invisible characters and forms such as ligatures don't count, and nor do these look-alikes:

| These | Count as |
|-|-|
| `‘` `’` `ʼ` (U+2018, U+2019, U+02BC) | the plain apostrophe |
| `‐` `‑` `–` (U+2010, U+2011, U+2013) | the plain hyphen |
| Persian yeh (U+06CC) | Arabic yeh (U+064A) |
| Keheh (U+06A9) | Arabic kaf (U+0643) |
| The tatweel (U+0640) | nothing, since it's ignored |

Names that differ in any other look-alike stay different people.

**3. Score the filled sheet,** or just the counts, with the same limits.

    out/tasters score triangle --false-alarm 5% --miss 10% --noticers 30% sheet.csv --seed 7 --tasters 53
    out/tasters score triangle --false-alarm 5% --miss 10% --noticers 30% --right 19 --tasters 53

With the `--seed` and `--tasters` that you gave `orders`, the sheet is checked against the one that was printed, which catches a deleted row, or a column of orders or codes that was sorted alone. A tray is an order with its cups' codes, each in its own position. The sheet must have each printed tray exactly as often as it was printed, and no other. You may move whole rows. Someone who didn't taste keeps their row, with a blank answer. The check can't tell whose tray is whose, so keep each name with its row.

For a sheet that was made by hand, leave out both options. Its rows are then taken on trust, and standard error says that it wasn't checked.

| Conclusion | When |
|-|-|
| different | Guessers would score this high no more often than `--false-alarm` |
| similar enough | It isn't different, and if `--noticers` could tell, a panel would score this low no more often than `--miss` |
| undecided | Neither. This doesn't mean that the oils are alike |

If even guessers would score this low or lower less than 1 time in 100, a caution follows the conclusion, whatever the limits and rounds. Check the instructions, the pouring and the sheet before you rely on it: tasters who can all tell, but are asked for the wrong cup, get none right.

The exit code is 0 for any conclusion, 1 for a mistake in a sheet, and 2 for a wrong command line, a file that can't be read, or limits that no panel meets, or with `--booths` none that fills its sittings.

The odds assume that each taster has one tray, unless you give `--rounds`, answers alone, and is drawn at random from the people whom you care about. **Fix the panel size before anyone tastes.** If you add tasters or stop early because of the answers so far, your limits no longer hold.

The largest panel is 20000, which takes a second or two at most. A larger `--tasters` or sheet is refused, and if no panel of up to 20000 meets your limits, `plan` asks for looser ones.

## A small panel, in several rounds
With few tasters, give each of them one tray in each of up to 25 rounds, and add `--rounds` to all three commands. Don't enter a person's trays as separate tasters: at the limits above, five trays each from 12 people would let oils that 30% can tell apart pass 18.7% of the time, where 60 tasters would let them pass 7.75% of the time.

**Fix the number of rounds before anyone tastes.** If you add a round or stop early because of the answers so far, your limits no longer hold.

The score is the total of right answers. The odds assume that each taster, independently of the others, is a noticer with the chance `--noticers`, and stays so throughout. A noticer gets every tray right. Anyone else guesses afresh each time.

    out/tasters plan triangle --false-alarm 5% --miss 10% --noticers 30% --rounds 6
    out/tasters plan triangle --false-alarm 5% --miss 10% --noticers 30% --tasters 12 --rounds fewest

The first finds the smallest panel for six rounds, which is 15, or checks your own if you add `--tasters`. The second finds the fewest rounds for 12 tasters, which is 11. More rounds aren't always enough, and some panels are too small for any number, since they may have no noticer among them.

    out/tasters orders triangle --tasters 12 --rounds 11 --seed 7 > sheet.csv
    out/tasters score triangle --false-alarm 5% --miss 10% --noticers 30% sheet.csv --seed 7 --tasters 12 --rounds 11
    out/tasters score triangle --false-alarm 5% --miss 10% --noticers 30% --right 50 --tasters 12 --rounds 11

The sheet has a `round` column, and goes round by round. Its orders are balanced down the sheet, but not within one sitting or for one taster.

**Always score such a sheet with `--rounds`.** Without that option, the `round` column is ignored, so renumbering the tasters makes each tray count as another person.

Every taster needs exactly one row for each round, under the same name, so a name that's misspelled in some of its rows refuses the sheet. For a tray that wasn't tasted, keep the row and leave its answer blank. That leaves out just that tray, and the odds go by how many trays each taster answered. A sheet's report ends with each taster's own score. `--right` is only for a tasting in which every tray was answered.

With two or more rounds, or with `fewest`, the largest panel is 100. If no such panel meets your limits in the rounds that you gave, `plan` suggests another number of rounds, and then looser limits. `--rounds 1` is the same as leaving it out.

## What's proved
These hold for any limits, panel size, number of rounds, seed or sheet, in any run that finishes. They're about the numbers and conclusions that the program works out. Writing those into a report is only tested, except for the caution about a low score.

**Conclusions and plans**
- The conclusion for a count of right answers is the one in the table above. So "similar enough" always rests on its own evidence.
- The printed findings end with the caution about a low score exactly when guessers would score that low or lower, over all the answered trays, less than 1 time in 100. That a sheet's other remarks come after it is only tested.
- If nobody can tell, the chance of "different" is within `--false-alarm`. If `--noticers` or more can, the chance of "similar enough" is within `--miss`. Both hold for any number of trays from each taster, if that number doesn't depend on the answers.
- The smallest panel that `plan` finds meets both limits, and no smaller one does, whatever score is taken to mean different. The same goes for the fewest rounds.
- Each search always ends. It gives up exactly when no panel up to the largest, or no number of rounds up to 25, meets both limits.
- With `--booths`, the panel to invite fills every sitting and meets both limits, and no smaller one does both. That search ends too, and gives up exactly when no such panel is within the largest. No report is printed then.
- No panel of more than 20000, or of more than 100 for several rounds, is planned, served or scored.
- If a panel meets both limits and every tray is answered, `score` concludes just as `plan` said it would, and is never undecided.
- The two chances that `score` works out for its report are the exact ones, and so are the two for `plan`.
- Rounding a chance for print never lowers it, adds less than 0.01 of a percentage point, and never takes it across its limit.

These chances assume that tasters are drawn at random, that a noticer gets every tray right, and that every guess is independent of the others.

**Serving orders**
- `orders` prints valid CSV with a row for each tray, and each row has a possible order for the test.
- On that sheet, every possible order is used equally often, or within one. That's also true of the rows from the top down to any point. Skipping a row can upset the balance.

The rest of the sheet is only tested: the numbering of tasters and rounds, the cups' codes, that a code doesn't give its oil away, and that any order can come first.

**Answers**
- An answer is right exactly when it picks all the cups of one oil and no others, going by the order and codes in its own row. In a duo-trio, that has to be the reference's oil.
- The odds of a guess are those in the first table: for a random pick on any one order, and for any favorite pick on a random order.
- A sheet is only scored if all of it is valid CSV.
- The count that `score` concludes from has each answered row of the sheet once, and leaves out those with no answer. Everyone on the sheet has exactly one row for each round, and no other.
- The odds go by how many rows each taster answered. Under "By taster", each one's score counts just the rows with their name.
- Marking refuses a row exactly when it has one of these mistakes, and the sheet then gets no conclusion:
  - Its round isn't one of the tasting's.
  - Its taster is blank, or already has a row for that round.
  - Its order isn't one of the test's.
  - A code is blank or repeated.
  - It has an answer that doesn't name the right number of its cups.
- The check for missing rounds refuses a sheet exactly when someone lacks one.
- Given a seed and a size, `score` concludes only if the sheet has each tray exactly as often as `orders` prints it for them, and no other. A sheet that does is never refused over its trays. The names and rounds beside the trays aren't compared with the printed ones.
- The check behind the caution about unbalanced orders is right for the rows that were answered.

These proofs are about the rows as the program reads them. Part of that reading is only tested: finding the separator and the columns, ignoring spaces, case and invisible characters, splitting an answer at `+`, reading a round, and deciding which names are the same. So is noticing rows that were lost to stray quotes, odd line endings or zero bytes. One person under two different names counts twice, if each name has a row for every round.

## What's only tested
Besides what's named above:
- Reading the percentages and the command line, and opening the sheet that it names.
- That a well-formed sheet gets as far as having its rows marked, and that one with a missing or repeated column, or a row of the wrong length, doesn't.
- That a seed prints the same sheet as it did in earlier versions, and that several rounds have the trays of one round with as many.
- That a printed sheet which is properly filled in still has the printed trays, and so passes its check.
- The line, the count, the taster and the round that a failed check names, and the spelling of the names under "By taster".
- The wording of reports, cautions and refusals, the list of larger panels, the count of sittings, and the exit codes.

The tests also compare sizes, conclusions, printed chances and the caution about a low score with a slow model that uses the textbook formula, and for several rounds combines the tasters' own scores one by one.
