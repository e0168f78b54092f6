# Can Tasters Tell

Before you change an olive oil blend, you want to know whether anyone will notice. `tasters` is a command that plans a tasting to find out, prints the sheet to pour from, and scores the answers with exact odds. It concludes that the oils are different, that they're similar enough, or that the tasting left it undecided. It never calls two oils similar just because no difference showed.

To build it, run `stet release -o out/tasters` in this folder. The examples below run from here too.

## A tasting, from start to finish
Call the current oil A and the new one B, and choose a test. The command `out/tasters odds triangle` shows where a test's odds come from.

| Test | Each taster | A guess is right |
|-|-|-|
| `triangle` | picks the odd cup from three | 1 time in 3 |
| `tetrad` | sorts four cups into two pairs | 1 time in 3 |
| `duo-trio` | matches one of two cups to a reference | 1 time in 2 |

Then choose three limits, before anyone tastes. Write each as `5%` or `0.05`.

| Option | Or | Meaning |
|-|-|-|
| `--noticers` | `--pd` | The share of people able to tell the oils apart that would be too many |
| `--false-alarm` | `--alpha` | The most risk you'll take of hearing "different" when nobody can tell |
| `--miss` | `--beta` | The most risk you'll take of missing it when too many can |

This example allows `--noticers 70%`, so that its sheet is short. A stricter limit needs more tasters: 30% takes 53.

### 1. Find the panel size
```console
$ out/tasters plan triangle --false-alarm 5% --miss 10% --noticers 70%
Triangle test: pick the odd cup from three. A guess is right 1 time in 3.

The smallest panel that meets both limits is 9.
  6 or more right means different. 5 or fewer means similar enough.
  If nobody can tell, the chance of a false alarm
  is 4.25%, which is within your limit of 5%.
  If 70% of people can tell, the chance of missing it
  is 8.57%, which is within your limit of 10%.

Larger sizes up to 19 that meet both limits: 11, 12, 13, 14, 15, 16, 17, 18, 19
```

A larger panel isn't always enough, and here 10 would break a limit. So `plan` lists the next sizes that work, and checks a size of your own if you add `--tasters 12`.

**Fix the panel size before anyone tastes.** If you add tasters or stop early because of the answers so far, your limits no longer hold. The odds also assume that each taster answers alone, is drawn at random from the people whom you care about, and has one tray, unless you give `--rounds`.

### 2. Print the serving orders
```console
$ out/tasters orders triangle --tasters 9 --seed 7 > sheet.csv
Keep this sheet from the tasters. To print it again, use --seed 7.
Keep both values for score, which checks the sheet with them: --seed 7 --tasters 9
Under "answer", write the code of the odd cup.
$ cat sheet.csv
taster,order,cup1,cup2,cup3,answer
1,AAB,587,758,945,
2,BBA,892,506,605,
3,ABB,331,520,242,
4,BAA,220,255,686,
5,ABA,700,353,775,
6,BAB,215,137,632,
7,ABB,257,532,180,
8,BAA,223,841,986,
9,ABA,926,482,420,
```

Each row is one tray, which is an order of the oils with a code for each cup. The first row says to serve taster 1 oil A in cups 587 and 758, and then oil B in cup 945. In a duo-trio, `A:BA` has A as the reference, and then B and A in the coded cups.

**Pour by the row, and never by the code alone,** because one code may stand for both oils in different rows.

Keep the seed and the size for step 4. If you leave out `--seed`, you get a new sheet each time, and `orders` tells you the seed that it chose.

### 3. Fill in the answers
Under `answer`, write the code of the cup that the taster picks, or for a tetrad the codes of either pair, as in `587+758`. Everyone who tastes has to answer, even by guessing. Someone who didn't taste keeps their row, with a blank answer. You may replace the tasters' numbers with names, and add columns. Here is the same sheet after a tasting.

```console
$ cat examples/filled.csv
taster,order,cup1,cup2,cup3,answer
Amina,AAB,587,758,945,945
Driss,BBA,892,506,605,892
Salma,ABB,331,520,242,520
Omar,BAA,220,255,686,220
Nadia,ABA,700,353,775,775
Karim,BAB,215,137,632,215
Khadija,ABB,257,532,180,257
Youssef,BAA,223,841,986,986
Idris,ABA,926,482,420,926
```

### 4. Score the filled sheet
Give `score` the same limits, and the seed and size from step 2.

```console
$ out/tasters score triangle --false-alarm 5% --miss 10% --noticers 70% examples/filled.csv --seed 7 --tasters 9
Triangle test: pick the odd cup from three. A guess is right 1 time in 3.
Right answers: 3 of 9

Evidence of a difference: no
  If nobody could tell, the chance of 3 or more right
  would be 62.29%, which is over your limit of 5%.
Evidence of similarity: yes
  If 70% of people could tell, the chance of 3 or fewer right
  would be 0.31%, which is within your limit of 10%.

Conclusion: similar enough
  Fewer than 70% of people can tell the oils apart.
```

If you counted the right answers yourself, give `--right 3 --tasters 9` in place of the sheet and its seed.

| Conclusion | When |
|-|-|
| different | Guessers would score this high no more often than `--false-alarm` |
| similar enough | It isn't different, and if `--noticers` could tell, a panel would score this low no more often than `--miss` |
| undecided | Neither. This doesn't mean that the oils are alike |

If even guessers would score this low or lower less than 1 time in 100, a caution follows the conclusion, whatever the limits and rounds. Check the instructions, the pouring and the sheet before you rely on it: tasters who can all tell, but are asked for the wrong cup, get none right.

## Tasting in sittings
If tasters come in sittings, give `plan` the number of booths, from 1 to 100, in place of `--tasters`. The report then ends with the panel rounded up to fill every sitting.

```console
$ out/tasters plan triangle --false-alarm 5% --miss 10% --noticers 30% --booths 5 | tail -n 2
For full sittings of 5, invite 55 tasters, which makes 11 sittings.
  25 or more right means different. 24 or fewer means similar enough.
```

A size that would break a limit is passed over, so at these limits `--booths 6` invites 60, and not 54. If rounding up would pass the largest panel, `plan` asks for another `--booths` or looser limits. It works with a number of `--rounds` too, and a taster keeps their booth for all of them.

## A small panel, in several rounds
With few tasters, give each of them one tray in each of up to 25 rounds, and add `--rounds` to all three commands. Don't enter a person's trays as separate tasters: with `--noticers 30%` and `--false-alarm 5%` in a triangle test, five trays each from 12 people would let oils that 30% can tell apart pass 18.7% of the time, where 60 tasters would let them pass 7.75% of the time.

**Fix the number of rounds before anyone tastes.** If you add a round or stop early because of the answers so far, your limits no longer hold.

The score is the total of right answers. The odds assume that each taster, independently of the others, is a noticer with the chance `--noticers`, and stays so throughout. A noticer gets every tray right. Anyone else guesses afresh each time.

`plan` finds the smallest panel for a number of rounds, or checks your own if you add `--tasters`. With `--rounds fewest`, it finds the fewest rounds for a panel.

```console
$ out/tasters plan triangle --false-alarm 5% --miss 10% --noticers 30% --rounds 6 | grep smallest
The smallest panel that meets both limits is 15.
$ out/tasters plan triangle --false-alarm 5% --miss 10% --noticers 30% --tasters 12 --rounds fewest | grep Fewest
Fewest rounds: 11
```

More rounds aren't always enough, and some panels are too small for any number, since they may have no noticer among them. If no panel meets your limits in the rounds that you gave, `plan` suggests another number of rounds, and then looser limits. `--rounds 1` is the same as leaving it out.

The sheet has a `round` column, and goes round by round. Its orders are balanced down the sheet, but not within one sitting or for one taster.

**Always score such a sheet with `--rounds`.** Without that option, the `round` column is ignored, so renumbering the tasters makes each tray count as another person.

Every taster needs exactly one row for each round, under the same name, so a name that's misspelled in some of its rows refuses the sheet. For a tray that wasn't tasted, keep the row and leave its answer blank. That leaves out just that tray, and the odds go by how many trays each taster answered. A sheet's report ends with each taster's own score. `--right` is only for a tasting in which every tray was answered.

## More about sheets
### The check against the printed sheet
When you give `score` the `--seed` and `--tasters` that you gave `orders`, it checks the sheet against the one that was printed. That catches a deleted row, or a column of orders or codes that was sorted alone. The sheet must have each printed tray exactly as often as it was printed, with each code in its own position, and no other tray. You may move whole rows. The check can't tell whose tray is whose, so keep each name with its row.

For a sheet that was made by hand, leave out both options. Its rows are then taken on trust, and standard error says that it wasn't checked.

### Tasters' names
Write each taster one way only: `1`, `01` and `١` are three tasters, and a name with a dropped accent is another one too. One person under two different names counts twice, if each name has a row for every round.

When names are compared, case, invisible characters and forms such as ligatures don't count, and nor do these look-alikes:

| These | Count as |
|-|-|
| `‘` `’` `ʼ` (U+2018, U+2019, U+02BC) | the plain apostrophe |
| `‐` `‑` `–` (U+2010, U+2011, U+2013) | the plain hyphen |
| Persian yeh (U+06CC) | Arabic yeh (U+064A) |
| Keheh (U+06A9) | Arabic kaf (U+0643) |
| The tatweel (U+0640) | nothing, since it's ignored |

Names that differ in any other look-alike stay different people.

## The largest panel, and exit codes
The largest panel is 20000, which takes a second or two at most. With two or more rounds, or with `--rounds fewest`, it's 100. A larger `--tasters` or sheet is refused, and if no panel up to the largest meets your limits, `plan` asks for looser ones.

The exit code is 0 for any conclusion, 1 for a mistake in a sheet, and 2 for a wrong command line, a file that can't be read, or limits that no panel meets, or with `--booths` none that fills its sittings.

## What's proved
Stet's prover has checked the statements below for any limits, panel size, number of rounds, seed or sheet, in any run that finishes. They're about the numbers and conclusions that the program works out, and about a sheet's rows as the program reads them. The next section says what they leave to tests.

**Conclusions and plans**
- The conclusion for a count of right answers is the one in the table of conclusions. So "similar enough" always rests on its own evidence.
- The printed findings end with the caution about a low score exactly when guessers would score that low or lower, over all the answered trays, less than 1 time in 100.
- If nobody can tell, the chance of "different" is within `--false-alarm`. If `--noticers` or more can, the chance of "similar enough" is within `--miss`. Both hold for any number of trays from each taster, if that number doesn't depend on the answers.
- The smallest panel that `plan` finds meets both limits, and no smaller one does, whatever score is taken to mean different. The same goes for the fewest rounds.
- Each search always ends. It gives up exactly when no panel up to the largest, or no number of rounds up to 25, meets both limits.
- With `--booths`, the panel to invite fills every sitting and meets both limits, and no smaller one does both. That search ends too, and gives up exactly when no such panel is within the largest. No report is printed then.
- No panel of more than 20000, or of more than 100 for several rounds, is planned, served or scored.
- If a panel meets both limits and every tray is answered, `score` concludes just as `plan` said it would, and is never undecided.
- The two chances that `score` works out for its report are the exact ones, and so are the two for `plan`.
- Rounding a chance for print never lowers it, adds less than 0.01 of a percentage point, and never takes it across its limit.

These chances assume that tasters are drawn at random, that a noticer gets every tray right, and that every guess is independent of the others.

**Serving orders**
- `orders` prints valid CSV with a row for each tray, and each row has a possible order for the test.
- On that sheet, every possible order is used equally often, or within one. That's also true of the rows from the top down to any point. Skipping a row can upset the balance.

**Answers**
- An answer is right exactly when it picks all the cups of one oil and no others, going by the order and codes in its own row. In a duo-trio, that has to be the reference's oil.
- The odds of a guess are those in the first table: for a random pick on any one order, and for any favorite pick on a random order.
- A sheet is only scored if all of it is valid CSV.
- The count that `score` concludes from has each answered row of the sheet once, and leaves out those with no answer. Everyone on the sheet has exactly one row for each round, and no other.
- The odds go by how many rows each taster answered. Under "By taster", each one's score counts just the rows with their name.
- Marking refuses a row exactly when it has one of these mistakes, and the sheet then gets no conclusion:
  - Its round isn't one of the tasting's.
  - Its taster is blank, or already has a row for that round.
  - Its order isn't one of the test's.
  - A code is blank or repeated.
  - It has an answer that doesn't name the right number of its cups.
- The check for missing rounds refuses a sheet exactly when someone lacks one.
- Given a seed and a size, `score` concludes only if the sheet has each tray exactly as often as `orders` prints it for them, and no other. A sheet that does is never refused over its trays. The names and rounds beside the trays aren't compared with the printed ones.
- The check behind the caution about unbalanced orders is right for the rows that were answered.

## What's only tested
**Reading the command line and the sheet**
- Reading the percentages and the options is only tested, and so is opening the sheet that they name.
- Tests cover finding the separator and the columns, ignoring spaces, case and invisible characters, splitting an answer at `+`, reading a round, and deciding which names are the same.
- Tests cover noticing rows that were lost to stray quotes, odd line endings or zero bytes.
- Tests show that a well-formed sheet gets as far as having its rows marked, and that one with a missing or repeated column, or a row of the wrong length, doesn't.

**Printing a sheet**
- Tests cover the numbering of tasters and rounds, and the cups' codes. They show that a code doesn't give its oil away, and that any order can come first.
- Tests show that a seed prints the same sheet as it did in earlier versions, and that a sheet of several rounds has the same trays as one round with that many.
- Tests show that a printed sheet which is properly filled in still has the printed trays, and so passes its check.

**Reports and refusals**
- Writing the numbers and conclusions into a report is only tested, except for the caution about a low score. That a sheet's other remarks come after that caution is only tested too.
- Tests cover the line, the count, the taster and the round that a failed check names, and the spelling of the names under "By taster".
- Tests cover the wording of reports, cautions and refusals, the list of larger panels, the count of sittings, the exit codes and the examples on this page.

The tests also compare sizes, conclusions, printed chances and the caution about a low score with a slow model that uses the textbook formula, and for several rounds combines the tasters' own scores one by one.

## Finding your way in the code
Run `stet prove` to check the proofs, and `stet test --scripts` to run the tests. NOTES.md has the rules that a change has to keep. The modules are in src/, each with a comment at the top that says what it's for.

| Job | Modules |
|-|-|
| Reading the options and running a command | `options`, `percent`, `risk`, `main` |
| Working out the odds | `method`, `fraction`, `binomial`, `crowd` |
| Planning and concluding | `design`, `panel`, `verdict` |
| Printing a sheet | `layout`, `serving`, `printing` |
| Reading a sheet | `sheet`, `grid`, `damage`, `spelling`, `marking`, `checklist`, `register`, `results` |
| Wording | `report`, `refusal`, `mistake` |
| Stating what's proved, apart from the code | `counting`, `guarantees` |

A module's tests are beside it. Those in src/commands/ run whole commands, and the scripts in test/ run the built program.
