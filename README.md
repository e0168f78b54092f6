# Can Tasters Tell

Will anyone notice the new blend? `tasters` plans and scores olive oil tastings with exact odds, and keeps evidence that two oils differ apart from evidence that they're alike.

Build it with `stet release -o out/tasters`.

## A tasting, from start to finish
Choose a test. Call the current oil A, and the new one B.

| Test | Each taster | A guess is right |
|-|-|-|
| `triangle` | picks the odd cup from three | 1 time in 3 |
| `tetrad` | sorts four cups into two pairs | 1 time in 3 |
| `duo-trio` | matches one of two cups to a reference | 1 time in 2 |

    out/tasters odds triangle

shows where those odds come from. Then choose three limits, before anyone tastes. Write each as `5%` or `0.05`.

| Option | Or | Meaning |
|-|-|-|
| `--noticers` | `--pd` | The share of people able to tell the oils apart that would be too many |
| `--false-alarm` | `--alpha` | The most risk you'll take of hearing "different" when nobody can tell |
| `--miss` | `--beta` | The most risk you'll take of missing it when too many can |

**1. Find the panel size.**

    out/tasters plan triangle --false-alarm 5% --miss 10% --noticers 30%

This takes 53 tasters, and 24 or more right means different. A larger panel isn't always enough: 54 breaks a limit here. So `plan` lists the next sizes that work, and checks your own if you add `--tasters 60`.

**2. Print the serving orders.**

    out/tasters orders triangle --tasters 53 --seed 7 > sheet.csv

Leave out `--seed` for a new sheet each time. A row such as `1,AAB,885,155,195,` says to serve taster 1 oil A in cups 885 and 155, and then oil B in cup 195. In a duo-trio, `A:BA` has A as the reference, and then B and A in the coded cups.

Under `answer`, write the code of the cup that the taster picks, or for a tetrad the codes of either pair, as in `885+155`. Everyone who tastes has to answer, even by guessing. You may replace the tasters' numbers with names, and add columns.

**3. Score the filled sheet,** or just the counts, with the same limits.

    out/tasters score triangle --false-alarm 5% --miss 10% --noticers 30% sheet.csv
    out/tasters score triangle --false-alarm 5% --miss 10% --noticers 30% --right 19 --tasters 53

| Conclusion | When |
|-|-|
| different | Guessers would score this high no more often than `--false-alarm` |
| similar enough | It isn't different, and if `--noticers` could tell, a panel would score this low no more often than `--miss` |
| undecided | Neither. This doesn't mean that the oils are alike |

The exit code is 0 for any conclusion, 1 for a mistake in a sheet, and 2 for a wrong command line or a file that can't be read.

The odds assume that each taster has one trial, answers alone, and is drawn at random from the people whom you care about. Any real panel is worked out at once. The time grows with the square of the size, to about half a minute for 200,000 tasters, which is what `--noticers 1%` can take.

## What's proved
These hold for any limits and any panel size, with no rounding.
- The conclusion for a count of right answers is the one in the table above. So "similar enough" always rests on its own evidence.
- If nobody can tell, the chance of "different" is within `--false-alarm`. If `--noticers` or more can, the chance of "similar enough" is within `--miss`.
- The panel that the search finds meets both limits, and no smaller one does at any threshold. That the search ends is only tested.
- A panel that meets both limits is scored by its plan's threshold, and is never undecided if all of it answers.
- The orders that are dealt are used equally often, or within one. Listing every possible order, and copying them to the sheet, are only tested.
- The odds of a guess come out as in the first table.

## What's only tested
- Reading the percentages and the command line, and the wording and figures of what's printed.
- Which answer is right for each order, and that favoring one position doesn't change the odds.
- Writing and reading sheets, including that each taster counts once and that a bad row is refused.
- That the orders stay balanced if the tasting stops early.

The tests also compare sizes and conclusions with a slow model that uses the textbook formula.
