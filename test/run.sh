#!/bin/sh
# Tests the output and exit codes of the built program, $PROGRAM. It runs in an empty folder.
set -eu

# Runs a command, saves what it prints in the files out and err, and checks its exit code.
expect_exit() {
  expected_code=$1
  shift
  code=0
  "$@" > out 2> err || code=$?
  if [ "$code" != "$expected_code" ]; then
    echo "$*: expected exit code $expected_code, but got $code: $(cat err)"
    exit 1
  fi
}

expect_text() {
  grep -qF -- "$2" "$1" || { echo "expected '$2' in $1, but got: $(cat "$1")"; exit 1; }
}

expect_exit 0 "$PROGRAM" --help
expect_text out usage

expect_exit 0 "$PROGRAM" odds tetrad
expect_text out 'A guess is right 1 time in 3.'

# A whole tasting: plan it, print its sheet, have everyone pick the first cup, and score it. The
# orders are balanced, so exactly a third of them are right.
limits='--false-alarm 5% --miss 10% --noticers 30%'
expect_exit 0 "$PROGRAM" plan triangle $limits --tasters 60
expect_text out 'A panel of 60 meets both limits.'
"$PROGRAM" orders triangle --tasters 60 2> err | awk -F, -v OFS=, 'NR > 1 { $6 = $3 } 1' > sheet.csv
check=$(sed -n 's/^Keep both values.*: //p' err)
expect_exit 0 "$PROGRAM" score triangle $limits sheet.csv $check
expect_text out 'Right answers: 20 of 60'
expect_text out 'Conclusion: similar enough'
[ ! -s err ] || { echo "the sheet should have been checked: $(cat err)"; exit 1; }

expect_exit 1 "$PROGRAM" score duo-trio $limits sheet.csv
expect_text err 'line 2: the order must be one of'

# A sheet is checked by printing it again, so what a seed prints can never change.
expect_checksum() {
  "$PROGRAM" orders "$1" --tasters 20000 --seed 7 2> err | cksum > out
  expect_text out "$2"
}

expect_checksum triangle 3350525711
expect_checksum tetrad 2200416877
expect_checksum duo-trio 2895057622

# Output that's lost never passes for success.
for command in "orders triangle --tasters 60" "score triangle $limits sheet.csv"; do
  expect_exit 101 sh -c '"$0" $1 >&-' "$PROGRAM" "$command"
done

# The search tries the largest panel, and no more. The second of these would take 20001.
expect_exit 0 "$PROGRAM" plan triangle --false-alarm 5% --miss 0.981% --noticers 2%
expect_text out 'The smallest panel that meets both limits is 20000.'
expect_exit 2 "$PROGRAM" plan triangle --false-alarm 1% --miss 4.917% --noticers 2%
expect_text err 'no panel of up to 20000'

# Sittings may fill the largest panel, but not pass it.
largest='--false-alarm 5% --miss 0.981% --noticers 2%'
expect_exit 0 "$PROGRAM" plan triangle $largest --booths 1
expect_text out 'For full sittings of 1, invite 20000 tasters, which makes 20000 sittings.'
expect_exit 0 "$PROGRAM" plan triangle $largest --booths 100
expect_text out 'For full sittings of 100, invite 20000 tasters, which makes 200 sittings.'
expect_exit 2 "$PROGRAM" plan triangle $largest --booths 3
expect_text err 'no panel of up to 20000 fills sittings of 3'

# These limits have the longest numbers, and so the slowest search.
expect_exit 2 "$PROGRAM" plan triangle --false-alarm 5% --miss 5% --noticers 0.00000000000001%
expect_text err 'no panel of up to 20000'

# The largest sheets pass their own check, even upside down. A duo-trio's has some trays twice.
expect_passes() {
  "$PROGRAM" orders "$1" --tasters 20000 --seed 7 2> err > printed.csv
  { head -n 1 printed.csv; sed 1d printed.csv | sort -rn | awk -F, -v OFS=, "{ $2 } 1"; } > sheet.csv
  expect_exit 0 "$PROGRAM" score "$1" $limits sheet.csv --seed 7 --tasters 20000
  expect_text out "Right answers: $3 of 20000"
}

expect_passes triangle '$6 = $3' 6668
expect_passes tetrad '$7 = $3 "+" $4' 6666
expect_passes duo-trio '$5 = $3' 10000

# The largest tasting of several rounds, checked with the values that orders says to keep.
"$PROGRAM" orders triangle --tasters 100 --rounds 25 2> err | awk -F, -v OFS=, 'NR > 1 { $7 = $4 } 1' > sheet.csv
check=$(sed -n 's/^Keep these values.*: //p' err)
expect_exit 0 "$PROGRAM" score triangle $limits sheet.csv $check
expect_text out ' of 2500, from 100 tasters'
expect_text out 'Conclusion: similar enough'
[ "$(grep -c '^  [0-9]*: [0-9]* of 25$' out)" = 100 ] || { echo "expected 100 tasters: $(cat out)"; exit 1; }

# The caution about a low score is exact at the largest sizes too.
expect_caution_up_to() {
  expect_exit 0 "$PROGRAM" score triangle $limits --right "$1" $2
  expect_text out 'Caution: even guessers would score this low'
  expect_exit 0 "$PROGRAM" score triangle $limits --right $(($1 + 1)) $2
  if grep -q Caution out; then echo "expected no caution: $(cat out)"; exit 1; fi
}

expect_caution_up_to 6511 '--tasters 20000'
expect_caution_up_to 778 '--tasters 100 --rounds 25'

# The slowest searches over several rounds.
hard='--false-alarm 5% --miss 5% --noticers 0.12345678901237%'
expect_exit 2 "$PROGRAM" plan triangle $hard --rounds 25
expect_text err 'no panel of up to 100'
expect_exit 2 "$PROGRAM" plan triangle $hard --tasters 100 --rounds fewest
expect_text err 'more tasters'
