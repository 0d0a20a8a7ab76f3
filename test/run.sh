#!/bin/sh
# Plays the built program, $PROGRAM, through a pipe.
set -e

# Types a move and then a blank line, over and over. Each is refused where the other is wanted.
always() { yes "$1
"; }

always drop | "$PROGRAM" --seed 7 > out
[ "$(grep -c -e '--- Showdown ---' out)" = 15 ]
grep -q 'The storm has passed' out

# A game without a seed prints the one that repeats it.
always call | "$PROGRAM" > first
seed=$(sed -n 's/.*--seed \([0-9]*\)\.$/\1/p' first)
always call | "$PROGRAM" --seed "$seed" | cmp - first

# The rising ante ends even the longest storm.
always drop | "$PROGRAM" --seed 18446744073709551615 --flashes 9223372036854775807 > out
grep -q "You're out of chips" out
grep -q 'use --seed 18446744073709551615 --flashes 9223372036854775807\.$' out

# A huge line that isn't text is just another mistake.
head -c 1000000 /dev/zero | LC_ALL=C tr '\0' '\377' | "$PROGRAM" --seed 7 > out
grep -q "I don't know that one" out

# Between flashes, it deals nothing.
{ echo drop; head -c 1000000 /dev/zero | LC_ALL=C tr '\0' '\377'; } | "$PROGRAM" --seed 7 > out
[ "$(grep -c '^=== Flash' out)" = 1 ]
grep -q 'Nothing was dealt' out

# The longest storm can be asked about at every question, and its first flash is still kept.
always "odds
review 1
tells
drop" | "$PROGRAM" --seed 7 --flashes 9223372036854775807 > out
grep -q "You're out of chips" out
[ "$(grep -c -e '--- Flash 1 in review ---' out)" -gt 15 ]

# The longest storm can be played with a name for bluffing.
always "bet 2
drop" | "$PROGRAM" --seed 574 --flashes 9223372036854775807 > out
grep -q '^Your rivals doubt your bets of up to 4 chips\.$' out
grep -q "You're out of chips" out

# A huge number is no flash.
{ echo drop; printf 'review '; head -c 1000000 /dev/zero | tr '\0' 1; } | "$PROGRAM" --seed 7 > out
grep -q 'Only a finished flash can be reviewed' out
