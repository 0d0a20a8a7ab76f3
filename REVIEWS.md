# Reviews

## 2027-01-08, at e4b38e2

**No bug found.**

### What I tried
- 4,000 storms through the built game, with players who bluff, raise at every turn, keep one chip,
  always drop out, follow `odds` or move at random. That's 49,030 flashes, of which 16,574 had
  doubt, 5,405 had unequal stakes still in and 204 were ties. The longest storm had 160 flashes, and
  the slowest replay took about a tenth of a second.
- A separate program read those back. It checked the strikes, counts, hints, turns, prices, payouts,
  winnings lines, percentages, `odds`, reviews, tells, doubt and each rival's choice between calling
  and dropping out. It took the formula for weighing bets from the code, so it didn't judge that.
  All agreed, apart from the rounding in 6 below.
- Each storm again from its last line, without asking anything. The moves, maps and results matched.
- The ticket's six cases, bad options, a closed input and a folder as input. Amounts that are zero,
  negative, huge or just outside the limits. Capitals, tabs, CRLF, bytes that aren't text, a
  no-break space and a line of 10 MB.

### For the owner to decide
None of these breaks a written rule.

1. **Should a bet that's sure to win its side pot count as a bluff?** It matters more now that
   bluffs bring doubt. Take `--seed 127`, with a blank line at each `/`: `drop` / `drop` / `bet 2`,
   `call`, `bet 2` / `bet 2` three times / `bet 2` three times / `drop` / `bet 4` three times /
   `bet 4` three times. At the last bet Rosa is all in, so only Ada can answer. You counted 11 and
   the map gives Ada 12-14, so you can't lose those chips. The review says "You bet 4. (11 s, 0%, a
   bluff)", and the tells count it. This happened twice in the 4,000 storms.
2. **Should `odds` count the chips of those who have yet to call?** It has them contend for the pot
   without paying, so a good call can look bad. With `--seed 499`, `odds` says "Calling 5 brings
   back 4.6 on average." But if nobody else dropped out, three more would have to call, and the same
   chance would bring back 8.1. That difference took the figure across the price in 1,368 of 37,771
   answers. The rivals price their calls in the same way.
3. **Should spaces just before the end of the input still cost an ante?** With `--seed 7`, `drop`
   and then two spaces with no Enter deal flash 2, so you leave with 96 chips and not 98. An earlier
   ticket allowed this, but rule 8 in NOTES.md doesn't mention it.
4. **Should the map always have a `#` when you could win?** With `--seed 1080` you count 0, and your
   hill hides the whole ring. With `--seed 167` and `raise 7`, the second map has none for a chance
   under 1%. That's 100 of 74,437 maps, and about one in a hundred lacks a rival's mark. The table
   beside the map was always right.
5. **Should a game that's cut off give its seed?** After Ctrl-C or an input error there's no last
   line, so a storm that began without `--seed` can't be played again.
6. **Does it matter which way an exact half rounds?** In four storms, a chance such as 37.5% went
   the other way from my check. So `odds` can give 38% by map and 37% by bets for the same chance.
   No verdict on a bluff changed.

I tried the other gaps that README.md and NOTES.md name, and saw no harm in them. Both hints can
miss your ring (`--seed 2175`). Doubt waits for the next flash, which is NOTES.md's open question.
Two showdowns picked out seed 1234 from the first 10,000, but whoever types a seed knows it already.

## 2027-01-08, at b5470c2

**No bug found.** This review looked where the one above didn't.

### What I tried
- The build from before doubt (5368c01) against today's. In 900 storms with one bluff at most, the
  two agreed word for word after the help. Doubt also does its job: a player who bets the least
  whenever nobody has bet, and calls by `odds`, falls from 102 chips to 84, over 1,500 storms.
- 3,000 new storms (67,606 flashes), read back by a checker that doesn't use the formula for
  weighing bets. It checked each cell of 112,899 ring maps, the showdowns' stars, the payouts and
  the sizes of the rivals' 79,462 bets and raises. Their bluffs were sized like their honest bets,
  and none was hopeless. No rival called for a sure loss or dropped out of a sure profit, taking
  every way that those behind them could have called or dropped out.
- That formula, against who was really nearest, in 137,772 answers to `odds`. No 0% or 100% was
  wrong. Your chance by bets was a better guide than by map, with a mean squared error of 0.118
  against 0.137. It ran up to 8 points low for these players, who chose their moves by it.
- 12,000 seeds in a row. Neighboring seeds shared strikes no more than by chance, and the size of
  Ada's opening bet didn't follow the distances of that strike or the next two.
- A terminal: Ctrl-D at both questions and in mid-line, arrow keys, the signals for resizing,
  stopping and resuming, non-blocking input and two idle minutes. No line was over 80 columns.
- Lines that resemble moves (`call 6`, `raise to 20`, `raise 6-92`, `raise 6.5`, `all-in`), which
  were all refused. A byte-order mark, repeated options, a full disk and the game piped into itself.

### For the owner to decide
None of these breaks a written rule. There's a blank line at each `/`.

1. **Should a name for bluffing be worth buying?** Two bluffs of 2 chips halve what the rivals need
   to call a bet of any size. With `--seed 999`, type `bet 2`, `bet 2`, `call` / `drop` / `all in`.
   You then have 190 chips, where before doubt you had 106. Over 1,500 storms, a player who goes all
   in above 85%, calls by `odds` and never bluffs ends on 117. Adding just enough of the least bets
   to stay doubted makes that 143, where before doubt it made 121. You wanted the name to cost you.
2. **Should a raise that nobody can match count as a bluff?** With `--seed 11316`, type `call`,
   `call`, `bet 19` / `raise 14`, `raise 60`. Ivo is all in for 60 and Cal has only 25, so the raise
   changes nothing for either, and all 60 come back. Yet it's your second bluff, and flash 3 has
   doubt. With `call` in its place, the chips are the same and there's no doubt. This happened four
   times in the 3,000 storms, and is a relative of question 1 in the review above.
3. **Should a rival make a call that can at best break even?** With `--seed 12062 --flashes 1000`,
   type `drop` / `drop` / `drop` / `bet 2`, `bet 2`, `drop` / `bet 2` three times, `drop` / `drop` /
   `bet 4` three times / `drop` / `bet 4`, `bet 4`, `drop` / `bet 4`, `drop` / `bet 6`, `drop` /
   `call` / `bet 6`, `call`, `bet 6`, `bet 6` / `drop` / `bet 6`. Rosa calls 6 with a chance of 0%.
   Ada is all in, and the side pot that Rosa could win holds just 6. It isn't quite a sure loss, and
   it happened once.
