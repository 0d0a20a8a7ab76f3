# Reviews

## 2027-01-08, at e4b38e2

**No bug found.**

### What I tried
- 4,000 storms through the built game, with players who bluff, raise at every turn, keep one chip,
  always drop out, follow `odds` or move at random. That's 49,030 flashes, of which 16,574 had
  doubt, 5,405 had unequal stakes still in and 204 were ties. The longest storm had 160 flashes, and
  the slowest replay took about a tenth of a second.
- A separate program read those back. It checked the strikes, counts, hints, turns, prices, payouts,
  winnings lines, percentages, `odds`, reviews, tells, doubt and each rival's choice between calling
  and dropping out. It took the formula for weighing bets from the code, so it didn't judge that.
  All agreed, apart from the rounding in 6 below.
- Each storm again from its last line, without asking anything. The moves, maps and results matched.
- The ticket's six cases, bad options, a closed input and a folder as input. Amounts that are zero,
  negative, huge or just outside the limits. Capitals, tabs, CRLF, bytes that aren't text, a
  no-break space and a line of 10 MB.

### For the owner to decide
None of these breaks a written rule.

1. **Should a bet that's sure to win its side pot count as a bluff?** It matters more now that
   bluffs bring doubt. Take `--seed 127`, with a blank line at each `/`: `drop` / `drop` / `bet 2`,
   `call`, `bet 2` / `bet 2` three times / `bet 2` three times / `drop` / `bet 4` three times /
   `bet 4` three times. At the last bet Rosa is all in, so only Ada can answer. You counted 11 and
   the map gives Ada 12-14, so you can't lose those chips. The review says "You bet 4. (11 s, 0%, a
   bluff)", and the tells count it. This happened twice in the 4,000 storms.
2. **Should `odds` count the chips of those who have yet to call?** It has them contend for the pot
   without paying, so a good call can look bad. With `--seed 499`, `odds` says "Calling 5 brings
   back 4.6 on average." But if nobody else dropped out, three more would have to call, and the same
   chance would bring back 8.1. That difference took the figure across the price in 1,368 of 37,771
   answers. The rivals price their calls in the same way.
3. **Should spaces just before the end of the input still cost an ante?** With `--seed 7`, `drop`
   and then two spaces with no Enter deal flash 2, so you leave with 96 chips and not 98. An earlier
   ticket allowed this, but rule 8 in NOTES.md doesn't mention it.
4. **Should the map always have a `#` when you could win?** With `--seed 1080` you count 0, and your
   hill hides the whole ring. With `--seed 167` and `raise 7`, the second map has none for a chance
   under 1%. That's 100 of 74,437 maps, and about one in a hundred lacks a rival's mark. The table
   beside the map was always right.
5. **Should a game that's cut off give its seed?** After Ctrl-C or an input error there's no last
   line, so a storm that began without `--seed` can't be played again.
6. **Does it matter which way an exact half rounds?** In four storms, a chance such as 37.5% went
   the other way from my check. So `odds` can give 38% by map and 37% by bets for the same chance.
   No verdict on a bluff changed.

I tried the other gaps that README.md and NOTES.md name, and saw no harm in them. Both hints can
miss your ring (`--seed 2175`). Doubt waits for the next flash, which is NOTES.md's open question.
Two showdowns picked out seed 1234 from the first 10,000, but whoever types a seed knows it already.
