# Notes

## Open questions about the spec
- **Who wins when two lookouts have the same count?** Counts are whole seconds, and the bet is on
  "who was nearest", so the true distance decides. The pot is split only at exactly equal distances.
- **What if the nearest lookout dropped out?** Then the nearest of those who stayed in wins, as in
  poker. Otherwise a bluff could never pay.
- **How many of the five are people?** One is, and the computer plays the other four.

## Rules that must always hold
1. All five counts come from one strike, which is fixed before the first bet and never moves.
2. No chip is ever made or lost, and nobody stakes chips that they don't have.
3. Nobody wins more from a rival than they staked themselves.
4. The nearest lookout who stayed in is paid in full, and one who dropped out wins nothing.
5. The computer lookouts bet without knowing anyone else's count, or where the strike was.
6. A hint never lies, and my ring always has the real strike on it.
7. Nobody gets to the showdown without matching the highest stake or going all in.
