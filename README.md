# Closest to the Lightning

A betting game for the terminal, where your hand is the number of seconds before the thunder.

You and four computer lookouts see one flash from five hilltops. Your count puts the strike on a
ring around your hill, and where it was on that ring decides what everyone else counted. You bet on
having been nearest, over three rounds, with a true hint about the storm between them. Your rivals
weigh their own rings against how everyone has bet, and they bluff. Each showdown maps the strike
and pays the pot.

    stet build
    tmp/main                         # a new storm of 15 flashes, with 100 chips each
    tmp/main --seed 7 --flashes 5    # the storm below

Type `check`, `call`, `bet N`, `raise N` (by N, on top of the call), `all in` or `drop`. There are
also `map`, `help` and `quit`.

```text
Lightning! You count 11 seconds, and then comes a long roll of thunder.
+-------------------- north ---------------------+
|                                                |  Your ring: 11 seconds
|                                                |
|                                                |          count  nearest
|                C                               |  # You      11      11%
|                ccccciiiiiiiiiiii               |  a Ada    5-16      25%
|             cccccc       I   iiiiii            |  c Cal    1-22      17%
|           cccc                   iirr          |  i Ivo    1-18      21%
|         cac                         rrr        |  r Rosa   5-16      27%
|        aa                             rr       |
|      aaa          A        R           rrr     |  Capitals are the hills.
|      aa                                 rr     |  Each mark on the ring shows
|     aa                                   rr    |  who'd be nearest there.
|     aa                                   rr    |
|     aa                 Y                 rr    |
|     aa                                   rr    |
|     aa                                   rr    |
|     a##                                 ###    |
|      ##                                 ##     |
+--|- 2 km --|-----------------------------------+
  Ada checks.
  Cal checks.
  Ivo bets 6.
  Rosa calls 6.
Pot 22, you have 98, 6 to call. Your move: call, raise 6-92 or drop?
```

You win on the `#`s. The percentages come from the map alone, so reading the bets is up to you.

## What's proved

These hold for every call that returns. Tests, not proofs, show that the game doesn't crash or hang.

- All five counts and the showdown come from one strike, which no bet or hint moves. Neither your
  count nor a hint ever rules that strike out.
- The chips in hand and in the pot always add up to 500, and betting only moves a lookout's own
  chips into their own stake. A refused bet changes nothing.
- Nobody wins more from a rival than they staked themselves, and someone who dropped out wins
  nothing. If one lookout was nearest of those who stayed in, they get every chip that they matched.
- Everyone who's in at the showdown has matched the highest stake, or is all in.
- A computer lookout decides from the view of their own seat. That view is the same wherever the
  strike was, if their own count, the hints so far and the betting are the same.

## What's only tested, or checked as it runs

- Tested: that counts follow the speed of sound, that each hill is nearest to a fifth of the valley,
  and that a hint's wording is true.
- Tested: who gets side pots and split pots, against a model of poker's rules.
- Tested: that the rivals make only legal bets, bluff, and beat players who ignore the map.
- Tested: the maps, the commands and the printed results.
- Checked as it runs: that nobody's chips go below zero, and that there's no showdown until the
  betting is over.

NOTES.md has the finer rules.
