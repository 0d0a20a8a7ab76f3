# Closest to the Lightning

A betting game for the terminal, where your hand is the number of seconds before the thunder.

You and four computer lookouts see one flash from five hilltops. Your count puts the strike on a
ring around your hill, and where it was on that ring decides what everyone else counted. You bet on
having been nearest, over three rounds, with a true hint about the storm between them. Your rivals
weigh their own rings against how everyone has bet, and they bluff. Each showdown maps the strike
and pays the pot.

    stet build
    tmp/main                         # a new storm of 15 flashes, with 100 chips each
    tmp/main --seed 7 --flashes 5    # the storm below

Type `check`, `call`, `bet N`, `raise N` (by N, on top of the call), `all in` or `drop`. There are
also `map`, `odds`, `review`, `tells`, `help` and `quit`. Between flashes, press Enter alone to go
on. Spaces just before the end of the input count as a blank line, so they deal the next flash too.

A game's last line gives the seed that plays it again. Ctrl-C or an input error ends the game
without its seed.

```text
Lightning! You count 11 seconds, and then comes a long roll of thunder.
+-------------------- north ---------------------+
|                                                |  Your ring: 11 seconds
|                                                |
|                                                |          count  nearest
|                C                               |  # You      11      11%
|                ccccciiiiiiiiiiii               |  a Ada    5-16      25%
|             cccccc       I   iiiiii            |  c Cal    1-22      17%
|           cccc                   iirr          |  i Ivo    1-18      21%
|         cac                         rrr        |  r Rosa   5-16      27%
|        aa                             rr       |
|      aaa          A        R           rrr     |  Capitals are the hills.
|      aa                                 rr     |  Each mark on the ring shows
|     aa                                   rr    |  who'd be nearest there.
|     aa                                   rr    |
|     aa                 Y                 rr    |
|     aa                                   rr    |
|     aa                                   rr    |
|     a##                                 ###    |
|      ##                                 ##     |
+--|- 2 km --|-----------------------------------+
  Ada checks.
  Cal checks.
  Ivo bets 6.
  Rosa calls 6.
Pot 22, you have 98, 6 to call. Your move: call, raise 6-92 or drop?
```

You win on the `#`s. A mark covers two places and names one winner, so go by the percentages when
it's close. They come from the map alone. A hill or another mark can hide every `#` on your map.

## Reading the bets

On your turn, `odds` gives those percentages again, and beside them the same with the bets weighed
as your rivals weigh them. Your own is your *chance*. If there's something to call, it also says
what you'd expect to be paid from the pot with your call in it, if nobody else dropped out. That
counts side pots and your own chips. What a call brings back leaves out the calls that others have
yet to make, both here and when a rival weighs one.

```text
      by map  by bets
You      11%       1%
Ada      25%       3%
Cal      17%      10%
Ivo      21%      68%
Rosa     27%      17%
Calling 6 brings back 0.4 on average.
```

On your turn or between flashes, `review` goes over the last finished flash, and `review N` over
flash N. Each move has its maker's count, and their chance just before it.

```text
--- Flash 1 in review ---
  Ada bets 6. (10 s, 16%, a bluff)
  Cal drops out. (13 s, 0%)
  Ivo drops out. (16 s, 0%)
  Rosa drops out. (15 s, 4%)
  You drop out. (12 s, 25%)
```

A bet or raise is a *bluff*, whoever makes it, when both of these hold:
- It has less than an even share: the printed chance, times the lookouts then in, is under 100.
- Some rival is still in, could match some of what it adds beyond a call, and is strictly nearer
  than its maker somewhere on the maker's ring, given the hints so far.

So a raise that nobody can match is no bluff, and nor is a bet that's sure to win its side pot. A
bet that's only likely to win its side pot can still be a bluff.

`tells` works at the same times. Over the storm's finished flashes, it counts each lookout's bets
and raises, the bluffs among them, the turns with something to call, and how many of those they
dropped out on.

```text
      bets  bluffs  faced  dropped
You      0       0      1        1
Ada      1       1      0        0
Cal      0       0      1        1
Ivo      0       0      1        1
Rosa     0       0      1        1
```

Each showdown ends by naming those who bluffed. Unless you quit, the game ends with the last flash's
review and the tells.

## A name for bluffing

Your rivals *doubt* you while you've made at least two bluffs in this storm, and those are more than
a third of your bets and raises. Honest bets can wear the doubt off, and more bluffs can bring it
back. They go by your row of the tells, so doubt only changes between flashes: until the
showdown, they can't know which of your bets were bluffs.

```text
=== Flash 3 of 3, ante 2 ===
Pot 10. Chips: You 90, Ada 94, Cal 94, Ivo 94, Rosa 118.
Your rivals doubt your bets of up to 4 chips.
```

That *limit* is twice your largest bluff in the storm's finished flashes, and the line gives it even
if you have fewer chips. A size is the N of "You bet N" or "You raise by N", matched or not.

In such a flash, whenever the latest bet or raise is yours and within the limit, a rival needs only
half of their usual return to call. Ada then needs to expect 0.5 times the price back, Cal 0.45, Ivo
0.6 and Rosa 0.3. Against a larger one, they need their usual return. They don't doubt each other.

With or without doubt, a rival never makes a call that would at best bring back its price and might
bring back less. Nor do they drop out when a call is sure to bring back at least its price.

## What's proved

Three things are only tested, for all of the rules below:
- that the game doesn't crash or hang
- that it reads your lines rightly, and that its words, tables and maps show what it worked out
- that it works out a count, a distance and a hint's answer rightly from the strike

The rules:
- **The strike.** All five counts and the showdown come from one strike, which no bet or hint moves.
  Neither your count nor a hint ever rules it out.
- **The deal.** Each flash is dealt from new random numbers, and no bet affects its strike or hints.
  That strikes are spread evenly is only tested.
- **The next ante.** After a flash, only a blank line deals the next. One typed ahead counts.
  The end of the input deals nothing, though spaces typed just before it count as a blank line.
- **The hints.** Each has a new question and a new landmark, and rules out at least a fifth of the
  places that were left in the valley, though maybe none of your ring. Which question is asked gives
  away nothing more about the strike.
- **The chips.** Those in hand and in the pot always add up to 500. A move only takes the mover's
  own chips into their own stake, and never more than they have. A refused bet changes nothing.
- **The bets.** A raise is at least the ante and the round's largest so far, unless it's all in, and
  it's accepted whenever it's within its limits. There's no showdown until everyone who's in has
  matched the highest stake, or is all in. The size of the ante, the exact price of a call, and that
  everyone gets their turns, in order and in all three rounds, are only tested.
- **The pot.** Nobody wins more from a rival than they staked themselves, and someone who dropped
  out gets nothing back. The nearest who stayed in takes as much of each stake as they matched, and
  what's left goes to the next nearest in the same way. Those who tie with equal stakes get the same
  to within one chip. Their shares when the stakes differ, and who gets an odd chip, are only
  tested.
- **The winnings.** A showdown's record of who paid whom adds up to each lookout's gain or loss.
  Chips only go to someone who stayed in, from someone who dropped out or was farther off.
- **The rivals.** A rival's move depends only on their own count, the hints so far, the betting,
  any doubt of you, and their own random numbers, which no other rival's turn touches. The move
  that's played is the one that they decided on. That those numbers aren't the strike's or another
  rival's is only tested.
- **Their calls.** By a rival's own figures for the least and the most that a call could bring back,
  they never make one that might lose and can't gain a chip, or drop out when one can't lose. That
  those figures match the real pot is only tested.
- **Doubt.** All that it does to a rival's move is turn dropping out into a call, and only when the
  latest bet or raise is yours and within the limit in that flash's doubt line. It's worked out from
  the earlier flashes alone, and stays the same for a whole flash. Which bluffs bring it on, that
  the limit is twice the largest, and which calls it adds, are only tested.
- **Bluffs.** A bet or raise is never judged a bluff if its maker could see that no rival could win
  any of what it adds beyond a call. The price of that call, that every other bet with less than an
  even share is judged a bluff, and the counting of bluffs, are only tested.
- **Your side.** During a flash, your ring is drawn from your own count, the hints so far and who's
  still in. Your move is the one that your line was read as.
- **Asking.** On your turn, `odds`, `review` and `tells` change nothing in the game. The odds come
  from your own count, the hints so far and the bets, and a flash can't be reviewed until its
  betting is over. The answers themselves, and that asking between flashes is free, are only tested.
- **No hindsight.** In a review, a move's chance is worked out from just what its maker could see on
  that turn, whatever happened later. That yours is what `odds` showed you is only tested.
- **The seed.** Its line isn't printed until the game is over. That no earlier line shows it, and
  that a new game has too many seeds to try them all, are only tested. The random numbers aren't
  cryptographic, and a short `--seed` of your own can be worked out from a few showdowns.

## What's only tested

- That counts follow the speed of sound, and that a hint's wording is true, at every point of the
  valley. The proofs take a count, a distance and a hint's answer as the code works them out.
- That each hill is nearest to a fifth of the valley, and that lightning is equally likely at each
  point, by counting 345,600 strikes.
- The turns, prices and limits, against a plain model of the betting, and the payouts, against a
  model of poker's side pots.
- That nothing printed before the showdown tells you more than your count, the hints and the bets,
  by comparing 600 flashes line by line, and the answers to `odds`, `review` and `tells` in 600
  more.
- That the same moves play the same game, word for word, if you ask at every question.
- That a review has the lines that were printed in play and the showdown's counts, and that the
  bluffs, the lines that name the bluffers and the tells follow from it, by reading back 200 storms.
- Which bets are bluffs, against what the real pot could take, in 2,000 flashes with uneven stacks.
- The numbers that `odds` gives, side pots included, on a few examples.
- That the rivals make only legal bets, bluff, and beat players who ignore the map. That they don't
  drop out of a sure profit or play for a sure loss, side pots included, in 1,000 flashes, with
  and without doubt. That they make a call which breaks even at worst, and none which does at best
  and might lose, in 5,000 flashes with small stacks.
- That doubt, its limit and its line follow the bluffs in the reviews, so that one bluff changes
  nothing, and that it halves the return that a call needs, against a model in 120 storms.
- That the winnings lines give every chip that changed hands and no others, nearest winner first,
  and add up to the table's results, by reading back 1,500 showdowns with uneven stacks.
- That the options in the last line, with the same typed lines, play the same game again.
- The maps, the commands, the rising ante, how a game ends and the printed results.

## What's checked as it runs

- A rival's bet goes through the same limits as yours, and an illegal one would stop the game.
- So would having no question left to ask for a hint. A test tries every first hint.

NOTES.md has the finer rules.
