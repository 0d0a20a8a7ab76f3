# Closest to the Lightning

This is a betting game for the terminal, where your hand is the number of seconds before the
thunder.

You and four computer lookouts see one flash from five hilltops, and each of you secretly counts the
seconds until the thunder. Your count puts the strike on a ring around your hill, and where it was
on that ring decides what everyone else counted. You bet on having been nearest. Your rivals weigh
their own rings against how everyone has bet, and they bluff.

## Playing a storm

A game is one storm, and everyone starts it with 100 chips. Build the game, and then run it:

    stet build
    tmp/main                         # a new storm of 15 flashes
    tmp/main --seed 7 --flashes 5    # the storm on this page

The examples below all come from that second storm. Type the lines that they give, in order, and
you'll see the same. After the help and the antes, it begins like this:

```text
Lightning! You count 11 seconds, and then comes a long roll of thunder.
+-------------------- north ---------------------+
|                                                |  Your ring: 11 seconds
|                                                |
|                                                |          count  nearest
|                C                               |  # You      11      11%
|                ccccciiiiiiiiiiii               |  a Ada    5-16      25%
|             cccccc       I   iiiiii            |  c Cal    1-22      17%
|           cccc                   iirr          |  i Ivo    1-18      21%
|         cac                         rrr        |  r Rosa   5-16      27%
|        aa                             rr       |
|      aaa          A        R           rrr     |  Capitals are the hills.
|      aa                                 rr     |  Each mark on the ring shows
|     aa                                   rr    |  who'd be nearest there.
|     aa                                   rr    |
|     aa                 Y                 rr    |
|     aa                                   rr    |
|     aa                                   rr    |
|     a##                                 ###    |
|      ##                                 ##     |
+--|- 2 km --|-----------------------------------+
  Ada checks.
  Cal checks.
  Ivo bets 6.
  Rosa calls 6.
Pot 22, you have 98, 6 to call. Your move: call, raise 6-92 or drop?
```

You win on the `#`s. A mark covers two places and names one winner, so go by the percentages when
it's close. They come from the map alone. A hill or another mark can hide every `#` on your map.

A flash has three rounds of betting, with a true hint about the strike before the second and the
third. A hint may rule out none of your ring. Then the showdown maps the strike, shows the counts
and pays the pot. The nearest lookout who stayed in wins, but takes no more from each rival than
they staked themselves. What's left goes to the next nearest.

### What you can type

| Command | Other forms | What it does |
|-|-|-|
| `check` | `k` | You stay in for free. It's refused if there's a bet to answer. |
| `call` | `c` | You match the bet, as far as your chips go. With nothing to call, it's a check. |
| `bet N` | `b N`, `raise N`, `r N`, `raise by N` | You put in N chips more than a call. |
| `all in` | `all` | You raise by all that you have, or just call if you can't raise. |
| `drop` | `d`, `drop out`, `fold`, `f` | You give up this flash, and your stake. |
| `map` | `m` | It draws your ring again. |
| `odds` | | It shows who's likely to be nearest. |
| `review` | `review N` | It goes over the last finished flash, or flash N. |
| `tells` | | It counts everyone's bets, bluffs and drops. |
| `help` | `h`, `?` | It prints the rules. |
| `quit` | `q` | You leave the game. In mid-flash you drop out, and the others finish it. |

Capitals make no difference. A bet or raise is at least the ante, and at least the round's largest
so far, unless it puts you all in.

Between flashes, press Enter alone to go on. `review`, `tells`, `help` and `quit` work there too,
and anything else is refused. The end of the input counts as quitting, but spaces just before it
count as a blank line, so they deal the next flash first.

### The ante and the end

Everyone pays an ante as a flash is dealt. It starts at 2 chips and rises by 2 every five flashes,
so it's 4 from flash 6 and 6 from flash 11. A lookout who can't cover it is all in, and one with
nothing sits out for the rest of the storm.

The game ends after the last flash, or sooner if a showdown leaves you with no chips or with all
500. Unless you quit, you then get the last flash's review and the tells. The standings follow, and
the last line gives the options that play the storm again. Ctrl-C or an input error ends the game
without that line. The random numbers aren't cryptographic, and a short `--seed` of your own can be
worked out from a few showdowns.

## Reading the bets

`odds` gives the map's percentages again, and beside them the same with the bets weighed as your
rivals weigh them. Your own figure by bets is your *chance*. Type `odds` at the question above:

```text
      by map  by bets
You      11%       1%
Ada      25%       3%
Cal      17%      10%
Ivo      21%      68%
Rosa     27%      17%
Calling 6 brings back 0.4 on average.
```

The last line is what you'd expect to be paid from the pot with your call in it, if nobody else
dropped out. It counts side pots and your own chips. It leaves out the calls that others have yet to
make, and so does a rival who weighs a call.

Now type `raise 6`, and then `drop` when Rosa bets. The showdown ends by naming those who bluffed.
Type `review` to see each move with its maker's count, and their chance just before it:

```text
--- Flash 1 in review ---
  Ada checks. (10 s, 16%)
  Cal checks. (10 s, 17%)
  Ivo bets 6. (4 s, 50%)
  Rosa calls 6. (6 s, 18%)
  You raise by 6. (11 s, 1%, a bluff)
  Ada drops out. (10 s, <1%)
  Cal drops out. (10 s, <1%)
  Ivo calls 6. (4 s, 37%)
  Rosa calls 6. (6 s, 20%)
Hint 1: It's pouring at the tarn: the strike was within 3 km of it.
  Ivo checks. (4 s, 43%)
  Rosa bets 28. (6 s, 20%, a bluff)
  You drop out. (11 s, <1%)
  Ivo drops out. (4 s, 12%)
```

A bet or raise is a *bluff*, whoever makes it, when both of these hold:
- It has less than an even share: the printed chance, times the lookouts then in, is under 100.
- Some rival is still in, could match some of what it adds beyond a call, and is strictly nearer
  than its maker somewhere on the maker's ring, given the hints so far.

So a raise that nobody can match is no bluff, and nor is a bet that's sure to win its side pot. A
bet that's only likely to win its side pot can still be a bluff.

Next, type `tells`. Over the storm's finished flashes, it counts each lookout's bets and raises, the
bluffs among them, the turns with something to call, and how many of those they dropped out on:

```text
      bets  bluffs  faced  dropped
You      1       1      2        1
Ada      0       0      1        1
Cal      0       0      1        1
Ivo      1       0      2        1
Rosa     1       1      2        0
```

## A name for bluffing

Your rivals *doubt* you while you've made at least two bluffs in this storm, and those are more than
a third of your bets and raises. Honest bets can wear the doubt off, and more bluffs can bring it
back. They go by your row of the tells, so doubt only changes between flashes: until the showdown,
they can't know which of your bets were bluffs. They never doubt each other.

Press Enter for flash 2, bluff again with `bet 2`, type `drop`, and press Enter once more:

```text
=== Flash 3 of 5, ante 2 ===
Pot 10. Chips: You 80, Ada 94, Cal 94, Ivo 82, Rosa 140.
Your rivals doubt your bets of up to 12 chips.
```

That *limit* is twice your largest bluff in the storm's finished flashes, and the line gives it even
if you have fewer chips. A size is the N of "You bet N" or "You raise by N", matched or not.

In such a flash, whenever the latest bet or raise is yours and within the limit, a rival needs only
half of their usual return to call. Ada then needs to expect 0.5 times the price back, Cal 0.45, Ivo
0.6 and Rosa 0.3. Against a larger one, they need their usual return.

With or without doubt, a rival only risks a call that might lose if it could gain a whole chip. They
never drop out when a call is sure to bring back at least its price.

## What's proved

These rules are proved for every game. They're about what the program works out rather than what it
prints, and they take its counts, distances, hints' answers and prices of calls as given.

- **The strike.** All five counts and the showdown come from one strike, which no bet moves, and
  which neither your count nor a hint rules out. Each flash is dealt from new random numbers, and no
  bet affects its strike or hints.
- **The hints.** Each has a new question and a new landmark, and rules out at least a fifth of the
  places that were left in the valley. Which question is asked gives away nothing more.
- **The chips.** Those in hand and in the pot always add up to 500. A move only takes the mover's
  own chips into their own stake, and never more than they have. Only a blank line deals the next
  flash and takes its ante, though one that's typed ahead counts.
- **The bets.** A raise is accepted just when it's within its limits, and a refused one changes
  nothing. It's at least the ante and the round's largest, unless it's all in. There's no showdown
  until everyone who's in has matched the highest stake, or is all in.
- **The pot.** The nearest who stayed in takes as much of each stake as they matched and no more,
  and the rest goes to the next nearest in the same way. Someone who dropped out gets nothing back.
  Those who tie with equal stakes get the same to within one chip. The record of who paid whom adds
  up to each gain or loss, and each payer dropped out or was farther off.
- **The rivals.** A rival's move depends only on their own count, the hints so far, the betting, any
  doubt of you, and their own random numbers, which no other rival's turn touches. The move that's
  played is the one that they decided on. By their own figures, they never make a call that might
  lose and can't gain a chip, or drop out when a call can't lose.
- **Bluffs and doubt.** No bet is judged a bluff if its maker could see that no rival could win any
  of what it adds beyond a call. Doubt comes from earlier flashes alone, and lasts a whole flash.
  All that it does is turn dropping out into a call, and only when the latest bet or raise is yours
  and within that flash's limit.
- **What you learn.** Your ring and your odds come from your own count, the hints so far and the
  bets. A flash can't be reviewed until its betting is over, and a move's chance there comes from
  just what its maker could see on that turn. The seed's line waits until the game is over.
- **What you type.** Your move is the one that your line was read as. On your turn, `odds`, `review`
  and `tells` change nothing in the game.

## What's only tested

Nothing in this list is proved. Tests try it on examples, on random games or against plain models.

- **The program.** It doesn't crash or hang, and its words, tables and maps show what it worked out.
- **The strike and the hints.** Counts, distances and hints are right at every point of the valley.
  Lightning is equally likely at each point, and each hill is nearest to a fifth of them.
- **The bets.** The ante rises and the game ends as described above. A call's price is right, and
  everyone gets their turns, in order and in all three rounds.
- **The pot.** Ties with unequal stakes and odd chips are shared rightly, and the winnings lines
  give every chip that changed hands and no others.
- **The rivals.** Their random numbers aren't the strike's or another rival's, and their figures for
  a call match the real pot. They bluff, and they beat players who ignore the map.
- **Bluffs and doubt.** Every bet that meets the definition is judged a bluff, and the tells count
  them rightly. Doubt starts, stops, sets its limit and adds calls as described above.
- **What you learn.** Nothing that's printed before a showdown gives away more than your count, the
  hints and the bets. The answers to `odds`, `review` and `tells` are right, and your chance in a
  review is what `odds` showed you. No earlier line shows the seed, and a new game has too many
  seeds to try them all.
- **What you type.** Your lines are read rightly, and asking between flashes is free. The options in
  the last line, with the same typed lines, play the same game again.

Two tested things are also checked as the game runs, and it would stop if either failed: that a
rival's bet is legal, and that there's a question left to ask for a hint.

## For programmers

`stet prove --thorough` proves the claims, and `stet test --thorough --scripts` runs the tests.
NOTES.md has the rules that must always hold, and the finer ones that this page leaves out.

The tests of a rule are in the .tests file beside its module, as doubt.tests is beside doubt.stet.
Those that span modules are in secrecy.tests, read_back.tests and doubt_model.tests. Their shared
helpers are in fixtures.tests, outcomes.tests, transcripts.tests and the top of play.tests.
