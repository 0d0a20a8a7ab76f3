# Notes

## Rules that must always hold
1. All five counts come from one strike, which is fixed before the first bet and never moves.
2. No chip is ever made or lost, and nobody stakes chips that they don't have.
3. Nobody wins more from a rival than they staked themselves.
4. The nearest lookout who stayed in is paid in full, and one who dropped out wins nothing.
5. The computer lookouts bet without knowing anyone else's count, or where the strike was.
6. A hint never lies, and my ring always has the real strike on it.
7. Nobody gets to the showdown without matching the highest stake or going all in.
8. Once a flash is over, I pay no further ante until I enter a blank line. Spaces just before the
   end of the input count as one.
9. The options in the last line, with the same typed lines, play the same game again, word for word.
10. The winnings lines account for every chip that changed hands, and no others.
11. Until a flash's showdown, `odds`, `review` and `tells` tell me nothing about its strike or a
    rival's count beyond what follows from my own count, the hints so far and the bets.
12. Asking is free. With or without those commands, the same moves play the same game.
13. A review has no hindsight. A move's chance comes only from what its maker knew then, so mine is
    what `odds` showed me on that turn.
14. All that doubt ever does to a rival's move is turn dropping out into a call, and only when the
    latest bet or raise is mine and within that flash's printed limit.
15. A storm in which I bluff once at most plays as it would without doubt, word for word.
16. A bet or raise is never a bluff if its maker could see that no rival could win any of what it
    adds beyond a call.
17. A rival never makes a call that would at best bring back its price and might bring back less.

## Other rules
- One of the five lookouts is a person, and the computer plays the other four.
- True distance decides between equal counts, so a pot is split only at exactly equal distances.
- The nearest who stayed in wins, even if someone who dropped out was nearer.
- The map keeps its size, with one mark for every two places. README.md gives the limit of that.
- The valley is 9.6 km by 7.2 km, and lightning is equally likely at each point of a 200 m grid.
  Sound goes 343 m a second, and a count is rounded to the nearest second.
- The ante starts at 2, and goes up by 2 every five flashes. A lookout with less is all in, and one
  with nothing sits out for the rest of the storm.
- The same lookout opens all three rounds of a flash. Ada opens the first, and it goes on clockwise.
- A bet is at least the ante, and a raise at least the round's largest so far, unless it's all in.
  Even a short all-in raise lets the others raise again. Nobody can raise if every rival is all in.
- Chips that nobody matched go back. In a split pot, an odd chip goes to whoever has won least from
  that flash, and then to the first seat clockwise, starting with the player's.
- A rival weighs each side pot, and only bluffs if they'd expect to gain once everyone who isn't all
  in had dropped out. They don't risk a call just for the odd chip of a split pot.
- My rivals doubt me for the whole of a flash if, in the storm's finished flashes, I made at least
  two bluffs, and those are more than a third of my bets and raises. Two in one flash count as two.
  They never doubt each other.
- Doubt's limit counts every bluff of mine in the finished flashes, even from before doubt wore off.
- When my raise is within the limit, the halved return goes for the whole price of a call, even if a
  rival's bet that I raised takes that price over the limit.
- A flash in which I'm doubted has the doubt line between its "Pot" line and "Lightning!", even if
  the ante put me all in. A review doesn't have that line.
- Each hint has a new question and a new landmark, and rules out at least a fifth of the places that
  the hints so far had left. It may still miss your ring.
- Every showdown shows the count of everyone who was dealt in, even if all but one dropped out.
- A showdown has one "wins" line for each lookout who took chips from a rival, nearest first, with
  exactly the chips that each rival paid them. A lookout's result in the table is their own line's
  total, less what the other lines take from them.
- `check` is refused when there's a bet to answer, and `call` with nothing owed is a check. `fold`
  means `drop`, and `k`, `c`, `b`, `r`, `d`, `m`, `h` and `q` are short for the commands.
- Between flashes, a line that's empty or all white space, Unicode's included, deals the next one.
  `quit`, `q`, `help`, `h`, `?`, `review` and `tells` work as on a turn. Any other line is refused,
  `odds` included, and the game asks again.
- `odds`, `review` and `tells` take any letter case and have no short form. After each, the game
  asks the same question again. `odds` or `tells` with more words after it is an unknown line.
- A lookout's chance is how likely they are to be the nearest who's still in, given their own count
  and the hints and bets so far, weighed as the rivals weigh them. A tie counts as an equal share.
  An exact half of a percent may round either way.
- Those who are all in count toward a bluff's even share. 33% among three is under one, and 20%
  among five isn't, whatever the maker meant by the bet.
- In what a call brings back, everyone who's in contends for as much of the pot as they could match.
- The N of `review N` is read like a bet's amount, so `01` and `+1` mean 1. Anything else after
  `review`, a flash that isn't over, or having none to show, gets "Only a finished flash can be
  reviewed."
- The tells have a row for all five, and only count finished flashes. Dropping out with nothing to
  call counts as neither faced nor dropped.
- A showdown ends with one line for each lookout who bluffed in that flash, in seat order.
- After a game's last showdown come that flash's review and the tells, unless the player quit.
- The game ends after the last flash, or when the player has no chips or all of them.
- Quitting in mid-flash drops out, and the others finish it. The end of the input counts as
  quitting, once any unfinished line before it has been taken as entered.
- A seed fixes the strikes and hints, however anyone bets. It's only printed once the game is over.
  Without `--seed` it's any 64-bit number, so that there are too many to try against the showdowns.
- The last line gives `--flashes` after the seed whenever the storm's length isn't 15, even if the
  game ended early.
