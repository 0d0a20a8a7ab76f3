# Notes

## Rules that must always hold
1. All five counts come from one strike, which is fixed before the first bet and never moves.
2. No chip is ever made or lost, and nobody stakes chips that they don't have.
3. Nobody wins more from a rival than they staked themselves.
4. The nearest lookout who stayed in is paid in full, and one who dropped out wins nothing.
5. The computer lookouts bet without knowing anyone else's count, or where the strike was.
6. A hint never lies, and my ring always has the real strike on it.
7. Nobody gets to the showdown without matching the highest stake or going all in.
8. Once a flash is over, I pay no further ante until I enter a blank line. That's one that's empty
   or all white space, Unicode's included, even if the input ends before the line does.
9. The options in the last line, with the same typed lines, play the same game again, word for word.
   They give `--flashes` after the seed whenever the length isn't 15, even if the game ended early.
10. The winnings lines account for every chip that changed hands, and no others. Each lookout who
    took chips from a rival has one, nearest first, with exactly what each rival paid them. A result
    in the table is the total of that lookout's line, less what the other lines take from them.
11. Until a flash's showdown, `odds`, `review` and `tells` tell me nothing about its strike or a
    rival's count beyond what follows from my own count, the hints so far and the bets.
12. Asking is free. After any of those commands the game asks the same question again, and with or
    without them, the same moves play the same game.
13. A review has no hindsight. A move's chance comes only from what its maker knew then, so mine is
    what `odds` showed me on that turn.
14. All that doubt ever does to a rival's move is turn dropping out into a call, and only when the
    latest bet or raise is mine and within that flash's printed limit. A storm in which I bluff once
    at most plays as it would without doubt, word for word.
15. A bet or raise is never a bluff if its maker could see that no rival could win any of what it
    adds beyond a call.
16. A rival never makes a call that might bring back less than its price, unless it could gain a
    whole chip. The odd chip of a split pot doesn't count, even if it would be theirs.

## Other rules
- The valley is 9.6 km by 7.2 km, and lightning strikes at the points of a 200 m grid. Sound goes
  343 m a second, and a count is rounded to the nearest second.
- Without `--seed`, the seed is any 64-bit number.
- The same lookout opens all three rounds of a flash. Ada opens the first, and it goes on clockwise.
- Even a short all-in raise lets the others raise again. Nobody can raise if every rival is all in.
- True distance decides between equal counts, so a pot is split only at exactly equal distances.
- Chips that nobody matched go back. In a split pot, an odd chip goes to whoever has won least from
  that flash, and then to the first seat clockwise, starting with the player's.
- Every showdown shows the count of everyone who was dealt in, even if all but one dropped out. Its
  bluffers have a line each, in seat order.
- A lookout's chance is of being the nearest who's still in, and a tie counts as an equal share. An
  exact half of a percent may round either way.
- In what a call brings back, everyone who's in contends for as much of the pot as they could match.
- A rival weighs each side pot, and only bluffs if they'd expect to gain once everyone who isn't all
  in had dropped out.
- Those who are all in count toward a bluff's even share. What the maker meant by a bet doesn't
  matter.
- When my raise is within doubt's limit, the halved return goes for the whole price of a call, even
  if a rival's bet that I raised takes that price over the limit.
- A flash in which I'm doubted has the doubt line even if the ante put me all in. A review doesn't
  have that line.
- On a turn, `odds` or `tells` with more words after it is an unknown line.
- The N of `review N` is read like a bet's amount, so `01` and `+1` mean 1. Anything else after
  `review`, a flash that isn't over, or having none to show, gets "Only a finished flash can be
  reviewed."
- The tells have a row for all five. Dropping out with nothing to call counts as neither faced nor
  dropped.
- An unfinished line at the end of the input is taken as entered.
