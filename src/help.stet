// The rules and the commands, which open the game and answer `help`.

pub const text = """
  Five lookouts see one flash, and each secretly counts the seconds to its
  thunder. Your count puts the strike on a ring around your hill, and where it
  was on that ring decides what everyone else counted. Bet on having been nearest.

  There are three rounds of betting, with a true hint before the second and third.
  The nearest who stays in wins, but takes no more from a rival than they staked.
  Ada is steady, Cal is brazen, Ivo is wary, and Rosa hates to drop out.
  Once showdowns have shown two bluffs of yours, they doubt you and call you more
  readily, for as long as over a third of your bets and raises have been bluffs.
  That only goes for a bet or raise of up to twice your largest bluff so far.

    check, call      stay in, for free or by matching the bet
    bet N, raise N   put in N chips more than a call
    all in           put in all that you have
    drop             give up this flash, and your stake
    odds             see who's likely to be nearest, by the map and by the bets
    review           go over the last finished flash, with each count and chance
    review N         do the same for flash N
    tells            count everyone's bets, bluffs and drops in this storm
    map, help, quit
  """
