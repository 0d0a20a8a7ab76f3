// What holds whenever a flash is played, with one function for each subject. Nothing calls these:
// they're here to be proved.
part of play

pub fn each_sees_only_their_own_view(edit session: Session) {
  // A rival is only ever asked to decide from the view that the flash gave for their own seat.
  claim before Rival.decide(rival, view, _, _) {
    last Flash.view returned view and Rival.at(view.seat) == rival
  }

  // Outside a rival's turn, which prints nothing, the only view that's taken is the player's.
  claim never uses Flash.view except [Session.your_view, Session.take_rival_turn]

  session.play_flash()
}

// A rival who has the same view, doubt and whims in two games plays the same move in both, and is
// left with the same whims.
pub fn rival_cannot_peek(
  take a: Session,
  take b: Session,
  seat: Seat,
  doubt: Doubt?,
) -> ProofOnly<Bool> {
  proved require a.game.flash.betting.turn() == seat
  proved require identical(a.game.flash.view(seat), b.game.flash.view(seat))
  proved require identical(a.whims[seat], b.whims[seat])
  claim result

  a.take_rival_turn(doubt)
  b.take_rival_turn(doubt)
  proof_only(
    identical(a.game.flash.betting, b.game.flash.betting)
      and identical(a.whims[seat], b.whims[seat])
  )
}

pub fn doubt_is_as_announced(edit session: Session) {
  // Doubt comes from the earlier flashes alone, so it can't tell a rival anything about this one.
  claim before Rival.decide(_, _, doubt, _) { doubt == Doubt.earned(old session.tally) }

  // Only the player is doubted, and only up to the limit that this flash's line gave them.
  claim before Rival.decide(_, _, doubt, _) {
    if doubt is some(held) {
      held.seat == you and last narration.doubt_line(limit) returned _ and limit == held.limit
    }
  }

  session.play_flash()
}

// No move is made for a rival, and no whim of theirs is touched, except in their own turn.
pub fn rivals_keep_their_turns(edit session: Session) {
  claim never uses Betting.act except [Session.take_your_turn, Session.take_rival_turn]
  claim before Session.take_your_turn(now) { now.game.flash.betting.turn() == you }
  claim before Session.take_rival_turn(now, _) { are_whims_untouched(now, old session) }
  claim are_whims_untouched(session, old session)

  session.play_flash()
}

// The whims are as the last rival's turn left them, or as they were at the start if there's been
// none.
spec fn are_whims_untouched(now: Session, start: Session) -> Bool {
  (last Session.take_rival_turn(left, _) returned _ and identical(left.whims, now.whims))
    or (Session.take_rival_turn never called and identical(start.whims, now.whims))
}
