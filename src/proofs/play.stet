part of play

// A rival who has the same view, doubt and whims in two games plays the same move in both, and is
// left with the same whims. Nothing calls this: it's here to be proved.
pub fn rival_cannot_peek(take a: Session, take b: Session, seat: Seat) -> ProofOnly<Bool> {
  proved require a.game.flash.betting.turn() == seat
  proved require identical(a.game.flash.view(seat), b.game.flash.view(seat))
  proved require Doubt.earned(a.tally) == Doubt.earned(b.tally)
  proved require identical(a.whims[seat], b.whims[seat])
  claim result

  a.take_rival_turn()
  b.take_rival_turn()
  proof_only(
    identical(a.game.flash.betting, b.game.flash.betting)
      and identical(a.whims[seat], b.whims[seat])
  )
}

// The whims are as the last rival's turn left them, or as they were at the start if there's been
// none.
spec fn are_whims_untouched(now: Session, start: Session) -> Bool {
  (last Session.take_rival_turn(left) returned _ and identical(left.whims, now.whims))
    or (Session.take_rival_turn never called and identical(start.whims, now.whims))
}
