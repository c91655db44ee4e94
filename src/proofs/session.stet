// Why an undo leaves no trace of the moves that it takes back.
part of session

spec fn Session.has_move_to_undo(self) -> Bool {
  any move in @history {
    move.before.current_seat() < @people and move.before.round() == @game.round()
  }
}

// Whether the history begins with these moves, and all the rest are the computer's.
spec fn Session.adds_computer_moves_to(self, earlier: [Turn]) -> Bool {
  @history.size >= earlier.size and every at, move in @history {
    if at < earlier.size {
      identical(move, earlier[at])
    } else {
      move.before.current_seat() >= @people
    }
  }
}

// Whether the history is the earlier session's, then a move made in its game, and then only the
// computer's moves.
spec fn Session.has_moved_on_from(self, earlier: Session) -> Bool {
  @history.size > earlier.history.size and every at, move in @history {
    if at < earlier.history.size {
      identical(move, earlier.history[at])
    } else if at == earlier.history.size {
      identical(move.before, earlier.game)
    } else {
      move.before.current_seat() >= @people
    }
  }
}

// Whether this is the later session without the last move that a person made, or the computer's
// replies to it. A person is then to play.
spec fn Session.is_one_undo_behind(self, later: Session) -> Bool {
  later.has_moved_on_from(self)
    and not @game.is_over()
    and @game.current_seat() < @people
    and @has_quit == later.has_quit
}

// Makes a move, and then an undo. If the round is still the same, the whole session is just as it
// was before the move, with its later dice and the moves that further undos would take back.
// Otherwise the undo changes nothing. Nothing calls this. It's code, and not a lemma, because a
// claim can't make a move.
pub fn undo_leaves_no_trace(take session: Session, placement: Placement) -> ProofOnly<Bool> {
  claim result

  if session.game.current_seat() >= session.people { return proof_only(true) }
  _ = session.game.preview(placement) catch _ { return proof_only(true) }

  spec before = session
  _ = session.obey(:place(placement))
  spec moved = session

  // The history now holds the game that the undo has to bring back.
  prove identical(moved.history[before.history.size].before, before.game)
  _ = session.obey(:undo)
  proof_only(
    identical(session, if moved.game.round() == before.game.round() { before } else { moved })
  )
}
