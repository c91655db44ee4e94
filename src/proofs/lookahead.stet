// Why looking ahead agrees with really playing.
part of lookahead

// The game after this many of the turns.
spec fn Lookahead.game_at(self, at: Int) -> Game {
  if 0 <= at < @turns.size { @turns[at].before } else { @game }
}

// The game once the move is really made.
fn played(take game: Game, placement: Placement) -> Game {
  _ = game.play(placement) catch _ {}
  game
}

// Looks ahead, and then really plays the turns. Each is the same player's, meets the same pool and
// does the same to it. The scores come out the same, and so does all that the next player can see.
// Nothing calls this. It's code, and not a lemma, because a claim can't make a move.
pub fn what_is_seen_comes_true(
  take game: Game,
  moves: [Placement],
  guesses: Bool,
) -> ProofOnly<Bool> {
  claim result

  round = game.round()
  var ahead = Lookahead(game, moves) catch _ { return proof_only(true) }
  if guesses { ahead.guess_the_rest() }

  for at, turn in ahead.turns {
    invariant game.scores == ahead.game_at(at).scores
      and game.turns_taken == ahead.game_at(at).turns_taken
      and game.player_count == ahead.game_at(at).player_count
    invariant if game.round() == round { game.looks_like(ahead.game_at(at)) }

    if game.current_seat() != turn.before.current_seat() or game.pool != turn.before.pool {
      return proof_only(false)
    }

    outcome = game.play(turn.placement) catch _ { return proof_only(false) }
    if outcome != turn.outcome { return proof_only(false) }
  }

  proof_only(
    game.scores == ahead.scores() and match ahead.next_turn() {
      some(next) => game.round() == round and game.looks_like(next)
      none => game.round() != round or game.is_over()
    }
  )
}
