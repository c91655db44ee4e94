// Tries the coming turns of a round on a copy of the game.
import ./computer
import ./game { Game, Turn }
import ./pool { Placement, Refusal, max_players }

part proofs/lookahead

// `at` is the move's position, from 0, in a line of `move_count` moves.
pub data RefusedMove { at: Size, move_count: Size, placement: Placement, refusal: Refusal }

pub type Lookahead {
  pub readonly turns: List<Turn> = [],
  given_count: Size = 0,  // The first turns are the moves that were given. The rest are guesses.
  game: Game,             // As the turns leave it. If they end the round, its dice are made up.
  round: Int,
}
  // Each turn is a legal one of this round, and the next carries on from it.
  claim every at, turn in @turns {
    turn.before.round() == @round
      and turn.before.allows(turn.placement)
      and turn.outcome == turn.before.preview(turn.placement)
      and identical(@game_at(at + 1), played(turn.before, turn.placement))
  }

  // Every move that was given has its turn.
  claim @given_count <= @turns.size

// Takes the coming turns with these moves. Fails with the first RefusedMove.
pub fn Lookahead.new(game: Game, moves: [Placement]) -> Lookahead {
  // It starts from the game as it stands, and its turns are just these moves.
  claim if succeeds {
    result.game_at(0).looks_like(game) and result.round == game.round()
  }

  claim if succeeds {
    result.turns.size == moves.size
      and every at, turn in result.turns { turn.placement == moves[at] and not result.is_guess(at) }
  }

  var ahead = Lookahead { game: game.without_later_dice(), round: game.round() }
  for at, placement in moves {
    ahead.play(placement) catch refusal {
      fail RefusedMove { at, move_count: moves.size, placement, refusal }
    }
  }

  ahead.given_count = moves.size
  ahead
}

// Takes the rest of the round's turns as a gentle computer would.
pub fn Lookahead.guess_the_rest(edit self) {
  // It reaches the end of the round, keeps the turns that it had, and marks the rest as guesses.
  claim @is_round_over() and @round == old @round and @given_count == old @given_count
  claim identical(@game_at(0), (old self).game_at(0))
  claim @turns.size >= (old @turns).size and every at, turn in @turns {
    if at < (old @turns).size {
      identical(turn, (old @turns)[at])
    } else {
      @is_guess(at) and turn.placement == computer.choose(turn.before, :gentle)
    }
  }

  while not @is_round_over() {
    placement = computer.choose(@game, :gentle)
    @play(placement) catch _ { panic("the computer chooses among legal moves") }
  }
}

pub fn Lookahead.is_guess(self, at: Int) -> Bool { at >= @given_count }

pub fn Lookahead.scores(self) -> [Int; max_players] { @game.scores }

// The game that the next player would face, or none if the round is over by then.
pub fn Lookahead.next_turn(self) -> Game? {
  if @is_round_over() { none } else { @game }
}

fn Lookahead.is_round_over(self) -> Bool { @game.is_over() or @game.round() != @round }

fn Lookahead.play(edit self, placement: Placement) {
  claim succeeds == (not (old self).is_round_over() and (old @game).allows(placement))

  if @is_round_over() { fail Refusal.round_is_over }

  @turns.push(@game.take_turn(placement))
}
