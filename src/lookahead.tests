import ./game { PlayerCount }
import ./samples { grain, stone }

// With seed 1, two players have the dice 4, 5, 6, 6 and 6.
test "each move is the next player's, and scores with the grains that the earlier ones left" {
  ahead = Lookahead(Game(2, 1), [grain(5, 5), stone(6, 4), grain(6, 5)])
  expect ahead.turns.map(turn => turn.before.current_seat()) == [0, 1, 1]
  expect ahead.scores() == [15, 6, 0, 0]
}

test "a move can't use a die or a vent that an earlier one used up" {
  expect Lookahead(Game(2, 1), [grain(5, 5), grain(5, 4), grain(1, 0)]) fails RefusedMove {
    at: 1,
    move_count: 3,
    placement: grain(5, 4),
    refusal: :not_on_offer,
  }

  expect Lookahead(Game(2, 1), [stone(6, 0), stone(4, 0), grain(6, 0)]) fails RefusedMove {
    at: 2,
    move_count: 3,
    placement: grain(6, 0),
    refusal: :vent_is_sealed,
  }
}

test "from any turn, a line reaches the end of the round and no further" (
  players: PlayerCount,
  seed: Int,
  extra: Placement,
) {
  var game = Game(players, seed)
  while not game.is_over() {
    var starts = List<Game>(), moves = List<Placement>()
    for _ in 0..2 * players {
      placement = computer.choose(game, :gentle)
      starts.push(game)
      moves.push(placement)
      _ = game.play(placement)
    }

    for at, start in starts {
      expect Lookahead(start, moves[at..]).scores() == game.scores
      _ = Lookahead(start, moves[at..] + [extra]) catch refused {
        expect refused == RefusedMove {
          at: moves.size - at,
          move_count: moves.size - at + 1,
          placement: extra,
          refusal: :round_is_over,
        }

        continue
      }

      panic("the line went past the end of the round")
    }
  }
}
