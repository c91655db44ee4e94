// Tries the coming turns of a round on a copy of the game.
import ./computer
import ./game { Game }
import ./pool { Outcome, Placement, Pool, Refusal, Seat, max_players }

pub data Turn { seat: Seat, placement: Placement, is_guess: Bool, before: Pool, outcome: Outcome }

// `at` is the move's position in its line, from 0.
pub data RefusedMove { at: Size, refusal: Refusal }

pub type Lookahead {
  pub readonly turns: List<Turn> = [],
  game: Game,  // As those turns leave it. If they end the round, its dice are made up.
  round: Int,
}

// Takes the coming turns with these moves. Fails with the first RefusedMove.
pub fn Lookahead.new(game: Game, moves: [Placement]) -> Lookahead {
  var ahead = Lookahead { game: game.without_later_dice(), round: game.round() }
  for at, placement in moves {
    ahead.play(placement, is_guess: false) catch refusal { fail RefusedMove { at, refusal } }
  }

  ahead
}

// Takes the rest of the round's turns as a gentle computer would.
pub fn Lookahead.guess_the_rest(edit self) {
  while not @is_round_over() {
    placement = computer.choose(@game, :gentle)
    @play(placement, is_guess: true) catch _ { panic("the computer chooses among legal moves") }
  }
}

pub fn Lookahead.scores(self) -> [Int; max_players] { @game.scores }

// The game that the next player would face, or none if the round is over by then.
pub fn Lookahead.next_turn(self) -> Game? {
  if @is_round_over() { none } else { @game }
}

fn Lookahead.is_round_over(self) -> Bool { @game.is_over() or @game.round() != @round }

fn Lookahead.play(edit self, placement: Placement, is_guess: Bool) {
  if @is_round_over() { fail Refusal.round_is_over }

  seat = @game.current_seat()
  before = @game.pool
  outcome = @game.play(placement)
  @turns.push(Turn { seat, placement, is_guess, before, outcome })
}
