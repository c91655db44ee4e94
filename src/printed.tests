// Plays whole games at every size of table, and reads what's printed as a player would. Nothing
// here calls the code that words it.
import random
import ./samples { width_of }
import ./session { Session }
import ./session/games { any_move }
import ./session/printed { read_board }

test "every board of a game against the computer fits in 80 columns, the last one too" (seed: Int) {
  var session = Session(["You"], seed, computers: each(1, 2, 3)), rng = random.stream(seed, 1)
  stones_in_five = rng.between(1, 2)
  while not session.is_finished() {
    reply = session.respond(any_move(edit rng, session.game, stones_in_five).text())
    (_, some(board)) = reply.cut_text("\n\n") else continue
    expect width_of(board.lines()[1..8]) <= 80
    _ = read_board(board)
  }
}
