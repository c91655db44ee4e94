// Plays whole games at every size of table, and reads what's printed as a player would. Nothing
// here calls the code that words it.
import random
import ./computer
import ./game { Game, PlayerCount }
import ./pool { Role }
import ./samples { width_of }
import ./session { Session }
import ./session/games { Move, any_move, move_of, names, play_any }
import ./session/printed { look, read_board, refusal }

fn line_text(moves: [Move]) -> Text { moves.map(move => move.text()).join(", ") }

test "every board of a game against the computer fits in 80 columns, the last one too" (seed: Int) {
  var session = Session(["You"], seed, computers: each(1, 2, 3)), rng = random.stream(seed, 1)
  stones_in_five = rng.between(1, 2)
  while not session.is_finished() {
    reply = session.respond(any_move(edit rng, session.game, stones_in_five).text())
    (_, some(board)) = reply.cut_text("\n\n") else continue
    expect width_of(board.lines()[1..8]) <= 80
    _ = read_board(board)
  }
}

// Really plays the moves, and makes the numbered form out of their own previews and reports. Those
// after the first `typed` are guesses.
fn numbered_by_playing(take session: Session, moves: [Move], typed: Int) -> Text {
  var lines = List<Text>()
  for at, move in moves {
    note = if at < typed { "" } else { " (a guess)" }
    lines.push("{at + 1}. {names[session.game.current_seat()]}: {move.text()}{note}")

    preview = session.respond("preview {move.text()}").lines().map(line => "{line}")
    report = session.respond(move.text()).cut_text("\n\n").0.lines().map(line => "{line}")
    expect report[0].contains(" played ")
    lines.extend(if at == moves.size - 1 { preview[1..preview.size - 1] } else { report[1..] })
    lines.push(preview[preview.size - 1])
  }

  game = session.game
  totals = List.filled_by(game.player_count, seat => "{names[seat]} {game.scores[seat]}")
  "{lines.join("\n")}\nScore then: {totals.join(", ")}\n"
}

fn gentle_moves(take game: Game, count: Int) -> List<Move> {
  var moves = List<Move>()
  for _ in 0..count {
    placement = computer.choose(game, :gentle)
    _ = game.play(placement)
    moves.push(move_of(placement))
  }

  moves
}

// A name can change the width of a column, so runs of spaces aren't compared.
fn words_by_line(printed: Str) -> List<Text> {
  printed.lines().map(line => line.words().list().join(" "))
}

// What `weigh` says now, as it would have been worded beforehand.
fn advice_foreseen(edit session: Session, weigh: Str) -> Text {
  advice = session.respond(weigh)
  if advice.starts_with("There's no") { return advice }

  player = names[session.game.current_seat()]
  dice = session.respond("look").lines()[9].trim_prefix("Dice:  ")
  "Then {player} would choose from {dice}.\n{advice.replace("you", player)}"
}

const round_is_over = "The round is over by then.\n"

// Tries each way of looking ahead on a random line. `real` is the same game, and plays that line.
fn expect_a_line_to_come_true(
  edit session: Session,
  take real: Session,
  edit rng: random.Rng,
  stones_in_five: Int,
) {
  start = real
  turns_left = real.game.seats_to_play().size
  var moves = List<Move>()
  for _ in 0..rng.between(0, turns_left) {
    moves.push(play_any(edit real, edit rng, stones_in_five))
  }

  (line, ends_round) = (line_text(moves), moves.size == turns_left)

  guesses = gentle_moves(real.game, turns_left - moves.size)
  expect session.respond("forecast {line}")
    == numbered_by_playing(start, moves + guesses, moves.size)
  if moves.is_empty() { return }
  if moves.size > 1 {
    expect session.respond("preview {line}") == numbered_by_playing(start, moves, moves.size)
  }

  for weigh in ["weigh", "weigh {rng.between(1, 6)}"] {
    expected = if ends_round { round_is_over } else { advice_foreseen(edit real, weigh) }
    expect words_by_line(session.respond("{weigh} after {line}")) == words_by_line(expected)
  }

  // One more move is refused just as it really would be, unless the round has no turn for it.
  extra = Move { role: Role.all[rng.below(2)], pips: rng.between(1, 6), vent: rng.below(6) }
  refused = if ends_round {
    some(round_is_over)
  } else {
    refusal(extra, look(edit real), real.game.tray)
  }

  if refused is some(reason) {
    for command in ["preview", "forecast", "weigh after"] {
      expect session.respond("{command} {line}, {extra.text()}, {extra.text()}")
        == "Move {moves.size + 1}: {reason}"
    }
  }
}

test "what's seen ahead comes true, and the game goes on as if nobody had looked" (seed: Int) {
  players: PlayerCount = each(2, 3, 4)
  var session = Session(names[..players], seed), unseen = Session(names[..players], seed)
  var rng = random.stream(seed, 1)
  stones_in_five = rng.between(1, 4)
  while not session.is_finished() {
    expect_a_line_to_come_true(edit session, unseen, edit rng, stones_in_five)
    _ = session.respond(play_any(edit unseen, edit rng, stones_in_five).text())
    expect session.respond("look") == unseen.respond("look")
  }
}
