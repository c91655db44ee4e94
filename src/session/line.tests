// Lines of moves, which `preview`, `forecast` and `weigh after` all follow in the same way.
import random
import ../computer
import ../game { Game, PlayerCount }
import ../pool { Role }
import ../session { Session }
import ./games { Move, ann_and_bo, first_reply, move_of, names, play_all, play_any }
import ./printed { look, refusal }

test "a line may end the round, but not go past it" {
  var session = ann_and_bo()
  preview = session.respond("preview g5f, g4e, s6d, s6e")
  expect preview == """
    1. Ann: grain 5 F
      Ann:5 on F dances
      Points a turn: Ann 0→5, Bo 0→0
    2. Bo: grain 4 E
      Bo:4 on E dances
      Points a turn: Ann 5→5, Bo 0→4
    3. Bo: stone 6 D
      D narrows to 9. Flows: C 4→5, D 6→4, E 8→9
      Points a turn: Ann 5→5, Bo 4→4
    4. Ann: stone 6 E
      E narrows to 7. Flows: A 4→5, E 9→6, F 10→12
      Ann:5 on F dances
      Bo:4 on E comes to rest
      Points a turn: Ann 5→5, Bo 4→0
    Score then: Ann 20, Bo 8

    """
  expect session.respond("forecast g5f, g4e, s6d, s6e") == preview
  expect session.respond("{each("preview", "forecast")} g5f, g4e, s6d, s6e, g{each(1..=6)}f")
    == "Move 5: The round is over by then.\n"

  play_all(edit session, "g5f g4e s6d s6e")
  expect session.respond("look")
    .ends_with("Score: Ann 20 (+5 a turn), Bo 8\nDice:  [1] [1] [1] [3] [3]\nBo to play.\n")
}

// A bad line gets one message. A move that can't be read comes before one that would be refused.
test first_reply {
  "preview g5f, g5e"                    => "Move 2: There's no 5 among the dice.\n"
  "preview g1a, g2a"                    => "Move 1: There's no 1 among the dice.\n"
  "preview g1a, stone 7 B"              => "Move 2: Name a die from 1 to 6, as in: grain 4 B, or weigh 4\n"
  "preview g5f,"                        => "Move 2: Say grain or stone, as in: preview stone 4 B\n"
  "preview s6a, s4a, g6a"               => "Move 3: A is sealed, and takes no more dice.\n"
  "forecast g5f g4e"                    => "That's more than the command takes. Type help to see how it goes.\n"
  "forecast g1a"                        => "There's no 1 among the dice.\n"
  "forecast g6a, g6a, g6a, g4a"         => "Move 4: A already holds 3 grains.\n"
  "weigh after"                         => "Say grain or stone, as in: preview stone 4 B\n"
  "weigh after g1a"                     => "There's no 1 among the dice.\n"
  "weigh 1 after g5f, g5e"              => "Move 2: There's no 5 among the dice.\n"
  "weigh after g5f, g4e, s6d, s6e, g6f" => "Move 5: The round is over by then.\n"
  "grain 5 F, stone 4 F"                => "Name a vent from A to F, as in: grain 4 B\n"
}

const round_is_over = "The round is over by then.\n"

fn line_text(moves: [Move]) -> Text { moves.map(move => move.text()).join(", ") }

// Really plays the moves, and makes the numbered form out of their own previews and reports. Those
// after the first `typed` are guesses.
fn numbered_by_playing(take session: Session, moves: [Move], typed: Int) -> Text {
  var lines = List<Text>()
  for at, move in moves {
    note = if at < typed { "" } else { " (a guess)" }
    lines.push("{at + 1}. {names[session.game.current_seat()]}: {move.text()}{note}")

    preview = session.respond("preview {move.text()}").lines().map(line => "{line}")
    report = session.respond(move.text()).cut_text("\n\n").0.lines().map(line => "{line}")
    expect report[0].contains(" played ")
    lines.extend(if at == moves.size - 1 { preview[1..preview.size - 1] } else { report[1..] })
    lines.push(preview[preview.size - 1])
  }

  game = session.game
  totals = List.filled_by(game.player_count, seat => "{names[seat]} {game.scores[seat]}")
  "{lines.join("\n")}\nScore then: {totals.join(", ")}\n"
}

fn gentle_moves(take game: Game, count: Int) -> List<Move> {
  var moves = List<Move>()
  for _ in 0..count {
    placement = computer.choose(game, :gentle)
    _ = game.play(placement)
    moves.push(move_of(placement))
  }

  moves
}

// A name can change the width of a column, so runs of spaces aren't compared.
fn words_by_line(printed: Str) -> List<Text> {
  printed.lines().map(line => line.words().list().join(" "))
}

// What `weigh` says now, as it would have been worded beforehand.
fn advice_foreseen(edit session: Session, weigh: Str) -> Text {
  advice = session.respond(weigh)
  if advice.starts_with("There's no") { return advice }

  player = names[session.game.current_seat()]
  dice = session.respond("look").lines()[9].trim_prefix("Dice:  ")
  "Then {player} would choose from {dice}.\n{advice.replace("you", player)}"
}

// Tries each way of looking ahead on a random line. `real` is the same game, and plays that line.
fn expect_a_line_to_come_true(
  edit session: Session,
  take real: Session,
  edit rng: random.Rng,
  stones_in_five: Int,
) {
  start = real
  turns_left = real.game.seats_to_play().size
  var moves = List<Move>()
  for _ in 0..rng.between(0, turns_left) {
    moves.push(play_any(edit real, edit rng, stones_in_five))
  }

  (line, ends_round) = (line_text(moves), moves.size == turns_left)

  guesses = gentle_moves(real.game, turns_left - moves.size)
  expect session.respond("forecast {line}")
    == numbered_by_playing(start, moves + guesses, moves.size)
  if moves.is_empty() { return }
  if moves.size > 1 {
    expect session.respond("preview {line}") == numbered_by_playing(start, moves, moves.size)
  }

  for weigh in ["weigh", "weigh {rng.between(1, 6)}"] {
    expected = if ends_round { round_is_over } else { advice_foreseen(edit real, weigh) }
    expect words_by_line(session.respond("{weigh} after {line}")) == words_by_line(expected)
  }

  // One more move is refused just as it really would be, unless the round has no turn for it.
  extra = Move { role: Role.all[rng.below(2)], pips: rng.between(1, 6), vent: rng.below(6) }
  refused = if ends_round {
    some(round_is_over)
  } else {
    refusal(extra, look(edit real), real.game.tray)
  }

  if refused is some(reason) {
    for command in ["preview", "forecast", "weigh after"] {
      expect session.respond("{command} {line}, {extra.text()}, {extra.text()}")
        == "Move {moves.size + 1}: {reason}"
    }
  }
}

test "what's seen ahead comes true, and the game goes on as if nobody had looked" (seed: Int) {
  players: PlayerCount = each(2, 3, 4)
  var session = Session(names[..players], seed), unseen = Session(names[..players], seed)
  var rng = random.stream(seed, 1)
  stones_in_five = rng.between(1, 4)
  while not session.is_finished() {
    expect_a_line_to_come_true(edit session, unseen, edit rng, stones_in_five)
    _ = session.respond(play_any(edit unseen, edit rng, stones_in_five).text())
    expect session.respond("look") == unseen.respond("look")
  }
}
