// `undo`.
import random
import ../computer { Skill }
import ../session { Session }
import ./games { ann_and_bo, any_move, first_reply, names, play_all, play_any }
import ./printed { number }

const no_move = "There's no move to take back.\n"
const too_late = "A move can't be taken back once the next round's dice have been shown.\n"

// Makes each move, and returns the boards that they were made on.
fn boards_before(edit session: Session, moves: Str) -> List<Text> {
  var boards = List<Text>()
  for move in moves.words() {
    boards.push(session.respond("look"))
    play_all(edit session, move)
  }

  boards
}

fn shown_round(edit session: Session) -> Int {
  number(session.respond("look").words().get(1) else panic("no round"))
}

test "an undo takes back a person's move and the computer's replies, latest first" {
  var session = Session(["You"], 1, computers: 1), fresh = Session(["You"], 1, computers: 1)
  play_all(edit session, "g5f")
  expect session.respond("undo") == """
    Taken back:
      Eddy: grain 6 E
      Eddy: stone 4 F
      You: grain 5 F

    Round 1 of 6. Still to play: You, Eddy, Eddy, You
    spring     width  flow         lifts  dancing  resting
    ─┬─┬─┬─ A     10     4  ≈≈     1 2
     │ │ └─ B     10     4  ≈≈     1 2
     │ └─┬─ C     12     4  ≈≈     1 2
     │   └─ D     15     6  ≈≈≈    2 3
     └─┬─── E     13     8  ≈≈≈≈   3 4
       └─── F     15    10  ≈≈≈≈≈  4 5
    Score: You 0, Eddy 0
    Dice:  [4] [5] [6] [6] [6]
    You to play.

    """
  expect session.respond("grain 5 E") == fresh.respond("grain 5 E")
}

test "each undo goes back one more move, whoever's it was, until there are none" {
  var session = ann_and_bo(), fresh = ann_and_bo()
  boards = boards_before(edit session, "g5f s4f g6e")
  expect session.respond("u") == "Taken back:\n  Bo: grain 6 E\n\n{boards[2]}"
  expect session.respond("u") == "Taken back:\n  Bo: stone 4 F\n\n{boards[1]}"
  expect session.respond("U") == "Taken back:\n  Ann: grain 5 F\n\n{boards[0]}"
  expect session.respond("undo") == no_move
  expect session.respond("g4e") == fresh.respond("g4e")
}

test "with two people and a computer, each undo goes back to the last person who moved" {
  var session = Session(["Ann", "Bo"], 1, computers: 1)
  boards = boards_before(edit session, "g5f g4e")
  with_replies = "Taken back:\n  Eddy: stone 1 F\n  Eddy: grain 3 D\n  Bo: grain 4 E\n\n{boards[1]}"
  expect session.respond("undo") == with_replies

  later = boards_before(edit session, "g4e s6d")
  expect session.respond("undo") == "Taken back:\n  Bo: stone 6 D\n\n{later[1]}"
  expect session.respond("undo") == with_replies
  expect session.respond("undo") == "Taken back:\n  Ann: grain 5 F\n\n{boards[0]}"
}

test "an undo passes over whatever isn't a move" {
  expect first_reply("undo") == no_move

  var session = ann_and_bo()
  boards = boards_before(edit session, "g5f")
  for line in ["preview s4f", "p s4f,g6e", "forecast", "weigh", "w a s4f", "g1a", "dance"] {
    _ = session.respond(line)
  }

  expect session.respond("undo 2")
    == "That's more than the command takes. Type help to see how it goes.\n"
  expect session.respond("undo") == "Taken back:\n  Ann: grain 5 F\n\n{boards[0]}"
}

test "an undo brings back a grain that was washed away, and opens a vent that was sealed" {
  var session = ann_and_bo()
  boards = boards_before(edit session, "s6a g4e")
  with_grain = session.respond("look")
  expect session.respond("s6f").contains("Bo:4 on E washes away\n")
  expect session.respond("undo") == "Taken back:\n  Bo: stone 6 F\n\n{with_grain}"
  expect session.respond("undo") == "Taken back:\n  Bo: grain 4 E\n\n{boards[1]}"
  expect session.respond("s6a").contains("A is sealed.")
  expect session.respond("undo") == "Taken back:\n  Bo: stone 6 A\n\n{boards[1]}"
  expect session.respond("preview g4a")
    == "If you play grain 4 A:\n  Bo:4 on A rests\n  Points a turn: Ann 0→0, Bo 0→0\n"
}

test "sharp players' replies are all taken back, and are the same the next time" {
  var session = Session(["Ann"], 5, computers: 3, skill: :sharp)
  board = session.respond("look")
  reply = session.respond("g4a")
  expect session.respond("undo") == """
    Taken back:
      Eddy: grain 5 A
      Brook: grain 5 A
      Rill: grain 5 A
      Rill: stone 5 B
      Brook: grain 3 F
      Eddy: grain 6 B
      Ann: grain 4 A

    {board}
    """
  expect session.respond("g4a") == reply
}

test "an undo in a later round keeps the computer's opening move, and the dice to come" {
  var session = Session(["You"], 1, computers: 1)
  boards = boards_before(edit session, "g5f s6e s3e")
  expect session.respond("undo") == "Taken back:\n  You: stone 3 E\n\n{boards[2]}"
  expect session.respond("forecast").ends_with("Score then: You 31, Eddy 1\n")
  play_all(edit session, "g3d")
  expect session.respond("s3e").ends_with(
    "Score: You 29 (+8 a turn), Eddy 1 (+1 a turn)\nDice:  [2] [3] [3] [3] [4]\nYou to play.\n"
  )
}

test "an undo is refused once the next round's dice have been shown" {
  (computers, lines) = each(
    (0, "g5f g4e s6d s6e"),   // A person ended the round.
    (1, "g5f s6e"),           // The computer then opened the next one.
    (1, "g5f s6e s3e undo"),  // This round's moves have been taken back.
    (1, "g5f s6e g3d s3e"),   // The computer's reply ended the round.
  )
  people: List<Text> = if computers == 0 { ["Ann", "Bo"] } else { ["You"] }
  var session = Session(people, 1, computers)
  for line in lines.words() { expect session.respond(line).ends_with(" to play.\n") }

  board = session.respond("look")
  for _ in 0..2 { expect session.respond("undo") == too_late }
  expect session.respond("look") == board
}

test "an undo is refused when the move that it would take back ended the round" {
  var session = Session(["You"], 3, computers: 1)
  play_all(edit session, "g1a s4b")
  expect session.respond("undo") == too_late
}

test "undo takes back a move just when help says that it will" (seed: Int) {
  (people, computers) = each((1, 1), (2, 0), (2, 2))
  var session = Session(names[..people], seed, computers), rng = random.stream(seed, 1)
  help = session.respond("help")
  promise = help.lines().first_where(line => line.starts_with("undo ")) else panic("help has undo")
  expect promise.ends_with(" in this round")
  loop {
    round = shown_round(edit session)
    _ = play_any(edit session, edit rng, stones_in_five: 2)
    if session.is_finished() { break }

    is_promised = shown_round(edit session) == round
    var trial = copy session
    expect trial.respond("undo").starts_with("Taken back:\n") == is_promised
  }
}

// A person's move that hasn't been taken back, with the round that it was typed in.
data KeptMove { line: Text, round: Int, reply: Text }

// The moves that a reply told of, as an undo would list them.
fn latest_first(reply: Str) -> Text {
  told = reply.lines().filter(line => line.contains(" played ")).reversed()
  told.map(line => "  {line.replace(" played ", ": ").trim_suffix(".")}\n").join("")
}

// The cure that there was before undo: start again, and retype the moves.
fn retyped(take session: Session, moves: [KeptMove]) -> Session {
  for move in moves { expect session.respond(move.line) == move.reply }
  session
}

// Undoes, and expects just what the moves that have been kept call for.
fn expect_undo(edit session: Session, start: Session, edit kept: List<KeptMove>) {
  (board, round) = (session.respond("look"), shown_round(edit session))
  reply = session.respond("undo")

  // Nobody gets to choose again in a round after seeing the dice of the next.
  expect shown_round(edit session) == round

  if kept.last() is some(move) and move.round == round {
    var again = retyped(start, kept[..kept.size - 1])
    expect reply == "Taken back:\n{latest_first(move.reply)}\n{again.respond("look")}"
    expect session.respond("look") == again.respond("look")
    _ = kept.pop()
  } else {
    expect session.respond("look") == board
    expect reply
      == if kept.is_empty() {
        "There's no move to take back.\n"
      } else {
        "A move can't be taken back once the next round's dice have been shown.\n"
      }
  }
}

test "a game with undos goes just like one in which only the moves that were kept are typed" (
  seed: Int,
) {
  var rng = random.stream(seed, 1), kept = List<KeptMove>()
  players = rng.between(2, 4)
  people = rng.between(1, players)
  skill: Skill = if rng.below(8) == 0 { :sharp } else { :gentle }
  start = Session(names[..people], seed, players - people, skill)
  stones_in_five = rng.between(1, 4)
  var session = copy start
  while not session.is_finished() {
    line = any_move(edit rng, session.game, stones_in_five).text()
    match rng.below(8) {
      0 | 1 => {
        expect_undo(edit session, start, edit kept)
        expect names[..people].any(name => session.respond("look").ends_with("\n{name} to play.\n"))
      }
      2 => _ = session.respond(["preview {line}", "forecast", "weigh"][rng.below(3)])
      else => {
        round = shown_round(edit session)
        reply = session.respond(line)
        if reply.contains(" played ") { kept.push(KeptMove { line, round, reply }) }
      }
    }
  }

  expect retyped(start, kept).is_finished()
}
