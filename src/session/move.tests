// `grain` and `stone`, and the computer's replies. The reports of generated games are compared with
// their previews in preview.tests.
import ../computer { Skill }
import ../game { Game }
import ../pool { Placement }
import ../session { Session }
import ./games { ann_and_bo, move_of, names, two_vents_left }

test "a move is reported, and then the next player sees the board" {
  var session = ann_and_bo()
  reply = session.respond("grain 5 f")
  expect reply.starts_with("Ann played grain 5 F.\n  Ann:5 on F dances\n\nRound 1 of 6.")
  expect reply.ends_with(session.respond("look"))
}

test "a refused move says why, and keeps the turn" {
  var session = ann_and_bo()
  expect session.respond("grain 1 a") == "There's no 1 among the dice.\n"
  for line in ["stone 6 a", "stone 4 a"] { _ = session.respond(line) }
  board = session.respond("look")
  expect session.respond("grain 6 a") == "A is sealed, and takes no more dice.\n"
  expect session.respond("look") == board
}

test "a full vent is refused" {
  var session = ann_and_bo()
  for _ in 0..3 { _ = session.respond("grain 6 b") }
  expect session.respond("grain 5 b") == "B already holds 3 grains.\n"
}

test "with one vent left, a move is refused for its stone, its vent or its die" {
  var session = two_vents_left()
  expect session.respond("s2d")
    .starts_with("Bo played stone 2 D.\n  D is sealed. Flows: D 14→0, F 22→36\n\n")
  expect session.respond("s3f") == "F is the last open vent, and can't be sealed.\n"
  expect session.respond("g3a") == "A is sealed, and takes no more dice.\n"
  expect session.respond("s1f") == "There's no 1 among the dice.\n"
  expect session.respond("g3f") == """
    Ann played grain 3 F.
      Ann:3 on F washes away

    Round 6 of 6. Still to play: Bo, Ann, Ann, Bo
    spring      width  flow                      lifts  dancing  resting
    ─┬─┬─┬─ A  sealed     0                      -
     │ │ └─ B  sealed     0                      -
     │ └─┬─ C  sealed     0                      -
     │   └─ D  sealed     0                      -
     └─┬─── E  sealed     0                      -
       └─── F       3    36  ≈≈≈≈≈≈≈≈≈≈≈≈≈≈≈≈≈≈  -
    Score: Ann 0, Bo 0
    Dice:  [1] [2] [3] [3] [6]
    Bo to play.

    """
}

test "a game of nothing but stones leaves one vent open, and ends in a tie" {
  var session = Session(["Ann", "Bo", "Cy"], 1), replies = ""
  while not session.is_finished() {
    turn = session.game.turns_taken
    pips = session.game.tray[0]
    for line in "abcdef".chars.map(vent => "stone {pips} {vent}")
        + "abcdef".chars.map(vent => "grain {pips} {vent}") {
      if session.game.turns_taken == turn { replies += session.respond(line) }
    }
  }

  expect replies.contains("F is the last open vent, and can't be sealed.\n")
  expect replies.ends_with("Score: Ann 0, Bo 0, Cy 0\nAnn and Bo and Cy tied with 0 points.\n")
}

test "the computer takes its turns as soon as a person has moved" {
  var session = Session(["Ann"], 1, computers: 1, skill: each(Skill.all))
  reply = session.respond("grain 5 f")
  expect reply.count("Eddy played") == 2 and reply.ends_with("Ann to play.\n")
  expect session.game.turns_taken == 3
}

fn play_and_tell(edit game: Game, placement: Placement, seated: [Text]) -> Text {
  player = seated[game.current_seat()]
  _ = game.play(placement)
  "{player} played {move_of(placement).text()}."
}

test "the computer plays its own seats at the skill that it was given, and each move is told" {
  (people, computers) = each((1, 1), (1, 3), (2, 1), (2, 2), (3, 1))
  skill = each(Skill.all)
  computer_seats: List<Text> = ["Eddy", "Brook", "Rill"]
  seated = names[..people] + computer_seats[..computers]
  var session = Session(names[..people], 3, computers, skill)
  var game = Game(people + computers, 3)
  while not game.is_over() {
    typed = computer.choose(game, :gentle)
    reply = session.respond(move_of(typed).text())
    var told: List<Text> = [play_and_tell(edit game, typed, seated)]
    while not game.is_over() and game.current_seat() >= people {
      told.push(play_and_tell(edit game, computer.choose(game, skill), seated))
    }

    expect reply.lines().filter(line => line.contains(" played ")).join("\n") == told.join("\n")
    expect session.game.turns_taken == game.turns_taken and session.game.pool == game.pool
  }
}
