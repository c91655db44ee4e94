// `look`, and the board that follows a move.
import random
import ../samples { width_of }
import ../session { Session }
import ./games { any_move }
import ./printed { read_board }

test "a board that would be 81 columns wide has no bars, and they come back when there's room" {
  var session = Session(["You"], 4, computers: 3)
  with_bars = session.respond("look")
  expect with_bars.contains("\n─┬─┬─── A     13     9  ≈≈≈≈~  4\n")
  reply = session.respond("g4a")
  board = session.respond("look")
  expect board == """
    Round 1 of 4. Still to play: You
    spring     width  flow  lifts  dancing                resting
    ─┬─┬─── A      8     7  3                             You:4 Eddy:4 Brook:4
     │ └─── B     12    10  4 5
     └─┬─┬─ C     14     6  2 3    Rill:3 Brook:3 Eddy:3
       │ └─ D     10     4  1 2
       └─┬─ E     12     5  2
         └─ F     10     4  1 2
    Score: You 12, Eddy 11 (+3 a turn), Brook 10 (+3 a turn), Rill 9 (+3 a turn)
    Dice:  [1] [6]
    You to play.

    """
  expect reply.ends_with(board) and session.respond("undo").ends_with(with_bars)
}

test "a board of exactly 80 columns keeps its bars" {
  var session = Session(["You"], 84, computers: 3)
  expect session.respond("g4c").ends_with("""
    Round 1 of 4. Still to play: You
    spring     width  flow        lifts  dancing               resting
    ─┬─┬─┬─ A     11     5  ≈≈~   2
     │ │ └─ B     13     5  ≈≈~   2                            Brook:3 Rill:3 Rill:3
     │ └─── C     10     8  ≈≈≈≈  3 4    You:4 Eddy:4 Brook:3
     └─┬─── D     11     8  ≈≈≈≈  3 4
       └─┬─ E     15     6  ≈≈≈   2 3
         └─ F     11     4  ≈≈    1 2
    Score: You 28 (+4 a turn), Eddy 24 (+4 a turn), Brook 18 (+3 a turn), Rill 15
    Dice:  [2] [2]
    You to play.

    """)
}

test "a name in wide characters lines up, and takes the place of the bars" {
  name = "砂の踊り子と泉の番人と川の娘と海"
  var session = Session([name, "Bo"], 1)
  with_bars = session.respond("look")
  expect session.respond("g5f") == """
    {name} played grain 5 F.
      {name}:5 on F dances

    Round 1 of 6. Still to play: Bo, Bo, {name}
    spring     width  flow  lifts  dancing                             resting
    ─┬─┬─┬─ A     10     4  1 2
     │ │ └─ B     10     4  1 2
     │ └─┬─ C     12     4  1 2
     │   └─ D     15     6  2 3
     └─┬─── E     13     8  3 4
       └─── F     15    10  4 5    {name}:5
    Score: {name} 5 (+5 a turn), Bo 0
    Dice:  [4] [6] [6] [6]
    Bo to play.

    """
  expect session.respond("w a g4e, s6d") == """
    Then {name} would choose from [6] [6].
    The change in points a turn, until someone moves the water again:
    die  best as a grain  best as a stone
    [6]  E: rests         E: rivals -4

    """
  expect with_bars.contains("≈")
  expect session.respond("undo") == "Taken back:\n  {name}: grain 5 F\n\n{with_bars}"
}

test "every board of a game against the computer fits in 80 columns, the last one too" (seed: Int) {
  var session = Session(["You"], seed, computers: each(1, 2, 3)), rng = random.stream(seed, 1)
  stones_in_five = rng.between(1, 2)
  while not session.is_finished() {
    reply = session.respond(any_move(edit rng, session.game, stones_in_five).text())
    (_, some(board)) = reply.cut_text("\n\n") else continue
    expect width_of(board.lines()[1..8]) <= 80
    _ = read_board(board)
  }
}
