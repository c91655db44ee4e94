import ./samples { grain, stone, three_pairs }

const names: List<Text> = ["Ann", "Bo"]

test "the picture shows the pipes, the water and how each grain moves" {
  var pool = Pool(three_pairs([12, 12, 12, 12, 12, 3]))
  for (seat, placement) in [
    (0, stone(3, 5)),
    (0, grain(4, 0)),
    (1, grain(6, 0)),
    (1, grain(2, 2)),
  ] {
    pool = pool.outcome(seat, placement).pool
  }

  expect pool_picture(pool, names) == """
    spring      width  flow         lifts  dancing  resting
    ─┬─┬─── A      12     9  ≈≈≈≈~  4      Ann:4    Bo:6
     │ └─── B      12     9  ≈≈≈≈~  4
     └─┬─┬─ C      12     6  ≈≈≈    2 3    Bo:2
       │ └─ D      12     5  ≈≈~    2
       └─┬─ E      12     7  ≈≈≈~   3
         └─ F  sealed     0         -

    """
}

test "the board shows the turn order, the scores and the dice" {
  var game = Game(2, 1)
  _ = game.play(grain(5, 5))
  expect board(game, names) == """
    Round 1 of 6. Still to play: Bo, Bo, Ann
    spring     width  flow         lifts  dancing  resting
    ─┬─┬─┬─ A     10     4  ≈≈     1 2
     │ │ └─ B     10     4  ≈≈     1 2
     │ └─┬─ C     12     4  ≈≈     1 2
     │   └─ D     15     6  ≈≈≈    2 3
     └─┬─── E     13     8  ≈≈≈≈   3 4
       └─── F     15    10  ≈≈≈≈≈  4 5    Ann:5
    Score: Ann 5 (+5 a turn), Bo 0
    Dice:  [4] [6] [6] [6]

    """
}

test "every new spring's pipes line up" (seed: Int) {
  for (pipes, _) in pipe_rows(Game(2, seed).pool.spring.channel, pipe_columns) {
    expect pipes.char_count() == pipe_columns and pipes.ends_with("─")
  }
}
