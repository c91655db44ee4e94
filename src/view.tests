import ./samples { busy_pool, grain, stone, three_pairs, width_of }
import ./session { Session }

const names: List<Text> = ["Ann", "Bo"]

test "the picture shows the pipes, the water and how each grain moves" {
  var pool = Pool(three_pairs([12, 12, 12, 12, 12, 3]))
  for (seat, placement) in [
    (0, stone(3, 5)),
    (0, grain(4, 0)),
    (1, grain(6, 0)),
    (1, grain(2, 2)),
  ] {
    pool = pool.outcome(seat, placement).pool
  }

  expect pool_picture(pool, names) == """
    spring      width  flow         lifts  dancing  resting
    ─┬─┬─── A      12     9  ≈≈≈≈~  4      Ann:4    Bo:6
     │ └─── B      12     9  ≈≈≈≈~  4
     └─┬─┬─ C      12     6  ≈≈≈    2 3    Bo:2
       │ └─ D      12     5  ≈≈~    2
       └─┬─ E      12     7  ≈≈≈~   3
         └─ F  sealed     0         -

    """
}

// The names at a full table. If the person has one of the computer's names, it uses its spare one.
fn names_given_with(person: Str) -> List<Text> {
  var session = Session([person], 1, computers: 3)
  scores = session.respond("look").lines()[8].trim_prefix("Score: ")
  scores.split_text(", ").map(entry => "{entry.trim_suffix(" 0")}")
}

test "the widest picture fits in 80 columns, with any of the names that the game gives" {
  name = each(names_given_with("You") + names_given_with("Eddy"))

  // Every column is as wide as it can be: a vent is sealed, and three grains dance and three rest.
  var pool = Pool(three_pairs([12, 12, 12, 12, 12, 0]))
  for _ in 0..3 {
    pool = pool.outcome(0, grain(4, 0)).pool.outcome(0, grain(6, 1)).pool
  }

  picture = pool_picture(pool, [name])
  expect picture.contains("sealed") and picture.count("{name}:") == 6
  expect width_of(picture.lines()) <= 80
}

// The picture with just one grain, which rests unless another is asked for.
fn picture_with(name: Str, placement: Placement = grain(6, 0)) -> Text {
  pool_picture(Pool(three_pairs()).outcome(0, placement).pool, [name])
}

test "a name counts by the columns that it takes, and is never cut" {
  (letter, columns) = each(("x", 1), ("é", 1), ("e\u{301}", 1), ("砂", 2), ("👨‍👩‍👧", 2))
  fitting = "x" + letter.repeat(30 / columns)
  expect picture_with(fitting).contains("≈") and width_of(picture_with(fitting).lines()) == 80
  for name in [fitting + "x", fitting.repeat(3)] {
    expect not picture_with(name).contains("≈") and picture_with(name).contains("  {name}:6\n")
  }
}

test "the heading alone can be too wide for the bars" {
  expect width_of(picture_with("x".repeat(31), grain(4, 0)).lines()) == 80
  expect picture_with("x".repeat(31), grain(4, 0)).contains("≈")
  expect not picture_with("x".repeat(32), grain(4, 0)).contains("≈")
}

test "the board shows the turn order, the scores and the dice" {
  var game = Game(2, 1)
  _ = game.play(grain(5, 5))
  expect board(game, names) == """
    Round 1 of 6. Still to play: Bo, Bo, Ann
    spring     width  flow         lifts  dancing  resting
    ─┬─┬─┬─ A     10     4  ≈≈     1 2
     │ │ └─ B     10     4  ≈≈     1 2
     │ └─┬─ C     12     4  ≈≈     1 2
     │   └─ D     15     6  ≈≈≈    2 3
     └─┬─── E     13     8  ≈≈≈≈   3 4
       └─── F     15    10  ≈≈≈≈≈  4 5    Ann:5
    Score: Ann 5 (+5 a turn), Bo 0
    Dice:  [4] [6] [6] [6]

    """
}

test "every new spring's pipes line up" (seed: Int) {
  for (pipes, _) in pipe_rows(Game(2, seed).pool.spring.channel, pipe_columns) {
    expect pipes.char_count() == pipe_columns and pipes.ends_with("─")
  }
}

fn report_of(pool: Pool, placement: Placement) -> Text {
  move_report("Bo", placement, pool, pool.outcome(1, placement), names)
}

test "a report tells where the water went, and which grains changed" {
  expect report_of(busy_pool(), stone(6, 0)) == """
    Bo played stone 6 A.
      A narrows to 6. Flows: A 9→5, B 9→11, D 4→5, F 4→5
      Ann:4 on A comes to rest
      Bo:5 on B starts to dance
      Bo:1 on D washes away

    """
  expect report_of(busy_pool(), grain(6, 2)) == "Bo played grain 6 C.\n  Bo:6 on C rests\n"
  expect report_of(Pool(three_pairs([0, 0, 1, 0, 0, 15])), stone(1, 2))
    == "Bo played stone 1 C.\n  C is sealed. Flows: C 3→0, F 33→36\n"
  expect report_of(Pool(three_pairs([0, 0, 0, 0, 0, 15])), stone(1, 5))
    == "Bo played stone 1 F.\n  F narrows to 14. No flow changes.\n"
}

test "the result names the winner, or those who tied" {
  var game = Game(2, 1)
  expect result_line(game, names) == "Ann and Bo tied with 0 points.\n"
  _ = game.play(grain(5, 5))
  expect result_line(game, names) == "Ann won with 5 points.\n"
}

test "a preview lists every grain, even one that doesn't change" {
  expect preview_report(stone(6, 0), busy_pool(), busy_pool().outcome(1, stone(6, 0)), names) == """
    If you play stone 6 A:
      A narrows to 6. Flows: A 9→5, B 9→11, D 4→5, F 4→5
      Ann:4 on A comes to rest
      Bo:5 on B starts to dance
      Bo:1 on D washes away
      Ann:2 on E dances
      Points a turn: Ann 6→2, Bo 1→5

    """
}
