// `forecast`. What every line of moves has in common is in line.tests.
import ../computer { Skill }
import ../session { Session }
import ./games { last_round, play_all }

test "a forecast guesses the moves that it isn't given, and is numbered even for one" {
  var session = Session(["You"], 1, computers: 1)
  guessed = session.respond("forecast")
  expect guessed == """
    1. You: grain 5 F (a guess)
      You:5 on F dances
      Points a turn: You 0→5, Eddy 0→0
    2. Eddy: stone 4 F (a guess)
      F narrows to 11. Flows: E 8→10, F 10→8
      You:5 on F comes to rest
      Points a turn: You 5→0, Eddy 0→0
    3. Eddy: grain 6 E (a guess)
      Eddy:6 on E rests
      Points a turn: You 0→0, Eddy 0→0
    4. You: stone 6 E (a guess)
      E narrows to 7. Flows: A 4→5, C 4→5, E 10→6, F 8→10
      You:5 on F starts to dance
      Eddy:6 on E rests
      Points a turn: You 0→5, Eddy 0→0
    Score then: You 10, Eddy 0

    """
  expect session.respond("forecast grain 5 F") == guessed.replace("5 F (a guess)", "5 F")

  play_all(edit session, "g5f")
  expect session.respond("f") == """
    1. You: stone 6 E (a guess)
      E narrows to 7. Flows: A 4→5, C 4→5, E 10→6, F 8→10
      You:5 on F starts to dance
      Eddy:6 on E rests
      Points a turn: You 0→5, Eddy 0→0
    Score then: You 10, Eddy 0

    """
  expect session.respond("f s6e").starts_with("1. You: stone 6 E\n")
}

test "a forecast guesses gentle moves, whatever the game's skill" {
  var session = Session(["Ann"], 2, computers: 3, skill: each(Skill.all))
  expect session.respond("forecast") == """
    1. Ann: grain 3 A (a guess)
      Ann:3 on A dances
      Points a turn: Ann 0→3, Eddy 0→0, Brook 0→0, Rill 0→0
    2. Eddy: grain 3 A (a guess)
      Eddy:3 on A dances
      Points a turn: Ann 3→3, Eddy 0→3, Brook 0→0, Rill 0→0
    3. Brook: grain 3 A (a guess)
      Brook:3 on A dances
      Points a turn: Ann 3→3, Eddy 3→3, Brook 0→3, Rill 0→0
    4. Rill: stone 5 A (a guess)
      A narrows to 6. Flows: A 8→5, B 9→11, C 4→5
      Ann:3 on A comes to rest
      Eddy:3 on A comes to rest
      Brook:3 on A comes to rest
      Points a turn: Ann 3→0, Eddy 3→0, Brook 3→0, Rill 0→0
    5. Rill: grain 5 B (a guess)
      Rill:5 on B dances
      Points a turn: Ann 0→0, Eddy 0→0, Brook 0→0, Rill 0→5
    6. Brook: grain 5 B (a guess)
      Brook:5 on B dances
      Points a turn: Ann 0→0, Eddy 0→0, Brook 0→5, Rill 5→5
    7. Eddy: stone 6 B (a guess)
      B narrows to 7. Flows: A 5→6, B 11→8, D 5→6, E 5→6
      Ann:3 on A starts to dance
      Eddy:3 on A starts to dance
      Brook:3 on A starts to dance
      Rill:5 on B comes to rest
      Brook:5 on B comes to rest
      Points a turn: Ann 0→3, Eddy 0→3, Brook 5→3, Rill 5→0
    8. Ann: stone 1 B (a guess)
      B narrows to 6. Flows: A 6→7, B 8→6, F 5→6
      Ann:3 on A dances
      Eddy:3 on A dances
      Brook:3 on A dances
      Rill:5 on B rests
      Brook:5 on B rests
      Points a turn: Ann 3→3, Eddy 3→3, Brook 3→3, Rill 0→0
    Score then: Ann 15, Eddy 12, Brook 14, Rill 10

    """
}

test "the game's last round is forecast like any other" {
  var session = last_round()
  expect session.respond("forecast s3c") == """
    1. You: stone 3 C
      C narrows to 7. Flows: B 7→8, C 7→5, F 7→8
      Eddy:3 on C comes to rest
      You:4 on B starts to dance
      Points a turn: You 4→8, Eddy 7→4
    2. You: grain 4 B (a guess)
      You:4 on B dances
      Points a turn: You 8→12, Eddy 4→4
    3. Eddy: stone 2 B (a guess)
      B narrows to 9. Flows: B 8→7, C 5→6
      You:5 on F rests
      You:5 on F rests
      You:4 on A dances
      Eddy:4 on A dances
      You:6 on A rests
      Eddy:3 on C starts to dance
      You:4 on B comes to rest
      Eddy:6 on B rests
      You:4 on B comes to rest
      Points a turn: You 12→4, Eddy 4→7
    Score then: You 63, Eddy 38

    """

  play_all(edit session, "s3c")
  expect session.respond("g4b").ends_with("Score: You 63, Eddy 38\nYou won with 63 points.\n")
}
