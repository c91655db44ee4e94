// These tests run the real main on a simulated machine.
import server/scenarios { becomes_true, run_command, start_command }
import ./samples { moves_to_last_round }

pub fn with_tool(scene: fn()) { scenarios.run(main, autostart: false, scene) }

test "each line is answered before the next is typed" with scenarios {
  with_tool(() => {
    game = start_command("Ann Bo --seed 1")
    expect becomes_true(1s, () => game.stdout().ends_with("[4] [5] [6] [6] [6]\nAnn to play.\n"))
    game.type_text("grain 5 f\n")
    expect becomes_true(1s, () => game.stdout().ends_with("[4] [6] [6] [6]\nBo to play.\n"))
    game.type_text("quit\n")
    expect game.wait_for_exit(1s) == 0
    expect game.stdout().ends_with("use --seed 1.\n")
  })
}

test "the seed that's printed deals the same game again" with scenarios {
  with_tool(() => {
    first = run_command("Ann Bo")
    seed = (first.stdout.words().last() else panic("no output")).trim_suffix(".")
    expect first.exit_code == 0 and run_command("Ann Bo --seed {seed}") == first
  })
}

test "games without a seed differ" with scenarios {
  with_tool(() => {
    expect run_command("Ann Bo").stdout != run_command("Ann Bo").stdout
  })
}

test "the end of the input is the same as quit, and nothing is read after quit" with scenarios {
  with_tool(() => {
    ended = run_command("Ann Bo --seed 1", input: "grain 5 f")
    expect ended.exit_code == 0 and ended.stdout.contains("Ann played grain 5 F.")
    expect run_command("Ann Bo --seed 1", input: "grain 5 f\nquit\nstone 6 a\n") == ended
  })
}

test "the game ends with its last move, and no undo is read after it" with scenarios {
  moves = "{moves_to_last_round} s3c g4b".replace(" ", "\n")
  with_tool(() => {
    ended = run_command("--seed 3", input: moves)
    expect ended.stdout.contains("You won with 63 points.\n")
    expect run_command("--seed 3", input: "{moves}\nundo\n") == ended
  })
}

test "a tie ends the game too, and nothing is read after it" with scenarios {
  moves = "g5b s5a s2a g2a g3a s1b s3d g5c s2d s4d s1d g4d undo".replace(" ", "\n")
  with_tool(() => {
    ended = run_command("--seed 37", input: moves)
    expect ended.exit_code == 0 and ended.stdout.ends_with("""
      The pool at the end
      spring      width  flow           lifts  dancing  resting
      ─┬─┬─── A       1     3  ≈~       1               Eddy:6 You:2 You:3
       │ └─── B  sealed     0           -               You:5
       └─┬─┬─ C  sealed     0           -               You:5
         │ └─ D       4     7  ≈≈≈~     3               Eddy:5 Eddy:5 You:4
         └─┬─ E      11    14  ≈≈≈≈≈≈≈  6
           └─ F      10    12  ≈≈≈≈≈≈   5 6
      Score: You 35, Eddy 35
      You and Eddy tied with 35 points.
      To get this spring and these dice again, use --seed 37.

      """)
  })
}

test "odd lines are each answered, even with CR LF or no newline at the end" with scenarios {
  lines = "r\n\ndance\npreview,g5f\ng5f , s4f\np g5,f\nw 7 a g5f, x\nq2\nw5a g4e\r\nG5F"
  var session = Session(["Ann", "Bo"], 1)
  expected = session.opening() + session.respond("rules") + session.respond("look") + """
    That isn't a command. Type help to list them.
    That isn't a command. Type help to list them.
    That's more than the command takes. Type help to see how it goes.
    Move 1: Name a vent from A to F, as in: grain 4 B
    Name a die from 1 to 6, as in: grain 4 B, or weigh 4
    That's more than the command takes. Type help to see how it goes.
    Then Bo would choose from [5] [6] [6] [6].
    The change in points a turn, until someone moves the water again:
    vent  grain 5  stone 5
    A     rests    no change
    B     rests    no change
    C     rests    no change
    D     rests    no change
    E     rests    rivals -4
    F     Bo +5    no change
    {session.respond("grain 5 F")}To get this spring and these dice again, use --seed 1.

    """
  with_tool(() => {
    result = run_command("Ann Bo --seed 1", input: lines)
    expect result.exit_code == 0 and result.stdout == expected
  })
}

test "it exits with 1 if it can't print" with scenarios {
  with_tool(() => {
    game = start_command("Ann Bo", has_piped_output: true)
    expect becomes_true(1s, () => game.stdout().ends_with("Ann to play.\n"))
    game.close_output()
    game.type_text("look\n")
    expect game.wait_for_exit(1s) == 1 and game.stderr().starts_with("sand-dance: ")
  })
}

test "bytes that aren't text are just a mistake" with scenarios {
  with_tool(() => {
    result = run_command("Ann Bo", input: [0xff, 0, '\n'])
    expect result.exit_code == 0 and result.stdout.contains("That isn't a command.")
  })
}

test "the computer fills the seats that it's asked to, under names that nobody has" with scenarios {
  with_tool(() => {
    expect run_command("").stdout.contains("Score: You 0, Eddy 0\n")
    expect run_command("Ann").stdout.contains("Score: Ann 0, Eddy 0\n")
    expect run_command("Ann Bo").stdout.contains("Score: Ann 0, Bo 0\n")
    expect run_command("Cy Ann Bo").stdout.contains("Score: Cy 0, Ann 0, Bo 0\n")
    expect run_command("Ann Bo Cy Dee").stdout.contains("Score: Ann 0, Bo 0, Cy 0, Dee 0\n")
    expect run_command("Bo Ann -c 1").stdout.contains("Score: Bo 0, Ann 0, Eddy 0\n")
    expect run_command("eddy -c 3").stdout.contains("Score: eddy 0, Brook 0, Rill 0, Beck 0\n")
  })
}

test "the computer plays at the skill that's asked for, and gently by default" with scenarios {
  with_tool(() => {
    replies = Skill.all.map(skill => {
      var session = Session(["You"], 1, computers: 1, skill)
      session.respond("grain 5 f")
    })

    expect replies[0] != replies[1]
    for (option, at) in [("", 0), ("--skill gentle", 0), ("--skill sharp", 1)] {
      expect run_command("--seed 1 {option}", input: "grain 5 f\n").stdout.contains(replies[at])
    }
  })
}

pub fn expect_refusal(arguments: Str, message: Str) {
  result = run_command(arguments)
  expect result.exit_code == 2 and result.stdout == ""
  expect result.stderr.contains(message)
}

test "a bad command line is refused" with scenarios {
  with_tool(() => {
    expect_refusal("A B C D E", "two to four players")
    expect_refusal("--computers 0", "two to four players")
    expect_refusal("Ann Bo --computers 3", "two to four players")
    expect_refusal("Ann Bo -c 3 --seed 1", "two to four players")
    expect_refusal("--skill perfect", "--skill")
    expect_refusal("Ann ann", "the same name")
    expect_refusal("Ann ' '", "blank")
    expect_refusal("Ann 'B\u{1b}o'", "control characters")
    expect_refusal("Ann Bo --seed soon", "--seed")
  })
}
