// These tests run the real main on a simulated machine.
import server/scenarios { becomes_true, run_command, start_command }

fn with_tool(scene: fn()) { scenarios.run(main, autostart: false, scene) }

test "each line is answered before the next is typed" with scenarios {
  with_tool(() => {
    game = start_command("Ann Bo --seed 1")
    expect becomes_true(1s, () => game.stdout().ends_with("[4] [5] [6] [6] [6]\nAnn to play.\n"))
    game.type_text("grain 5 f\n")
    expect becomes_true(1s, () => game.stdout().ends_with("[4] [6] [6] [6]\nBo to play.\n"))
    game.type_text("quit\n")
    expect game.wait_for_exit(1s) == 0
    expect game.stdout().ends_with("use --seed 1.\n")
  })
}

test "the seed that's printed deals the same game again" with scenarios {
  with_tool(() => {
    first = run_command("Ann Bo")
    seed = (first.stdout.words().last() else panic("no output")).trim_suffix(".")
    expect first.exit_code == 0 and run_command("Ann Bo --seed {seed}") == first
  })
}

test "bytes that aren't text are just a mistake" with scenarios {
  with_tool(() => {
    result = run_command("Ann Bo", input: [0xff, 0, '\n'])
    expect result.exit_code == 0 and result.stdout.contains("That isn't a command.")
  })
}

fn expect_refusal(arguments: Str, message: Str) {
  result = run_command(arguments)
  expect result.exit_code == 2 and result.stdout == ""
  expect result.stderr.contains(message)
}

test "a bad command line is refused" with scenarios {
  with_tool(() => {
    expect_refusal("A B C D E", "two to four players")
    expect_refusal("Ann ann", "the same name")
    expect_refusal("Ann ' '", "blank")
    expect_refusal("Ann 'B\u{1b}o'", "control characters")
    expect_refusal("Ann Bo --seed soon", "--seed")
  })
}
