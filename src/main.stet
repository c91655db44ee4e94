// Reads the command line, and then passes lines between the terminal and the game.
import cli
import io
import ./computer { Skill }
import ./names { Name, are_distinct }
import ./pool { max_players }
import ./session { Session }

// A dice game for two to four players. With no arguments, you play against the computer. Type
// rules in the game to learn it.
data Options {
  names: List<Name>,       // the people who are playing
  computers: Computers?,   // how many seats the computer plays (one if you're alone, or else none)
  skill: Skill = :gentle,  // how well it plays
  seed: Int?,              // deal the same spring and dice as another game
}
  where 2 <= people(names).size + computer_count(names, computers) <= max_players,
    "a game has two to four players",
    are_distinct(names), "two players have the same name"

type Computers = Int where 0 <= it < max_players

Options is cli.Cli {
  names as "NAME", computers as "-c --computers", skill as "--skill"
}

fn people(names: [Text]) -> List<Text> {
  if names.is_empty() { ["You"] } else { names }
}

fn computer_count(names: [Text], asked: Computers?) -> Computers {
  asked else if names.size < 2 { 1 } else { 0 }
}

fn play(options: Options) {
  seed = options.seed else Random.below(1_000_000)
  computers = computer_count(options.names, options.computers)
  var session = Session(people(options.names), seed, computers, options.skill), input = io.stdin()
  io.write_stdout(session.opening())
  while not session.is_finished() {
    line = input.read_line() else break
    io.write_stdout(session.respond(line.utf8_lossy()))
  }

  io.write_stdout("To get this spring and these dice again, use --seed {seed}.\n")
}

fn run() -> u8 {
  options = cli.read<Options>("sand-dance", prints_help: false) catch e {
    if e.reason != :help { return cli.report(e) }
    for line in e.help { io.write_stdout("{line}\n") }
    return 0
  }

  play(options)
  0
}

fn main() -> u8 {
  run() catch e { io.report(1, "sand-dance: {e}") }
}
