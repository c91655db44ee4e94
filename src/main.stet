// Reads the command line, and then passes lines between the terminal and the game.
import cli
import io
import unicode
import ./pool { max_players }
import ./session { Session }

// A dice game for two to four players. Type rules in the game to learn it.
data Options {
  names: List<Name>,
  seed: Int?,  // deal the same spring and dice as another game
}
  where 2 <= names.size <= max_players, "a game has two to four players",
    Set.of(names.map(name => unicode.name_key(name))).size == names.size,
    "two players have the same name"

type Name = Text where is_name(it), "can't be blank or have control characters"

Options is cli.Cli { names as "NAME" }

fn is_name(text: Str) -> Bool {
  not unicode.trim(text).is_empty() and not text.chars.any(char => char.is_unsafe_to_print())
}

fn play(options: Options) {
  seed = options.seed else Random.below(1_000_000)
  var session = Session(options.names, seed), input = io.stdin()
  io.write_stdout(session.opening())
  while not session.is_finished() {
    line = input.read_line() else break
    io.write_stdout(session.respond(line.utf8_lossy()))
  }

  io.write_stdout("To get this spring and these dice again, use --seed {seed}.\n")
}

fn main() -> u8 {
  options = cli.read<Options>("sand-dance") catch e { return cli.report(e) }
  play(options) catch e { return io.report(1, "sand-dance: {e}") }
  0
}
