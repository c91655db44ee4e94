// Reads what a player types.
import ./pool { Pips, Placement, Role }
import ./question { Question }
import ./spring { Vent }

pub type Command = place(Placement) | ask(Question) | undo | look | rules | help | quit

pub table Mistake | message: Str {
  unknown_command | "That isn't a command. Type help to list them."
  bad_role        | "Say grain or stone, as in: preview stone 4 B"
  bad_die         | "Name a die from 1 to 6, as in: grain 4 B, or weigh 4"
  bad_vent        | "Name a vent from A to F, as in: grain 4 B"
  extra_words     | "That's more than the command takes. Type help to see how it goes."
  short_quit      | "To leave the game, type quit in full. A game isn't saved."
}

// `at` is the move's position, from 0, in a line of `move_count` moves.
pub data MistakenMove { at: Size, move_count: Size, mistake: Mistake }

// Case doesn't matter, and an empty line shows the board again. Fails with a Mistake or a
// MistakenMove.
pub fn parse(line: Str) -> Command {
  // A game isn't saved, so nothing but the whole word asks to leave it.
  claim (succeeds and result == :quit) == (split_words(line.lower_ascii()) == ["quit"])

  words = split_words(line.lower_ascii())
  [first, ..] = words else return :look
  if parse_role(first) is not none { return :place(parse_placement(words)) }
  if first is "preview" | "p" { return :ask(:preview(parse_moves(words[1..]))) }
  if first is "forecast" | "f" {
    return :ask(:forecast(if words.size == 1 { [] } else { parse_moves(words[1..]) }))
  }

  if first is "weigh" | "w" { return :ask(parse_weigh(words[1..])) }

  // `q` is next to `w` on the keyboard, so it only says how to leave.
  if words == ["q"] { fail Mistake.short_quit }
  if first == "q" { fail Mistake.extra_words }

  command: Command = match first {
    "undo" | "u" => :undo
    "look" | "l" => :look
    "rules" | "r" => :rules
    "help" | "h" | "?" => :help
    "quit" => :quit
    else => fail Mistake.unknown_command
  }

  if words.size > 1 { fail Mistake.extra_words }
  command
}

// A number needs no spaces around it, so "g4b" is three words.
fn split_words(line: Str) -> List<Text> {
  var words = List<Text>()
  for word in line.words() {
    for run in word.bytes.chunks_by(byte => byte.is_digit()) { words.push(run.utf8_lossy()) }
  }

  words
}

// Fails with the first MistakenMove.
fn parse_moves(words: [Text]) -> List<Placement> {
  var moves = List<Placement>()
  for_each_move(words, move_words => moves.push(parse_placement(move_words))) catch mistake {
    move_count = 1 + words.sum(word => word.count(","))
    fail MistakenMove { at: moves.size, move_count, mistake }
  }

  moves
}

// Passes on the words of each move in turn. A comma ends a move, and may be anywhere in a word.
fn for_each_move<E>(words: [Text], handle: fn([Text]) fails E) {
  var move_words = List<Text>()
  for word in words {
    for at, piece in word.split(',') {
      if at > 0 {
        handle(move_words)
        move_words.clear()
      }

      if not piece.is_empty() { move_words.push(piece) }
    }
  }

  handle(move_words)
}

fn parse_placement(words: [Text]) -> Placement {
  role = parse_role(words.get(0) else fail Mistake.bad_role) else fail Mistake.bad_role
  pips = parse_pips(words.get(1) else fail Mistake.bad_die) else fail Mistake.bad_die
  vent = parse_vent(words.get(2) else fail Mistake.bad_vent) else fail Mistake.bad_vent
  if words.size > 3 { fail Mistake.extra_words }
  Placement { role, pips, vent }
}

fn parse_weigh(words: [Text]) -> Question {
  at = words.find_where(word => word is "after" | "a") else return :weigh(parse_optional_die(words))
  die = parse_optional_die(words[..at])
  :weigh_after(die, parse_moves(words[at + 1..]))
}

fn parse_optional_die(words: [Text]) -> Pips? {
  [word, ..] = words else return none
  pips = parse_pips(word) else fail Mistake.bad_die
  if words.size > 1 { fail Mistake.extra_words }
  pips
}

table parse_role(word: Str) -> Role? {
  "grain" or "g" => :grain
  "stone" or "s" => :stone
  else           => none
}

fn parse_pips(word: Str) -> Pips? { Pips.of(try word.to_int()) }

fn parse_vent(word: Str) -> Vent? {
  if word.size == 1 { Vent.of(Int(word[0]) - Int('a')) } else { none }
}
