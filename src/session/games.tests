// Starts and plays games, for the tests in this folder. Each command has a file of its own here.
import random
import ../game { Game }
import ../pool { Placement, Role }
import ../samples { moves_to_last_round }
import ../session { Session }

pub const names: List<Text> = ["Ann", "Bo", "Cy", "Dee"]
pub const letters: List<Text> = ["A", "B", "C", "D", "E", "F"]

// With this seed the dice are 4, 5, 6, 6 and 6, and the flows are 4, 4, 4, 6, 8 and 10.
pub fn ann_and_bo() -> Session { Session(["Ann", "Bo"], 1) }

// The reply to a line that mustn't change the game.
pub fn first_reply(line: Str) -> Text {
  var session = ann_and_bo()
  board = session.respond("look")
  reply = session.respond(line)
  expect session.respond("look") == board
  reply
}

pub fn play_all(edit session: Session, moves: Str) {
  for move in moves.words() { expect session.respond(move).contains(" played ") }
}

// Only D and F are open, and Bo and then Ann have the dice 2, 3 and 3.
pub fn two_vents_left() -> Session {
  var session = ann_and_bo()
  play_all(edit session, "s6a s4a s6b s5b s3c s3c s1c s1c s4c s3e s3e s3e s5e s6d s6f s3d s6f s4d")
  session
}

pub fn last_round() -> Session {
  var session = Session(["You"], 3, computers: 1)
  play_all(edit session, moves_to_last_round)
  session
}

pub data Move { role: Role, pips: Int, vent: Int }

pub fn move_of(placement: Placement) -> Move {
  Move { role: placement.role, pips: placement.pips, vent: placement.vent }
}

pub fn Move.text(self) -> Text { "{@role.name} {@pips} {letters[@vent]}" }

// Mostly a die that's on offer. Some of these moves are refused.
pub fn any_move(edit rng: random.Rng, game: Game, stones_in_five: Int) -> Move {
  pips = if rng.below(8) == 0 { rng.between(1, 6) } else { game.tray[rng.below(game.tray.size)] }
  role: Role = if rng.below(5) < stones_in_five { :stone } else { :grain }
  Move { role, pips, vent: rng.below(6) }
}

// Makes a move that the rules allow, and returns it.
pub fn play_any(edit session: Session, edit rng: random.Rng, stones_in_five: Int) -> Move {
  loop {
    move = any_move(edit rng, session.game, stones_in_five)
    if session.respond(move.text()).contains(" played ") { return move }
  }
}
