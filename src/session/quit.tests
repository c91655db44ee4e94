// `quit`, and the lines that mustn't be taken for it.
import ../session { Session }
import ./games { ann_and_bo, play_all }

test "q only says how to leave, and the move before it can still be taken back" {
  var session = Session(["You"], 1, computers: 1)
  play_all(edit session, "g5f")
  board = session.respond("look")
  expect session.respond(each("q", "Q", " q "))
    == "To leave the game, type quit in full. A game isn't saved.\n"
  expect session.respond("q now")
    == "That's more than the command takes. Type help to see how it goes.\n"
  expect not session.is_finished() and session.respond("look") == board
  expect session.respond("undo").starts_with("Taken back:\n")
}

// Types a line early in a game, where no move could be the last.
fn expect_only_quit_to_end_the_game(take session: Session, line: Str) {
  _ = session.respond(line)
  expect (line, session.is_finished()) == (line, line.trim().lower_ascii() == "quit")
}

test "no slip of one key, alone or in any command, ends the game unless it spells quit" {
  line = each("", "w", "w 4", "g5f", "p s4f", "u", "look", "help", "quit", " QUIT ")
  session = ann_and_bo()
  for at in 0..=line.size {
    for key in [""] + List.filled_by(128, code => "{Char(u8(code))}") {
      expect_only_quit_to_end_the_game(session, "{line[..at]}{key}{line[at..]}")
      if at < line.size {
        expect_only_quit_to_end_the_game(session, "{line[..at]}{key}{line[at + 1..]}")
      }
    }
  }
}

test "no other line ends the game" (line: Text) {
  expect_only_quit_to_end_the_game(ann_and_bo(), line)
}
