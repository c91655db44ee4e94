// Which answer each question gets, and why none gives away the dice of later rounds.
part of question

// The preview that's shown is of the move that was typed, in the game as it stands.
pub proof fn a_preview_is_of_its_move(game: Game, placement: Placement, names: [Text]) {
  claim if game.preview(placement) succeeds {
    answer(game, :preview([placement]), names)
      == view.preview_report(placement, game.pool, game.preview(placement), names)
  }
}

// `weigh` says nothing but the advice.
pub proof fn weigh_gives_the_advice(game: Game, die: Pips?, names: [Text]) {
  claim answer(game, :weigh(die), names) == match die {
    none => view.dice_advice(game, names, "you")
    some(pips) if game.tray.has(pips) => view.vent_advice(game, pips, names, "you")
    some(pips) => view.no_such_die(pips)
  }
}

// Looking ahead starts from the game as it stands, and follows the line that was typed.
pub proof fn a_line_is_followed(game: Game, moves: [Placement], die: Pips?, names: [Text]) {
  claim if Lookahead(game, moves) succeeds {
    ahead = Lookahead(game, moves)
    (moves.size == 1 or answer(game, :preview(moves), names) == view.turns_report(ahead, names))
      and answer(game, :forecast(moves), names) == forecast(ahead, names)
      and if advice_after(ahead, die, names) succeeds {
        answer(game, :weigh_after(die, moves), names) == advice_after(ahead, die, names)
      }
  }
}

// Every answer is the same whatever the dice of later rounds will be, even for a bad line.
pub proof fn later_dice_are_hidden(game: Game, other: Game, asked: Question, names: [Text]) {
  require game.looks_like(other)
  claim answer(game, asked, names) == answer(other, asked, names)
}
