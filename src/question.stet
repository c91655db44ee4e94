// Answers `preview`, `forecast` and `weigh`. It works out what was asked, and the view words it.
import ./game { Game }
import ./lookahead { Lookahead, RefusedMove }
import ./pool { Pips, Placement }
import ./view

part proofs/question

// What a player may ask without taking a turn. A die of none stands for all the dice on offer.
pub type Question =
  | preview(List<Placement>)
  | forecast(List<Placement>)
  | weigh(Pips?)
  | weigh_after(Pips?, List<Placement>)

data MissingDie { pips: Pips }

// Gives the answer, or else the one reason why there's none.
pub fn answer(game: Game, asked: Question, names: [Text]) -> Text {
  work_out(game, asked, names) catch failure {
    match failure {
      RefusedMove(refused) => view.line_refusal_text(refused)
      MissingDie(missing) => view.no_such_die(missing.pips)
    }
  }
}

fn work_out(game: Game, asked: Question, names: [Text]) -> Text {
  match asked {
    :preview([placement]) => move_preview(game, placement, names)
    :preview(moves) => view.turns_report(Lookahead(game, moves), names)
    :forecast(moves) => forecast(Lookahead(game, moves), names)
    :weigh(die) => advice(game, die, names, "you")
    :weigh_after(die, moves) => advice_after(Lookahead(game, moves), die, names)
  }
}

fn move_preview(game: Game, placement: Placement, names: [Text]) -> Text {
  outcome = game.preview(placement) catch refusal { return view.refusal_text(refusal, placement) }
  view.preview_report(placement, game.pool, outcome, names)
}

fn forecast(take ahead: Lookahead, names: [Text]) -> Text {
  ahead.guess_the_rest()
  view.turns_report(ahead, names)
}

// `player` is what to call the current player. Fails with a MissingDie.
fn advice(game: Game, die: Pips?, names: [Text], player: Str) -> Text {
  pips = die else return view.dice_advice(game, names, player)
  if not game.tray.has(pips) { fail MissingDie { pips } }
  view.vent_advice(game, pips, names, player)
}

// Advises whoever would play next, by name.
fn advice_after(ahead: Lookahead, die: Pips?, names: [Text]) -> Text {
  next = ahead.next_turn() else return view.round_is_over
  view.next_choice(next, names) + advice(next, die, names, names[next.current_seat()])
}
