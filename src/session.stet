// A game as a conversation: each line that's typed gets some lines in reply.
import ./command { Command }
import ./game { Game }
import ./guide
import ./pool { Placement }
import ./view

pub type Session { pub readonly game: Game, names: List<Text>, has_quit: Bool = false }

pub fn Session.new(names: [Text], seed: Int) -> Session {
  require 2 <= names.size <= pool.max_players

  Session { game: Game(names.size, seed), names }
}

pub fn Session.is_finished(self) -> Bool { @has_quit or @game.is_over() }

pub fn Session.opening(self) -> Text { "{guide.welcome}\n{@situation()}" }

pub fn Session.respond(edit self, line: Str) -> Text {
  typed = command.parse(line) catch mistake { return "{mistake.message}\n" }
  @obey(typed)
}

fn Session.obey(edit self, typed: Command) -> Text {
  // Nothing but a legal move changes the game.
  claim identical(@game, old @game)
    or (typed is :place(placement) and (old @game).allows(placement))

  match typed {
    :place(placement) => {
      report = @play(placement) catch refusal { return view.refusal_text(refusal, placement) }
      "{report}\n{@situation()}"
    }
    :preview(placement) => {
      outcome = @game.preview(placement) catch refusal {
        return view.refusal_text(refusal, placement)
      }

      view.preview_report(placement, @game.pool, outcome, @names)
    }
    :weigh(none) => view.dice_advice(@game)
    :weigh(some(pips)) if @game.tray.has(pips) => view.vent_advice(@game, pips)
    :weigh(some(pips)) => view.no_such_die(pips)
    :look => @situation()
    :rules => guide.rules
    :help => guide.help
    :quit => {
      @has_quit = true
      ""
    }
  }
}

fn Session.play(edit self, placement: Placement) -> Text {
  player = @names[@game.current_seat()]
  before = @game.pool
  outcome = @game.play(placement)
  view.move_report(player, placement, before, outcome, @names)
}

// The board, and then whose move it is or who won.
fn Session.situation(self) -> Text {
  board = view.board(@game, @names)
  if @game.is_over() { return board + view.result_line(@game, @names) }
  "{board}{@names[@game.current_seat()]} to play.\n"
}
