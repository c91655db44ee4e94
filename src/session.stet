// A game as a conversation: each line that's typed gets some lines in reply.
import ./command { Command, Mistake, MistakenMove }
import ./computer { Skill }
import ./game { Game, Turn }
import ./guide
import ./names { free_computer_names }
import ./pool { Placement }
import ./question
import ./view

part proofs/session

pub type Session {
  pub readonly game: Game,
  history: List<Turn> = [],  // The moves that led to the game as it stands, in order.
  names: List<Text>,
  people: Size,  // People have the first seats, and the computer plays the rest.
  skill: Skill,
  has_quit: Bool = false,
}
  claim 1 <= @people <= @game.player_count and @names.size == @game.player_count

  // The history has a move for each turn that's been taken at this table.
  claim @history.size == @game.turns_taken and every at, move in @history {
    move.before.turns_taken == at and move.before.player_count == @game.player_count
  }

  // Play never returns to an earlier round, where a player would know the dice of a later one.
  claim every method { @game.round() >= (old @game).round() }

  // Nobody changes seats, and the computer keeps the skill that it was given.
  claim every method {
    @names == old @names and @people == old @people and @skill == old @skill
  }

  // A line is only ever typed on a person's turn, so a person can't move for the computer.
  claim every method except [play] {
    if (old self).awaits_person() { @awaits_person() }
  }

spec fn Session.awaits_person(self) -> Bool { @game.is_over() or @game.current_seat() < @people }

pub fn Session.new(
  people: [Text],
  seed: Int,
  computers: Size = 0,
  skill: Skill = :gentle,
) -> Session {
  require people.size >= 1, 2 <= people.size + computers <= pool.max_players
  claim result.people == people.size and result.names[..people.size] == people
  claim result.game.player_count == people.size + computers and result.skill == skill
  claim result.awaits_person() and not result.is_finished()

  seated = people + free_computer_names(people)[..computers]
  Session { game: Game(seated.size, seed), names: seated, people: people.size, skill }
}

pub fn Session.is_finished(self) -> Bool { @has_quit or @game.is_over() }

pub fn Session.opening(self) -> Text { "{guide.welcome}\n{@situation()}" }

pub fn Session.respond(edit self, line: Str) -> Text {
  // The command that the line is read as is obeyed once, and nothing else touches the game.
  claim before Session.obey(session, typed) {
    identical(session, old self) and typed == command.parse(line) and Session.obey never called
  }

  claim if command.parse(line) succeeds {
    last Session.obey(after) returned reply and identical(self, after) and result == reply
  } else {
    identical(self, old self)
  }

  typed = command.parse(line) catch failure {
    return match failure {
      Mistake(mistake) => "{mistake.message}\n"
      MistakenMove(move) => view.about_move(move.at, move.move_count, "{move.mistake.message}\n")
    }
  }

  @obey(typed)
}

fn Session.obey(edit self, typed: Command) -> Text {
  // All that each command may change.
  claim match typed {
    :place(placement) if (old @game).allows(placement) =>
      last Session.make_move(after, placement) returned _ and identical(self, after)
    :undo if (old self).has_move_to_undo() => @is_one_undo_behind(old self)
    :quit => identical(self, Session { ..old self, has_quit: true })
    else => identical(self, old self)
  }

  // A move starts from the session as it stands, and a question gets nothing but its answer.
  claim before Session.make_move(session, _) { identical(session, old self) }
  claim if typed is :ask(asked) { result == question.answer(@game, asked, @names) }

  match typed {
    :place(placement) => @make_move(placement)
    :ask(asked) => question.answer(@game, asked, @names)
    :undo => @undo()
    :look => @situation()
    :rules => guide.rules
    :help => guide.help
    :quit => {
      @has_quit = true
      ""
    }
  }
}

// Makes a person's move and the computer's replies, or says why the move is refused.
fn Session.make_move(edit self, typed: Placement) -> Text {
  // The first move is the one that was typed. Each one after it carries on from the last, is for
  // one of the computer's seats, and is the one that the computer chooses at its skill.
  claim before Game.play(game, placement) {
    if Game.play never called {
      identical(game, old @game) and placement == typed
    } else {
      last Game.play(previous) returned _
        and identical(game, previous)
        and game.current_seat() >= old @people
        and placement == computer.choose(game, old @skill)
    }
  }

  // A legal move is never turned down. The game is left just as those moves left it, and they're
  // all remembered. A refused move changes nothing.
  claim if (old @game).allows(typed) {
    last Game.play(after) returned _
      and identical(@game, after)
      and @game.turns_taken > old @game.turns_taken
      and @has_moved_on_from(old self)
      and @has_quit == old @has_quit
  } else {
    identical(self, old self)
  }

  report = @play(typed) catch refusal { return view.refusal_text(refusal, typed) }
  replies = @play_computers()
  "{report}{replies}\n{@situation()}"
}

fn Session.play(edit self, placement: Placement) -> Text {
  player = @names[@game.current_seat()]
  turn = @game.take_turn(placement)
  report = view.move_report(player, placement, turn.before.pool, turn.outcome, @names)
  @history.push(turn)
  report
}

// Plays until it's a person's turn, or the game is over.
fn Session.play_computers(edit self) -> Text {
  claim @game.turns_taken >= old @game.turns_taken
  claim @adds_computer_moves_to(old @history)

  var reports = ""
  while not @game.is_over() and @game.current_seat() >= @people {
    invariant if Game.play called {
      last Game.play(previous) returned _ and identical(@game, previous)
    } else {
      identical(@game, old @game)
    }

    placement = computer.choose(@game, @skill)
    reports += @play(placement) catch _ { panic("the computer chooses among legal moves") }
  }

  reports
}

// Takes back the last move that a person made, and the computer's moves since.
fn Session.undo(edit self) -> Text {
  at = @history.find_last_where(move => move.before.current_seat() < @people)
    else return view.nothing_to_undo

  // In an earlier round, that person would choose again knowing this round's dice.
  if @history[at].before.round() != @game.round() { return view.too_late_to_undo }

  taken_back = @history.split_off(at)
  @game = taken_back[0].before
  "{view.undo_report(taken_back, @names)}\n{@situation()}"
}

// The board, and then whose move it is or who won.
fn Session.situation(self) -> Text {
  board = view.board(@game, @names)
  if @game.is_over() { return board + view.result_line(@game, @names) }
  "{board}{@names[@game.current_seat()]} to play.\n"
}
