// Turns the game into lines of text. `names` has the players' names, in order of their seats.
import unicode
import ./advice { Choice }
import ./game { Game, Turn, round_count }
import ./lookahead { Lookahead, RefusedMove }
import ./pool { Fate, Grain, Motion, Outcome, Pips, Placement, Pool, Refusal, Role, motion }
import ./spring { Channel, Vent }

// The pipes are padded to this many columns, which is enough for three forks.
const pipe_columns = 7

const window_columns = 80

pub const round_is_over = "The round is over by then.\n"
pub const nothing_to_undo = "There's no move to take back.\n"

pub const too_late_to_undo =
  "A move can't be taken back once the next round's dice have been shown.\n"

pub fn vent_letter(vent: Vent) -> Str { "ABCDEF"[vent..=vent] }

// The pool, the scores and the dice on offer.
pub fn board(game: Game, names: [Text]) -> Text {
  picture = pool_picture(game.pool, names)
  if game.is_over() { return "The pool at the end\n{picture}{scores(game, names)}" }

  order = game.seats_to_play().map(seat => names[seat]).join(", ")
  "Round {game.round()} of {round_count(game.player_count)}. Still to play: {order}\n"
    + "{picture}{scores(game, names)}Dice:  {dice_text(game.tray)}\n"
}

fn dice_text(tray: [Pips]) -> Text { tray.map(pips => "[{pips}]").join(" ") }

fn scores(game: Game, names: [Text]) -> Text {
  var parts = List<Text>()
  for seat, name in names {
    income = game.pool.income(seat)
    rate = if income == 0 or game.is_over() { "" } else { " (+{income} a turn)" }
    parts.push("{name} {game.scores[seat]}{rate}")
  }

  "Score: {parts.join(", ")}\n"
}

// The bars only repeat the flows, so they give way if the picture wouldn't fit in the window.
fn pool_picture(pool: Pool, names: [Text]) -> Text {
  bars_at = 3
  var rows: List<List<Text>> = [["spring", "width", "flow", "", "lifts", "dancing", "resting"]]
  for (pipes, vent) in pipe_rows(pool.spring.channel, pipe_columns) {
    flow = pool.spring.flows[vent]
    rows.push([
      "{pipes} {vent_letter(vent)}",
      if pool.spring.is_open(vent) { "{pool.spring.widths[vent]}" } else { "sealed" },
      "{flow}",
      "≈".repeat(flow / 2) + "~".repeat(flow % 2),
      lifted_weights(pool, vent),
      grains_at(pool, vent, :dances, names),
      grains_at(pool, vent, :rests, names),
    ])
  }

  alignments: List<unicode.Align> = [:left, :right, :right]
  picture = unicode.format_table(rows, alignments)
  if picture.lines().all(line => unicode.display_width(line) <= window_columns) { return picture }

  unicode.format_table(rows.map(row => row[..bars_at] + row[bars_at + 1..]), alignments)
}

// Draws the channel from left to right, with one row for each vent.
fn pipe_rows(channel: Channel, columns: Int) -> List<(Text, Vent)> {
  match channel {
    :vent(vent) => [("─".repeat(columns), vent)]
    :fork(left, right) => {
      var rows = List<(Text, Vent)>()
      for at, (pipes, vent) in pipe_rows(left, columns - 2) {
        rows.push((if at == 0 { "─┬{pipes}" } else { " │{pipes}" }, vent))
      }

      for at, (pipes, vent) in pipe_rows(right, columns - 2) {
        rows.push((if at == 0 { " └{pipes}" } else { "  {pipes}" }, vent))
      }

      rows
    }
  }
}

fn lifted_weights(pool: Pool, vent: Vent) -> Text {
  var weights = List<Text>()
  for weight in 1..=6 {
    if motion(Grain { owner: 0, weight, vent }, pool.spring) == :dances { weights.push("{weight}") }
  }

  if weights.is_empty() { "-" } else { weights.join(" ") }
}

fn grains_at(pool: Pool, vent: Vent, wanted: Motion, names: [Text]) -> Text {
  grains = pool.grains.filter(grain => grain.vent == vent and motion(grain, pool.spring) == wanted)
  grain_labels(grains, names)
}

fn grain_labels(grains: [Grain], names: [Text]) -> Text {
  grains.map(grain => grain_label(grain, names)).join(" ")
}

fn grain_label(grain: Grain, names: [Text]) -> Text { "{names[grain.owner]}:{grain.weight}" }

// Tells of a move that has been made, and of just the grains that it changed.
pub fn move_report(
  player: Str,
  placement: Placement,
  before: Pool,
  outcome: Outcome,
  names: [Text],
) -> Text {
  "{player} played {placement_text(placement)}.\n"
    + account(placement, before, outcome, :changes, names)
}

// Lists the moves that were taken back, latest first.
pub fn undo_report(turns: [Turn], names: [Text]) -> Text {
  var report = "Taken back:\n"
  for turn in reverse turns { report += "  {turn_text(turn, names)}\n" }
  report
}

fn turn_text(turn: Turn, names: [Text]) -> Text {
  "{names[turn.before.current_seat()]}: {placement_text(turn.placement)}"
}

// Tells what a move would do to the water, to every grain and to everyone's points.
pub fn preview_report(placement: Placement, before: Pool, outcome: Outcome, names: [Text]) -> Text {
  "If you play {placement_text(placement)}:\n"
    + account(placement, before, outcome, :everything, names)
}

// Tells what the coming turns would do. The last lists every grain, and earlier ones just those
// that they change.
pub fn turns_report(ahead: Lookahead, names: [Text]) -> Text {
  var report = ""
  for at, turn in ahead.turns {
    detail: Detail = if at == ahead.turns.size - 1 { :everything } else { :changes_and_points }
    note = if ahead.is_guess(at) { " (a guess)" } else { "" }
    report += "{at + 1}. {turn_text(turn, names)}{note}\n"
      + account(turn.placement, turn.before.pool, turn.outcome, detail, names)
  }

  totals = List.filled_by(names.size, seat => "{names[seat]} {ahead.scores()[seat]}")
  "{report}Score then: {totals.join(", ")}\n"
}

// How much is told of a move.
table Detail         | has_every_grain: Bool | has_points: Bool {
  changes            | false                 | false
  changes_and_points | false                 | true
  everything         | true                  | true
}

// What a move does to the water, to the grains and to the points a turn.
fn account(
  placement: Placement,
  before: Pool,
  outcome: Outcome,
  detail: Detail,
  names: [Text],
) -> Text {
  var lines = water_report(placement, before, outcome.pool)
  for fate in outcome.fates {
    if detail.has_every_grain or fate.before != fate.after { lines += fate_line(fate, names) }
  }

  if detail.has_points { lines += income_report(before, outcome.pool, names) }
  lines
}

fn income_report(before: Pool, after: Pool, names: [Text]) -> Text {
  var incomes = List<Text>()
  for seat, name in names {
    incomes.push("{name} {before.income(seat)}→{after.income(seat)}")
  }

  "  Points a turn: {incomes.join(", ")}\n"
}

// A placement as a player would type it.
fn placement_text(placement: Placement) -> Text {
  "{placement.role.name} {placement.pips} {vent_letter(placement.vent)}"
}

fn water_report(placement: Placement, before: Pool, after: Pool) -> Text {
  if placement.role == :grain { return "" }

  var changes = List<Text>()
  for vent, flow in after.spring.flows {
    was = before.spring.flows[vent]
    if flow != was { changes.push("{vent_letter(vent)} {was}→{flow}") }
  }

  width = after.spring.widths[placement.vent]
  opening = if width == 0 { "is sealed" } else { "narrows to {width}" }
  water = if changes.is_empty() { "No flow changes." } else { "Flows: {changes.join(", ")}" }
  "  {vent_letter(placement.vent)} {opening}. {water}\n"
}

fn fate_line(fate: Fate, names: [Text]) -> Text {
  "  {grain_label(fate.grain, names)} on {vent_letter(fate.grain.vent)} {fate_verb(fate.before, fate.after)}\n"
}

table fate_verb(before: Motion?, after: Motion) -> Str {
  _             | :washes_away => "washes away"
  some(:rests)  | :dances      => "starts to dance"
  _             | :dances      => "dances"
  some(:dances) | :rests       => "comes to rest"
  _             | :rests       => "rests"
}

pub fn refusal_text(refusal: Refusal, placement: Placement) -> Text {
  letter = vent_letter(placement.vent)
  match refusal {
    :not_on_offer => no_such_die(placement.pips)
    :vent_is_sealed => "{letter} is sealed, and takes no more dice.\n"
    :vent_is_full => "{letter} already holds {pool.grains_per_vent} grains.\n"
    :last_open_vent => "{letter} is the last open vent, and can't be sealed.\n"
    :round_is_over => round_is_over
  }
}

pub fn line_refusal_text(refused: RefusedMove) -> Text {
  about_move(refused.at, refused.move_count, refusal_text(refused.refusal, refused.placement))
}

// Says which move of a line a message is about, if the line has several.
pub fn about_move(at: Size, move_count: Size, message: Str) -> Text {
  if move_count == 1 { message } else { "Move {at + 1}: {message}" }
}

pub fn no_such_die(pips: Pips) -> Text { "There's no {pips} among the dice.\n" }

// Says who would be playing in this game, after a line of moves has led to it.
pub fn next_choice(game: Game, names: [Text]) -> Text {
  "Then {names[game.current_seat()]} would choose from {dice_text(game.tray)}.\n"
}

// The best use of each die on offer, as a grain and as a stone. `player` is what to call the
// current player.
pub fn dice_advice(game: Game, names: [Text], player: Str) -> Text {
  var rows: List<List<Text>> = [["die", "best as a grain", "best as a stone"]]
  for pips in Set.of(game.tray) {
    cells = Role.all.map(role => {
      ranked = advice.ranked(current_choices(game, role, pips))
      best = ranked.first() else return "-"
      "{vent_letter(best.placement.vent)}: {worth_text(best, names, player)}"
    })

    rows.push(["[{pips}]"] + cells)
  }

  advice_table(rows)
}

// What one die would be worth on each vent.
pub fn vent_advice(game: Game, pips: Pips, names: [Text], player: Str) -> Text {
  var rows: List<List<Text>> = [["vent", "grain {pips}", "stone {pips}"]]
  by_role = Role.all.map(role => current_choices(game, role, pips))
  for vent in 0..spring.vent_count {
    cells = by_role.map(choices => {
      choice = choices.first_where(each => each.placement.vent == vent) else return "-"
      worth_text(choice, names, player)
    })

    rows.push(["{vent_letter(vent)}"] + cells)
  }

  advice_table(rows)
}

fn current_choices(game: Game, role: Role, pips: Pips) -> List<Choice> {
  // The advice is for the player whose turn it is, against everyone else at the table.
  claim every choice in result {
    choice.outcome == game.pool.outcome(game.current_seat(), choice.placement)
      and choice.is_weighed_fairly(game.pool, game.player_count, game.current_seat())
      and choice.lost == advice.lost_grains(choice.outcome, game.current_seat())
  }

  advice.choices(game.pool, game.player_count, game.current_seat(), role, pips)
}

fn advice_table(rows: [List<Text>]) -> Text {
  "The change in points a turn, until someone moves the water again:\n{unicode.format_table(rows, [])}"
}

fn worth_text(choice: Choice, names: [Text], player: Str) -> Text {
  placed = choice.outcome.fates.first_where(fate => fate.before is none)
  if placed is some(fate) and fate.after != :dances { return fate_verb(none, fate.after) }

  var parts = List<Text>()
  if choice.own_gain != 0 { parts.push("{player} {signed(choice.own_gain)}") }
  if choice.rival_gain != 0 {
    parts.push("rivals {signed(choice.rival_gain)}")
  } else if choice.rival_rise > 0 {
    // What some rivals gain, the others lose.
    parts.push("rivals +{choice.rival_rise} -{choice.rival_rise}")
  }

  if not choice.lost.is_empty() { parts.push("washes away {grain_labels(choice.lost, names)}") }

  if parts.is_empty() { "no change" } else { parts.join(", ") }
}

fn signed(number: Int) -> Text {
  if number > 0 { "+{number}" } else { "{number}" }
}

pub fn result_line(game: Game, names: [Text]) -> Text {
  leaders = game.leaders()
  points = game.scores[leaders[0]].with_noun("point", "points")
  who = leaders.map(seat => names[seat]).join(" and ")
  "{who} {if leaders.size == 1 { "won" } else { "tied" }} with {points}.\n"
}

// The advice and the board are the same whatever the dice of later rounds will be.
pub proof fn later_dice_are_hidden(
  game: Game,
  other: Game,
  names: [Text],
  pips: Pips,
  player: Str,
) {
  require game.looks_like(other)
  claim dice_advice(game, names, player) == dice_advice(other, names, player)
  claim vent_advice(game, pips, names, player) == vent_advice(other, pips, names, player)
  claim board(game, names) == board(other, names)
}
