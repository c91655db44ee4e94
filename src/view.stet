// Turns the game into lines of text. `names` has the players' names, in order of their seats.
import unicode
import ./game { Game, round_count }
import ./pool { Grain, Motion, Pool, motion }
import ./spring { Channel, Vent }

// The pipes are padded to this many columns, which is enough for three forks.
const pipe_columns = 7

pub fn vent_letter(vent: Vent) -> Str { "ABCDEF"[vent..=vent] }

// The pool, the scores and the dice on offer.
pub fn board(game: Game, names: [Text]) -> Text {
  picture = pool_picture(game.pool, names)
  if game.is_over() { return "The pool at the end\n{picture}{scores(game, names)}" }

  order = game.seats_to_play().map(seat => names[seat]).join(", ")
  dice = game.tray.map(pips => "[{pips}]").join(" ")
  "Round {game.round()} of {round_count(game.player_count)}. Still to play: {order}\n"
    + "{picture}{scores(game, names)}Dice:  {dice}\n"
}

fn scores(game: Game, names: [Text]) -> Text {
  var parts = List<Text>()
  for seat, name in names {
    income = game.pool.income(seat)
    rate = if income == 0 or game.is_over() { "" } else { " (+{income} a turn)" }
    parts.push("{name} {game.scores[seat]}{rate}")
  }

  "Score: {parts.join(", ")}\n"
}

fn pool_picture(pool: Pool, names: [Text]) -> Text {
  var rows: List<List<Text>> = [["spring", "width", "flow", "", "lifts", "dancing", "resting"]]
  for (pipes, vent) in pipe_rows(pool.spring.channel, pipe_columns) {
    flow = pool.spring.flows[vent]
    rows.push([
      "{pipes} {vent_letter(vent)}",
      if pool.spring.is_open(vent) { "{pool.spring.widths[vent]}" } else { "sealed" },
      "{flow}",
      "≈".repeat(flow / 2) + "~".repeat(flow % 2),
      lifted_weights(pool, vent),
      grains_at(pool, vent, :dances, names),
      grains_at(pool, vent, :rests, names),
    ])
  }

  unicode.format_table(rows, [:left, :right, :right])
}

// Draws the channel from left to right, with one row for each vent.
fn pipe_rows(channel: Channel, columns: Int) -> List<(Text, Vent)> {
  match channel {
    :vent(vent) => [("─".repeat(columns), vent)]
    :fork(left, right) => {
      var rows = List<(Text, Vent)>()
      for at, (pipes, vent) in pipe_rows(left, columns - 2) {
        rows.push((if at == 0 { "─┬{pipes}" } else { " │{pipes}" }, vent))
      }

      for at, (pipes, vent) in pipe_rows(right, columns - 2) {
        rows.push((if at == 0 { " └{pipes}" } else { "  {pipes}" }, vent))
      }

      rows
    }
  }
}

fn lifted_weights(pool: Pool, vent: Vent) -> Text {
  var weights = List<Text>()
  for weight in 1..=6 {
    if motion(Grain { owner: 0, weight, vent }, pool.spring) == :dances { weights.push("{weight}") }
  }

  if weights.is_empty() { "-" } else { weights.join(" ") }
}

fn grains_at(pool: Pool, vent: Vent, wanted: Motion, names: [Text]) -> Text {
  grains = pool.grains.filter(grain => grain.vent == vent and motion(grain, pool.spring) == wanted)
  grains.map(grain => grain_label(grain, names)).join(" ")
}

fn grain_label(grain: Grain, names: [Text]) -> Text { "{names[grain.owner]}:{grain.weight}" }
