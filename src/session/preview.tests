// `preview`. What every line of moves has in common is in line.tests.
import random
import ../game { PlayerCount }
import ../session { Session }
import ./games { Move, ann_and_bo, any_move, letters, names, two_vents_left }
import ./printed { Board, DrawnGrain, look, refusal }

test "a preview of one move isn't numbered, and one of several is" {
  var session = ann_and_bo()
  board = session.respond("look")
  expect session.respond("preview grain 5 F")
    == "If you play grain 5 F:\n  Ann:5 on F dances\n  Points a turn: Ann 0→5, Bo 0→0\n"
  expect session.respond("preview grain 5 F, stone 4 F") == """
    1. Ann: grain 5 F
      Ann:5 on F dances
      Points a turn: Ann 0→5, Bo 0→0
    2. Bo: stone 4 F
      F narrows to 11. Flows: E 8→10, F 10→8
      Ann:5 on F comes to rest
      Points a turn: Ann 5→0, Bo 0→0
    Score then: Ann 5, Bo 0

    """
  expect session.respond("look") == board
}

test "only the last move of a line lists the grains that don't change" {
  var session = ann_and_bo()
  expect session.respond("P G5F,s6e , g6f") == """
    1. Ann: grain 5 F
      Ann:5 on F dances
      Points a turn: Ann 0→5, Bo 0→0
    2. Bo: stone 6 E
      E narrows to 7. Flows: C 4→5, E 8→5, F 10→12
      Points a turn: Ann 5→5, Bo 0→0
    3. Bo: grain 6 F
      Ann:5 on F dances
      Bo:6 on F dances
      Points a turn: Ann 5→5, Bo 0→6
    Score then: Ann 15, Bo 6

    """
}

test "a line can't seal the vent that its earlier moves leave as the last" {
  var session = two_vents_left()
  expect session.respond("preview s3f") == """
    If you play stone 3 F:
      F is sealed. Flows: D 14→36, F 22→0
      Points a turn: Ann 0→0, Bo 0→0

    """
  expect session.respond("preview s2d, s3f")
    == "Move 2: F is the last open vent, and can't be sealed.\n"
}

// What a stone did to the water, from the boards on either side of it.
fn water_lines(move: Move, before: Board, after: Board) -> List<Text> {
  if move.role == :grain { return [] }

  changes = [0, 1, 2, 3, 4, 5]
    .filter(vent => before.flows[vent] != after.flows[vent])
    .map(vent => "{letters[vent]} {before.flows[vent]}→{after.flows[vent]}")
  width = after.widths[move.vent]
  opening = if width == 0 { "is sealed" } else { "narrows to {width}" }
  water = if changes.is_empty() { "No flow changes." } else { "Flows: {changes.join(", ")}" }
  ["  {letters[move.vent]} {opening}. {water}"]
}

// What became of each grain between two boards, and whether that's news.
fn fate_lines(move: Move, player: Str, before: Board, after: Board) -> List<(Text, Bool)> {
  var grains = before.grains
  if move.role == :grain {
    grains.push(DrawnGrain { owner: player, weight: move.pips, vent: move.vent, is_dancing: false })
  }

  var lines = List<(Text, Bool)>()
  for at, grain in grains {
    is_new = at == before.grains.size
    (verb, is_news) = if after.grains.has(DrawnGrain { ..grain, is_dancing: true }) {
      if is_new or grain.is_dancing { ("dances", is_new) } else { ("starts to dance", true) }
    } else if after.grains.has(DrawnGrain { ..grain, is_dancing: false }) {
      if grain.is_dancing { ("comes to rest", true) } else { ("rests", is_new) }
    } else {
      ("washes away", true)
    }

    lines.push(("  {grain.owner}:{grain.weight} on {letters[grain.vent]} {verb}", is_news))
  }

  expect lines.count(((line, _)) => not line.ends_with("washes away")) == after.grains.size
  lines
}

// The board draws grains by vent, and a report lists them by age, so the order isn't compared.
fn expect_lines(printed: Str, first: Str, rest: [Text]) {
  lines = printed.lines().map(line => "{line}")
  expect lines[0] == first and lines[1..].sorted() == rest.sorted()
}

test "every board is true, and a preview and its move tell just how the next one differs" (
  seed: Int,
) {
  players: PlayerCount = each(2, 3, 4)
  var session = Session(names[..players], seed), rng = random.stream(seed, 1)
  stones_in_five = rng.between(1, 4)
  var before = look(edit session)
  while not session.is_finished() {
    player = names[session.game.current_seat()]
    move = any_move(edit rng, session.game, stones_in_five)
    printed_board = session.respond("look")
    preview = session.respond("preview {move.text()}")
    expect session.respond("look") == printed_board

    refused = refusal(move, before, session.game.tray)
    reply = session.respond(move.text())
    if refused is some(reason) {
      expect preview == reason and reply == reason and session.respond("look") == printed_board
      continue
    }

    after = look(edit session)
    water = water_lines(move, before, after)
    fates = fate_lines(move, player, before, after)
    points = names[..players].map(
      name => "{name} {before.points_a_turn(name)}→{after.points_a_turn(name)}"
    )
    expect_lines(
      preview,
      "If you play {move.text()}:",
      water + fates.map(fate => fate.0) + ["  Points a turn: {points.join(", ")}"],
    )

    (report, some(next_board)) = reply.cut_text("\n\n") else panic("no board follows the report")
    news = fates.filter(fate => fate.1).map(fate => fate.0)
    expect_lines(report, "{player} played {move.text()}.", water + news)
    expect next_board == session.respond("look")
    before = after
  }
}
