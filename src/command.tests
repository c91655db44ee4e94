import ./samples { grain, stone }

expect parse(each("grain 4 B", "  GRAIN\t4  b ", "g 4 b", "g4b")) == :place(grain(4, 1))
expect parse("stone 1 a") == :place(stone(1, 0))
expect parse("s6f") == :place(stone(6, 5))
expect parse(each("preview stone 3 C", "p s3c")) == :ask(:preview([stone(3, 2)]))

expect parse(each("preview stone 6 E, grain 5 F", "p s6e,g5f", "P S6E , g 5 f", "p s6e ,g5f"))
  == :ask(:preview([stone(6, 4), grain(5, 5)]))

expect parse(each("forecast", " F ")) == :ask(:forecast([]))

expect parse(each("forecast stone 6 E, grain 5 F", "f s6e,g5f"))
  == :ask(:forecast([stone(6, 4), grain(5, 5)]))

expect parse("weigh") == :ask(:weigh(none))
expect parse(each("weigh 5", "w5")) == :ask(:weigh(5))
expect parse(each("weigh after stone 6 A", "w a s6a")) == :ask(:weigh_after(none, [stone(6, 0)]))

expect parse(each("weigh 4 AFTER s6a, g5f", "w 4 a s6a,g5f", "w4a s6a ,g5f"))
  == :ask(:weigh_after(4, [stone(6, 0), grain(5, 5)]))

expect parse(each("undo", "u", " U ")) == :undo
expect parse(each("", "  ", "look", "l")) == :look
expect parse(each("help", "?")) == :help
expect parse("Rules") == :rules
expect parse(each("quit", " QUIT ")) == :quit
expect parse(each("q", " Q ")) fails :short_quit

expect parse(each("dance", "4 b", "é")) fails :unknown_command

expect parse(each("preview", "p 3 c", "weigh after", "w 4 a")) fails MistakenMove {
  at: 0,
  move_count: 1,
  mistake: :bad_role,
}

expect parse(
  each("grain", "g 0 a", "g 7 a", "g -1 a", "g b 4", "weigh 7", "g 99999999999999999999 a")
) fails :bad_die

expect parse(each("g 4", "g 4 g", "g 4 ab", "g 4 `", "g 4 é")) fails :bad_vent

expect parse(
  each("g 4 a b", "quit now", "q now", "q2", "undo 2", "u2", "weigh 1 2")
) fails :extra_words

// The first move that can't be read is the one that's reported.
expect parse(each("p ,", "f ,", "w a ,", "p ,g5f", "p x, g9f")) fails MistakenMove {
  at: 0,
  move_count: 2,
  mistake: :bad_role,
}

expect parse("p g5f,") fails MistakenMove { at: 1, move_count: 2, mistake: :bad_role }

expect parse(each("p g5f,,g4e", "p g5f, ,")) fails MistakenMove {
  at: 1,
  move_count: 3,
  mistake: :bad_role,
}

expect parse("p g5,f") fails MistakenMove { at: 0, move_count: 2, mistake: :bad_vent }

expect parse("p g5f, g4e, s6a s6b") fails MistakenMove {
  at: 2,
  move_count: 3,
  mistake: :extra_words,
}

// The die to weigh isn't one of the moves.
expect parse(each("w 7 a g5f, x", "w g5a, g4e")) fails :bad_die
expect parse("w 4 5 a g5f, x") fails :extra_words

// Only a line of moves has commas.
expect parse(each("g5f,", "grain 5 F, stone 4 F")) fails :bad_vent
expect parse("g5f , s4f") fails :extra_words
expect parse(each(",", "look,", "preview,g5f")) fails :unknown_command

test "every placement is read as it's typed, in full or by first letters" {
  (role, pips, vent) = (each(Role.all), each(1..=6), each(0..6))
  placement = Placement { role, pips, vent }
  letter = "ABCDEF"[vent..=vent]
  for typed in ["{role.name} {pips} {letter}", "{role.name[..1]}{pips}{letter.lower_ascii()}"] {
    expect parse(typed) == :place(placement)
    expect parse("preview {typed}") == :ask(:preview([placement]))
  }
}

test "any line is a command or a mistake" (line: Text) {
  _ = parse(line) catch _ {}
}
