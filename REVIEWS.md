# Reviews

## 2027-01-09, after `undo` was added
**No bug found.**

### For the owner to decide
**Against the computer alone, half of your moves can't be taken back.** `undo` stops at the start of a round, and your second move of each round always ends it, at once or through the computer's replies. With `--seed 3`, type `g1a`, then `s4b` (a slip for `g4b`), then `undo`. The stone washes away your only grain, and the reply is `A move can't be taken back once the next round's dice have been shown.` That's the slip that the ticket wants to cure. It isn't counted as a bug, since README.md tells of it, and allowing it would let a player choose again with the next dice in view. The choices are in the open question in NOTES.md.

### What was tried
- All 8 examples and the ticket's 6 cases print exactly.
- 1,300 whole games of the built program were compared with a separate model, which pours the water a drop at a time. They had two to four seats, every mix of people and computers, and both skills. 114 were ties, and 222 ended with one vent open. Each board's flows, grains and scores agreed, as did the turn order, the previewed fates, the forecasts' scores, every cell of `weigh 4` and the like, and the winners.
- Those games had about 8,700 undos and 2,000 that were refused at the start of a round. Each undo listed the right moves and brought back the earlier board. Retyping just the moves that were kept printed the same game.
- In 300 of them, `weigh` was checked to name a best vent by the rules in NOTES.md, and `weigh after` a move was compared with making it and asking.
- Odd lines: capitals, CRLF, bytes that aren't text, stray commas, words after `undo`, huge numbers, no last newline, lines past the end of the round, and the program's own output.
- Odd command lines: the extreme seeds, too few or too many players, the computer's own names, and names in other scripts or that differ only by case or by how an accent is encoded.
- Size: a 20 MB line takes 1 s, 20,000 moves with their undos 0.7 s, and 500 against three sharp computers 3 s.
