# Reviews

## 2027-01-09, after `undo` was added
**No bug found.**

### For the owner to decide
**Against the computer alone, half of your moves can't be taken back.** `undo` stops at the start of a round, and your second move of each round always ends it, at once or through the computer's replies. With `--seed 3`, type `g1a`, then `s4b` (a slip for `g4b`), then `undo`. The stone washes away your only grain, and the reply is `A move can't be taken back once the next round's dice have been shown.` That's the slip that the ticket wants to cure. It isn't counted as a bug, since README.md tells of it, and allowing it would let a player choose again with the next dice in view. The choices are in the open question in NOTES.md.

### What was tried
- All 8 examples and the ticket's 6 cases print exactly.
- 1,300 whole games of the built program were compared with a separate model, which pours the water a drop at a time. They had two to four seats, every mix of people and computers, and both skills. 114 were ties, and 222 ended with one vent open. Each board's flows, grains and scores agreed, as did the turn order, the previewed fates, the forecasts' scores, every cell of `weigh 4` and the like, and the winners.
- Those games had about 8,700 undos and 2,000 that were refused at the start of a round. Each undo listed the right moves and brought back the earlier board. Retyping just the moves that were kept printed the same game.
- In 300 of them, `weigh` was checked to name a best vent by the rules in NOTES.md, and `weigh after` a move was compared with making it and asking.
- Odd lines: capitals, CRLF, bytes that aren't text, stray commas, words after `undo`, huge numbers, no last newline, lines past the end of the round, and the program's own output.
- Odd command lines: the extreme seeds, too few or too many players, the computer's own names, and names in other scripts or that differ only by case or by how an accent is encoded.
- Size: a 20 MB line takes 1 s, 20,000 moves with their undos 0.7 s, and 500 against three sharp computers 3 s.

## 2027-01-09, a second look
**No bug found.**

### For the owner to decide
The question about `undo` above is still open. These two are as the notes describe, but could hurt a player.

- **One slip of the keys can still end the game.** `q` is next to `w`, which asks for advice, and it quits at once. With `--seed 1`, type `g5f`, `q`, `undo`: the program has already gone. A game isn't saved, so the only cure is to retype it with the printed seed. After Ctrl-C, not even the seed is printed.
- **`weigh` can say `no change` of a stone that washes away your grain.** With `--seed 131`, type `g5a`, `s6b`, `weigh 6`. A stone on B is `no change`, just like the harmless one on A, but `preview s6b` shows that it washes away your only grain. The table is right, since it counts points a turn and that grain was resting. There was such a stone in 17 of 500 games played with the best advice, and in one it was named the best stone for its die.

### What was tried
- 18,252 random lines of moves, in 600 games of two to four people, were given to `preview`, `forecast`, `weigh after` and `weigh 4 after`, and compared with a separate model. About 6,700 were refused, for all five reasons, each with the right message and move number. Every guess and total agreed. For 7,372 lines, `weigh after` was the advice that came from really playing them.
- Those games had no `--seed`. Each was replayed with the seed that it printed, without the looking ahead and the undos, and printed the same.
- 3,600 gentle and 3,600 sharp moves, at every size of table, were those that a model of each skill chose. Sharp is really stronger: against a person who plays as a gentle computer does, it won 186 of 200 games, where gentle won 67.
- Seeds 0 to 4,999 all opened differently, with even dice, and with some grain able to dance on every vent.
- A pseudo-terminal: each reply comes before the next line is read. Also tried were Ctrl-D on an empty and a half-typed line, Ctrl-C, stopping and resuming, resizing, hanging up, arrow keys and pasted lines.
- Input a byte at a time, non-blocking pipes with a slow reader, a pause of over two minutes, closed input and a full disk.
- More command lines: `--seed=5`, `-c2`, repeated options, `--`, malformed numbers, and names with emoji, direction marks or bytes that aren't text. Wide names line up on the board.
- The sample output in README.md is what the program prints.
