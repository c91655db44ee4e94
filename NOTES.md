# Notes

## Rules that must always hold
1. The flows from all vents add up to the spring's supply.
2. The last open vent can't be sealed, and a sealed vent gives no water.
3. Narrowing a vent never weakens another one.
4. If the moves of a preview or a forecast are really played, the flows, the scores and the grains that dance, rest or wash away are exactly those shown, and `weigh after` was the advice that I then get.
5. A grain scores its weight while it dances, and at no other time.
6. A preview, a forecast, a request for advice or a refused move never costs me a die or a turn, or changes what's rolled later.
7. I always have a legal move until the game is over.
8. In a game, nobody ever chooses a move after being shown anything of a later round's dice.
9. After an `undo`, a person is to play, and the game goes on exactly as if the moves taken back had never been made.
10. No line that I type ends the game, except `quit` in full or the game's last move.
11. The grains that `weigh` names for a stone are exactly those of mine that playing it would wash away.
12. With the names that the game gives, the picture of the pool always fits in 80 columns.

## Other rules
The water:
- A new spring has its own branching, and its vents are from 10 to 15 wide. The flows depend on the widths, and not on the order in which the stones were placed.
- Water is counted in whole drops, so a small stone may change no flow. When two ways are equally easy, a drop takes the vent that's earlier in the alphabet.
- A stone that's at least as large as what's left of its vent seals it. A sealed vent takes no more dice, and its grains stay there at rest.

Turns:
- People sit in the order that they're named, and the computer's seats come after theirs. Each round starts one seat further on.
- A round has two dice for each player and one more, which is thrown away.
- There's no passing. A grain may be set in a flow that washes it away at once, which gets rid of a die.
- An `undo` that can't be done prints one line. It says that it's too late if a person moved in an earlier round, and otherwise that there's no move to take back.

Advice and looking ahead:
- The best move, for `weigh` and a gentle computer, gains the most points a turn on the average rival, whatever the scores and the replies. Of equal ones, it's the one that washes away the least of the player's own grains, and then the one that leaves the most of them nearly dancing. A sharp computer also ignores the scores, and treats all rivals alike.
- `weigh` adds the rivals' points together. If their gains and losses cancel, it shows both, as in `rivals +3 -3`.
- In a preview of several moves, or a forecast, the last move lists every grain, and earlier ones just those that they change. A forecast is numbered even if it has one move.
- A bad line gets one message: for the first move that can't be read, an empty one included, or else for the first that would be refused. It begins with the move's number, as in `Move 2: `, only if the line has several moves.
- A move past the end of the round, even the last round, gets `The round is over by then.`, whatever its die or vent. So does `weigh after` a line that ends the round, whatever die it asks about. After any other line that leaves no 4, `weigh 4 after` says only that there's no 4.

The terminal:
- A comma only separates the moves of a line. In a real move, or joined to a command's own word as in `preview,g5f`, it's a mistake.
- `q` only says how to leave. With words after it, it gets the same message as `quit` with words after it.
- An empty line shows the board again, and the end of the input is the same as `quit`.
- The 80 columns are measured on the picture's heading and six rows, where a wide character counts as two. The lines above and below it may be wider.
- A seed deals the same dice only to the same number of players. It's printed when the game ends or is quit, and not after Ctrl-C.
- The program exits with 2 for a bad command line, with 1 if it can't read or print, and otherwise with 0.
