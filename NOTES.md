# Notes

## Open questions
None.

## Rules that must always hold
1. The flows from all vents add up to the spring's supply.
2. The last open vent can't be sealed, and a sealed vent gives no water.
3. Narrowing a vent never weakens another one.
4. A preview shows exactly which grains will dance, rest or wash away if I make that placement.
5. A grain scores its weight while it dances, and at no other time.
6. A preview, a forecast, a request for advice or a refused move never costs me a die or a turn, or changes what's rolled later.
7. I always have a legal move until the game is over.
8. If the moves of a preview or a forecast are really played, the flows, grains and scores are exactly those shown, and `weigh after` was the advice that I then get.
9. In a game, nobody ever chooses a move after being shown anything of a later round's dice.
10. After an `undo`, the game goes on exactly as if the moves taken back had never been made.
11. An `undo` always leaves a person to play.
12. No line that I type ends the game, except `quit` in full or the game's last move.
13. The grains that `weigh` names for a stone are exactly those of mine that playing it would wash away.
14. With the names that the game gives, the picture of the pool always fits in 80 columns.

## Other rules
- Water is counted in whole drops, so a small stone may change no flow. When two ways are equally easy, a drop takes the vent that's earlier in the alphabet.
- The flows depend only on the vents' widths, and not on the order in which the stones were placed.
- A new spring has its own branching, and its vents are from 10 to 15 wide.
- A stone that's larger than what's left of its vent just seals it.
- A sealed vent takes no more dice. Its grains stay there at rest.
- There's no passing. A grain may be set in a flow that washes it away at once, which gets rid of a die.
- A round has two dice for each player and one more, which is thrown away. Each round starts one seat further on.
- People sit in the order that they're named, and the computer's seats come after theirs.
- Equal highest scores are a tie.
- Names have to differ by more than case, and can't be blank or have control characters. Invisible characters, such as a zero-width space, don't count as a difference or as a name. A braille blank counts as a space. A name with nothing visible but combining marks is blank, whether they're accents, vowel signs or enclosing marks.
- The seats aren't evened out, though the first does best between two gentle computers.
- The computer ignores the scores, and treats all rivals alike.
- Advice comes only on request. `weigh` looks only at the move itself, and not at the replies.
- The best move, for `weigh` and a gentle computer, gains the most points a turn on the average rival. Of equal ones, it's the one that washes away the least of the player's own grains, and then the one that leaves the most of them nearly dancing.
- `weigh` adds the rivals' points together. If their gains and losses cancel, it shows both, as in `rivals +3 -3`.
- In every form of `weigh`, a stone's entry lists the advised player's lost grains in a preview's order, with the board's labels, and then never says `no change`. Rivals' grains aren't named.
- A line of moves never goes past the end of the round, even in the last one. A move with no turn left gets `The round is over by then.`, whatever its die or vent. So does `weigh after` a line that ends the round, whatever die it asks about.
- A bad line gets one message: for the first move that can't be read, an empty one included, or else for the first that would be refused. It begins with the move's number, as in `Move 2: `, only if the line has several moves.
- In a preview of several moves, or a forecast, the last move lists every grain, and earlier ones just those that they change. A forecast is numbered even if it has one move.
- `weigh 4 after` a line that leaves no 4 says only that there's no 4.
- A comma only separates the moves of a line. In a real move, or joined to a command's own word as in `preview,g5f`, it's a mistake.
- `undo` stays within the round, as `help` says, and a round doesn't wait for a go-ahead before its dice are shown.
- An `undo` that can't be done changes nothing, and prints one line. If the last move that a person made was in an earlier round, that's `A move can't be taken back once the next round's dice have been shown.` It's the same when this round's moves have all been taken back, and when the computer opened this round.
- There's no redo, and the game ends as soon as its last move is made, so that move can't be taken back.
- `q`, in either case, changes nothing and prints `To leave the game, type quit in full. A game isn't saved.` With words after it, it gets the same message as `quit` with words after it.
- Each board is judged afresh for its `≈` bars, the last one too. They stay if the picture's heading and six rows are at most 80 columns wide, where a wide character counts as two. The lines above and below the picture aren't measured or shortened.
- An empty line shows the board again. The end of the input is the same as `quit`, and a game isn't saved.
- A seed deals the same dice only to the same number of players. It's printed when the game ends or is quit, and not after Ctrl-C.
- The program exits with 2 for a bad command line, with 1 if it can't read or print, and otherwise with 0.
