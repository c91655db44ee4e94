// Values and helpers that the tests of several modules share.
import unicode
import ./pool { Pips, Placement, Pool }
import ./spring { Channel, Spring, Vent, Widths }

fn pair(first: Int) -> Channel { :fork(:vent(first), :vent(first + 1)) }

// A and B share one side of the first fork. The other side forks into C and D, and E and F.
pub fn three_pairs(widths: Widths = [12; 6]) -> Spring {
  Spring(:fork(pair(0), :fork(pair(2), pair(4))), widths)
}

pub fn grain(pips: Pips, vent: Vent) -> Placement { Placement { role: :grain, pips, vent } }
pub fn stone(pips: Pips, vent: Vent) -> Placement { Placement { role: :stone, pips, vent } }

// Ann has a dancing 4 on A and a dancing 2 on E. Bo has a resting 5 on B and a dancing 1 on D.
pub fn busy_pool() -> Pool {
  var pool = Pool(three_pairs())
  for (seat, placement) in [
    (0, grain(4, 0)),
    (1, grain(5, 1)),
    (1, grain(1, 3)),
    (0, grain(2, 4)),
  ] {
    pool = pool.outcome(seat, placement).pool
  }

  pool
}

// Your moves against a gentle computer with seed 3, up to the last round. `s3c g4b` then wins.
pub const moves_to_last_round = "g5f s5e s1e g5f g4a g6a s2c g4b s2c s6e"

// The columns that a picture's widest line takes.
pub fn width_of(picture: [Str]) -> Int {
  picture.map(line => unicode.display_width(line)).max() else panic("there's a heading")
}

// The view measures with the same library, so this pins what it says of the game's own symbols.
expect width_of([each("─", "┬", "│", "└", "≈", "~")]) == 1
