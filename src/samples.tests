// Values that the tests of several modules share.
import ./pool { Pips, Placement }
import ./spring { Channel, Spring, Vent, Widths }

fn pair(first: Int) -> Channel { :fork(:vent(first), :vent(first + 1)) }

// A and B share one side of the first fork. The other side forks into C and D, and E and F.
pub fn three_pairs(widths: Widths = [12; 6]) -> Spring {
  Spring(:fork(pair(0), :fork(pair(2), pair(4))), widths)
}

pub fn grain(pips: Pips, vent: Vent) -> Placement { Placement { role: :grain, pips, vent } }
pub fn stone(pips: Pips, vent: Vent) -> Placement { Placement { role: :stone, pips, vent } }
