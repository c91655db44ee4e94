// Values that the tests of several modules share.
import ./spring { Channel, Spring, Widths }

fn pair(first: Int) -> Channel { :fork(:vent(first), :vent(first + 1)) }

// A and B share one side of the first fork. The other side forks into C and D, and E and F.
pub fn three_pairs(widths: Widths = [12; 6]) -> Spring {
  Spring(:fork(pair(0), :fork(pair(2), pair(4))), widths)
}
