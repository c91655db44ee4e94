// The underground spring, and how its water divides among the vents.
//
// Water is counted in whole drops, so that the flows add up exactly. Each drop takes the way that
// needs the least pressure. A way needs more the narrower it is, and the more it already carries.
import random

part proofs/spring

pub const supply = 36
pub const vent_count = 6
pub const max_width = 15
const min_starting_width = 10

pub type Vent = Int where 0 <= it < vent_count
pub type Width = Int where 0 <= it <= max_width  // A vent of width 0 is sealed.
pub type Flow = Int where 0 <= it <= supply
pub type Widths = [Width; vent_count]

// A fork is a pipe that divides in two.
pub type Channel = vent(Vent) | fork(Channel, Channel)

// Every width divides this, so no resistance is rounded.
const unit_resistance = 360_360

// The pipes hold the water back too, which is why a stone tends to help near vents the most.
const pipe_resistance = unit_resistance / 30

pub type Spring {
  pub readonly channel: Channel,
  pub readonly widths: Widths,
  pub readonly flows: [Int; vent_count],
}
  // The flows from all vents add up to the supply that the rules give.
  claim @flows.sum() == 36
  claim every vent in 0..vent_count { @flows[vent] >= 0 }

  // Some vent is open, and a sealed one gives no water.
  claim any vent in 0..vent_count { @widths[vent] > 0 }
  claim every vent in 0..vent_count {
    if @widths[vent] == 0 { @flows[vent] == 0 }
  }

  claim every vent in 0..vent_count { feeds(@channel, vent) }

  // The flows depend on the widths alone, and not on the order in which the stones were placed.
  claim every vent in 0..vent_count { @flows[vent] == delivered(@channel, @widths, supply, vent) }

pub spec fn feeds(channel: Channel, vent: Int) -> Bool {
  match channel {
    :vent(own) => own == vent
    :fork(left, right) => feeds(left, vent) or feeds(right, vent)
  }
}

spec fn has_outlet(channel: Channel, widths: Widths) -> Bool {
  claim every vent in 0..vent_count {
    if feeds(channel, vent) and widths[vent] > 0 { result }
  }

  match channel {
    :vent(vent) => widths[vent] > 0
    :fork(left, right) => has_outlet(left, widths) or has_outlet(right, widths)
  }
}

pub fn Spring.new(channel: Channel, widths: Widths) -> Spring {
  require widths.any(width => width > 0)
  proved require every vent in 0..vent_count { feeds(channel, vent) }
  claim result.channel == channel and result.widths == widths

  var flows = [0; vent_count]
  pour(channel, widths, supply, edit flows)
  Spring { channel, widths, flows }
}

// Lays out a spring for a new game, with its vents in order from one side to the other.
pub fn Spring.random(edit rng: random.Rng) -> Spring {
  claim result.widths.all(width => 10 <= width <= 15)

  channel = random_channel(edit rng, 0, vent_count)
  var widths: Widths = [max_width; vent_count]
  for edit width in widths { width = rng.between(min_starting_width, max_width) }
  Spring(channel, widths)
}

fn random_channel(edit rng: random.Rng, first: Int, end: Int) -> Channel {
  require 0 <= first < end <= vent_count
  claim every vent in first..end { feeds(result, vent) }

  if end - first == 1 { return :vent(first) }

  // A vent that had one side of a large fork to itself would be too strong for any grain.
  fewest = if end - first >= 4 { 2 } else { 1 }
  middle = rng.between(first + fewest, end - fewest)
  left = random_channel(edit rng, first, middle)
  :fork(left, random_channel(edit rng, middle, end))
}

pub fn Spring.is_open(self, vent: Vent) -> Bool { @widths[vent] > 0 }

pub spec fn Spring.is_only_opening(self, vent: Int) -> Bool {
  every other in 0..vent_count { other == vent or @widths[other] == 0 }
}

// Returns the spring with a stone of this size in the vent. Returns none if the stone would seal
// the last open vent.
pub fn Spring.narrowed(self, vent: Vent, stone: Size) -> Spring? {
  // A stone is refused exactly when it would leave no vent open.
  claim (result is none) == (stone >= @widths[vent] and @is_only_opening(vent))
  claim if result is some(after) {
    after.channel == @channel
      and after.widths[vent] == max(@widths[vent] - stone, 0)
      and every other in 0..vent_count { other == vent or after.widths[other] == @widths[other] }
  }

  // Narrowing a vent never weakens another one, and never strengthens the vent itself.
  claim if result is some(after) {
    after.flows[vent] <= @flows[vent]
      and every other in 0..vent_count { other == vent or after.flows[other] >= @flows[other] }
  }

  var widths = @widths
  widths[vent] = max(widths[vent] - stone, 0)
  if widths.all(width => width == 0) { return none }

  proof untouched_vents_never_weaken(@channel, @widths, widths)
  Spring(@channel, widths)
}

// Sends this many drops down the channel, and adds them to the flows of the vents that they reach.
fn pour(channel: Channel, widths: Widths, drops: Flow, edit flows: [Int; vent_count]) {
  proved require drops == 0 or has_outlet(channel, widths)
  claim flows.sum() == (old flows).sum() + drops
  claim every vent in 0..vent_count {
    flows[vent] == (old flows)[vent] + delivered(channel, widths, drops, vent)
  }

  claim every vent in 0..vent_count { flows[vent] >= (old flows)[vent] }
  claim every vent in 0..vent_count {
    if widths[vent] == 0 { flows[vent] == (old flows)[vent] }
  }

  match channel {
    :vent(vent) => flows[vent] += drops
    :fork(left, right) => {
      to_left = left_share(pressures(left, widths), pressures(right, widths), drops)
      pour(left, widths, to_left, edit flows)
      pour(right, widths, drops - to_left, edit flows)
    }
  }
}

// Returns the pressure that the channel needs for its first drop, its second, and so on up to the
// whole supply. The list is empty if all of the channel's vents are sealed.
fn pressures(channel: Channel, widths: Widths) -> List<Int> {
  claim result == queue(channel, widths)

  match channel {
    :vent(vent) if widths[vent] == 0 => []
    :vent(vent) => List.filled_by(supply, drop => push(drop, unit_resistance / widths[vent]))
    :fork(left, right) => fork_pressures(pressures(left, widths), pressures(right, widths))
  }
}

fn fork_pressures(left: [Int], right: [Int]) -> List<Int> {
  claim result == fork_queue(left, right)

  if left.is_empty() and right.is_empty() { return [] }

  var needed = List<Int>(), to_left = 0
  for drop in 0..supply {
    invariant to_left == sent_left(left, right, drop)

    to_right = drop - to_left
    is_left = goes_left(left, right, to_left, to_right)
    needed.push(push(drop, pipe_resistance) + if is_left { left[to_left] } else { right[to_right] })
    if is_left { to_left += 1 }
  }

  needed
}

// Returns how many of a fork's drops go left, given the pressures of its two sides.
fn left_share(left: [Int], right: [Int], drops: Flow) -> Flow {
  claim result == sent_left(left, right, drops)

  var to_left = 0
  for drop in 0..drops {
    if goes_left(left, right, to_left, drop - to_left) { to_left += 1 }
  }

  to_left
}

// Whether the next drop goes left, after these many have gone each way. A tie goes left.
fn goes_left(left: [Int], right: [Int], to_left: Int, to_right: Int) -> Bool {
  to_left < left.size and (to_right >= right.size or left[to_left] <= right[to_right])
}

// The pressure that pushes one more drop through a resistance. Measuring it at the middle of the
// drop keeps the rounding from favoring wide vents.
fn push(earlier_drops: Int, resistance: Int) -> Int { (2 * earlier_drops + 1) * resistance }
