// Why narrowing a vent never weakens another one.
//
// Think of a channel's drops as a queue, in order of the pressure that they need. Narrowing vents
// can only raise the pressure at each place in the queue (`narrowing_raises_pressure`). So the
// drops of a vent that was left alone can only move toward the front, where they need no more
// pressure than they did (`untouched_vent_keeps_its_place`).
part of spring

// The model of `goes_left`.
spec fn is_left_next(left: [Int], right: [Int], to_left: Int, to_right: Int) -> Bool {
  0 <= to_left < left.size
    and (to_right < 0 or to_right >= right.size or left[to_left] <= right[to_right])
}

// The model of `left_share`.
spec fn sent_left(left: [Int], right: [Int], drops: Int) -> Int {
  claim 0 <= result <= left.size
  claim if 0 <= drops <= left.size + right.size { 0 <= drops - result <= right.size }

  if drops <= 0 { return 0 }
  before = sent_left(left, right, drops - 1)
  if is_left_next(left, right, before, drops - 1 - before) { before + 1 } else { before }
}

// The pressure that a fork's next drop needs, below the fork's own pipe.
spec fn easier_side(left: [Int], right: [Int], drops: Int) -> Int {
  to_left = sent_left(left, right, drops)
  to_right = drops - to_left
  if is_left_next(left, right, to_left, to_right) {
    left[to_left]
  } else {
    right.get(to_right) else 0
  }
}

// The model of `fork_pressures`.
spec fn fork_queue(left: [Int], right: [Int]) -> [Int] {
  if left.size == 0 and right.size == 0 { return [] }
  range_list(0, supply)
    .map(drop => (2 * drop + 1) * pipe_resistance + easier_side(left, right, drop))
}

// The model of `pressures`.
spec fn queue(channel: Channel, widths: Widths) -> [Int] {
  claim result.size == if has_outlet(channel, widths) { supply } else { 0 }

  match channel {
    :vent(vent) if widths[vent] == 0 => []
    :vent(vent) =>
      range_list(0, supply).map(drop => (2 * drop + 1) * (unit_resistance / widths[vent]))
    :fork(left, right) => fork_queue(queue(left, widths), queue(right, widths))
  }
}

// The model of `pour`: how many of the drops that enter the channel leave by this vent.
spec fn delivered(channel: Channel, widths: Widths, drops: Int, vent: Int) -> Int {
  match channel {
    :vent(own) => if own == vent { drops } else { 0 }
    :fork(left, right) => {
      to_left = sent_left(queue(left, widths), queue(right, widths), drops)
      delivered(left, widths, to_left, vent) + delivered(right, widths, drops - to_left, vent)
    }
  }
}

// A sealed channel has no drops. An open one's drops need ever more pressure.
spec fn is_queue(drops: [Int]) -> Bool {
  (drops.size == 0 or drops.size == supply) and every later in 0..drops.size {
    every earlier in 0..later { drops[earlier] <= drops[later] }
  }
}

spec fn is_harder(before: [Int], after: [Int]) -> Bool {
  after.size <= before.size and every drop in 0..after.size { before[drop] <= after[drop] }
}

spec fn is_narrower(before: Widths, after: Widths) -> Bool {
  every vent in 0..vent_count { after[vent] <= before[vent] }
}

// No drop that went one way would have found the other way easier.
spec fn is_balanced(left: [Int], right: [Int], to_left: Int, to_right: Int) -> Bool {
  0 <= to_left <= left.size
    and 0 <= to_right <= right.size
    and (to_left == 0 or to_right == right.size or left[to_left - 1] <= right[to_right])
    and (to_right == 0 or to_left == left.size or right[to_right - 1] < left[to_left])
}

proof fn fork_is_balanced(left: [Int], right: [Int], drops: Int) {
  require is_queue(left), is_queue(right), 0 <= drops <= left.size + right.size
  claim is_balanced(
    left,
    right,
    sent_left(left, right, drops),
    drops - sent_left(left, right, drops),
  )

  if drops > 0 { fork_is_balanced(left, right, drops - 1) }
}

proof fn easier_side_rises(left: [Int], right: [Int], earlier: Int, later: Int) {
  require is_queue(left),
    is_queue(right),
    0 <= earlier <= later < supply,
    left.size + right.size > 0
  claim easier_side(left, right, earlier) <= easier_side(left, right, later)

  if earlier < later { easier_side_rises(left, right, earlier, later - 1) }
}

proof fn pressure_rises(channel: Channel, widths: Widths) {
  claim is_queue(queue(channel, widths))

  if channel is :fork(left, right) {
    pressure_rises(left, widths)
    pressure_rises(right, widths)
    drops = queue(channel, widths)
    prove every later in 0..drops.size {
      every earlier in 0..later { drops[earlier] <= drops[later] }
    } by {
      easier_side_rises(queue(left, widths), queue(right, widths), earlier, later)
    }
  }
}

proof fn fork_gets_harder(left: [Int], right: [Int], new_left: [Int], new_right: [Int], drop: Int) {
  require is_queue(left), is_queue(right), is_queue(new_left), is_queue(new_right)
  require is_harder(left, new_left), is_harder(right, new_right)
  require 0 <= drop < supply, new_left.size + new_right.size > 0
  claim easier_side(left, right, drop) <= easier_side(new_left, new_right, drop)

  fork_is_balanced(left, right, drop)
}

proof fn narrowing_raises_pressure(channel: Channel, before: Widths, after: Widths) {
  require is_narrower(before, after)
  claim is_harder(queue(channel, before), queue(channel, after))

  if channel is :fork(left, right) {
    narrowing_raises_pressure(left, before, after)
    narrowing_raises_pressure(right, before, after)
    pressure_rises(left, before)
    prove every drop in 0..queue(channel, after).size {
      queue(channel, before)[drop] <= queue(channel, after)[drop]
    } by {
      fork_gets_harder(
        queue(left, before),
        queue(right, before),
        queue(left, after),
        queue(right, after),
        drop,
      )
    }
  }
}

// A channel now carries fewer drops, though its next one needs no more pressure than its last did.
spec fn is_starved(before: [Int], after: [Int], drops: Int, new_drops: Int) -> Bool {
  0 <= new_drops < drops <= before.size
    and new_drops < after.size
    and after[new_drops] <= before[drops - 1]
}

// One side of a fork can only be starved if the whole fork is.
proof fn starved_side_starves_fork(
  left: [Int],
  right: [Int],
  new_left: [Int],
  new_right: [Int],
  drops: Int,
  new_drops: Int,
) {
  require is_queue(left), is_queue(right), is_queue(new_left), is_queue(new_right)
  require is_harder(left, new_left), is_harder(right, new_right)
  require 0 <= drops <= fork_queue(left, right).size
  require 0 <= new_drops <= fork_queue(new_left, new_right).size

  spec to_left = sent_left(left, right, drops)
  spec new_to_left = sent_left(new_left, new_right, new_drops)

  require is_starved(left, new_left, to_left, new_to_left)
    or is_starved(right, new_right, drops - to_left, new_drops - new_to_left)

  claim is_starved(fork_queue(left, right), fork_queue(new_left, new_right), drops, new_drops)

  // The fork was balanced before.
  fork_is_balanced(left, right, drops)

  // The other side is no easier than it was, so it can't have taken what the starved side lost.
  fork_is_balanced(new_left, new_right, new_drops)

  // So the whole fork carries less.
  prove new_drops < drops
}

// A vent that was left alone can only lose water in a channel that's starved. The whole spring
// never is, since it always carries the whole supply.
proof fn untouched_vent_keeps_its_place(
  channel: Channel,
  before: Widths,
  after: Widths,
  drops: Int,
  new_drops: Int,
  vent: Vent,
) {
  require is_narrower(before, after), after[vent] == before[vent]
  require 0 <= drops <= queue(channel, before).size, 0 <= new_drops <= queue(channel, after).size
  claim if delivered(channel, after, new_drops, vent) < delivered(channel, before, drops, vent) {
    is_starved(queue(channel, before), queue(channel, after), drops, new_drops)
  }

  pressure_rises(channel, before)
  if channel is :fork(left, right) {
    to_left = sent_left(queue(left, before), queue(right, before), drops)
    new_to_left = sent_left(queue(left, after), queue(right, after), new_drops)
    untouched_vent_keeps_its_place(left, before, after, to_left, new_to_left, vent)
    untouched_vent_keeps_its_place(
      right,
      before,
      after,
      drops - to_left,
      new_drops - new_to_left,
      vent,
    )
    if delivered(channel, after, new_drops, vent) < delivered(channel, before, drops, vent) {
      narrowing_raises_pressure(left, before, after)
      narrowing_raises_pressure(right, before, after)
      pressure_rises(left, before)
      pressure_rises(right, before)
      pressure_rises(left, after)
      pressure_rises(right, after)
      starved_side_starves_fork(
        queue(left, before),
        queue(right, before),
        queue(left, after),
        queue(right, after),
        drops,
        new_drops,
      )
    }
  }
}

proof fn untouched_vents_never_weaken(channel: Channel, before: Widths, after: Widths) {
  require is_narrower(before, after), has_outlet(channel, before), has_outlet(channel, after)
  claim every vent in 0..vent_count {
    if after[vent] == before[vent] {
      delivered(channel, after, supply, vent) >= delivered(channel, before, supply, vent)
    }
  } by {
    untouched_vent_keeps_its_place(channel, before, after, supply, supply, vent)
  }
}
