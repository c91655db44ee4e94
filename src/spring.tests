import ./samples { three_pairs }

expect three_pairs().flows == [9, 9, 5, 4, 5, 4]

test "a stone sends the most water to the nearest vent" {
  expect three_pairs().narrowed(2, 9)?.flows == [9, 9, 2, 6, 5, 5]
}

test "a stone as large as the opening seals the vent" {
  sealed = three_pairs([4, 12, 12, 12, 12, 12]).narrowed(0, each(4, 5, 6)) else panic("refused")
  expect not sealed.is_open(0)
  expect sealed.flows == [0, 14, 6, 5, 6, 5]
}

test "the last open vent takes the whole supply, and can be narrowed but not sealed" {
  last = three_pairs([0, 0, 0, 3, 0, 0])
  expect last.narrowed(3, 2)?.flows == [0, 0, 0, 36, 0, 0]
  expect last.narrowed(3, each(3, 4)) is none
}

fn vents_of(channel: Channel) -> List<Vent> {
  match channel {
    :vent(vent) => [vent]
    :fork(left, right) => vents_of(left) + vents_of(right)
  }
}

test "a new spring has its vents in order, and none is too weak or too strong for a grain" {
  for seed in 0..500 {
    var rng = random.new(seed)
    spring = Spring.random(edit rng)
    expect vents_of(spring.channel) == [0, 1, 2, 3, 4, 5]
    expect spring.flows.all(flow => 2 <= flow <= 14)
  }
}

test "new springs have all three branchings, and every width from 10 to 15 at every vent" {
  var branchings = Set<Text>(), widths = Set<(Int, Int)>()
  for seed in 0..100 {
    var rng = random.new(seed)
    spring = Spring.random(edit rng)
    :fork(left, _) = spring.channel else panic("a spring has six vents")
    branchings.add("{vents_of(left)}")
    for vent, width in spring.widths { widths.add((vent, width)) }
  }

  expect branchings.size == 3 and widths.size == 6 * 6
}

// What one of the other vents gained from a stone.
data Gain { is_near: Bool, is_wide: Bool, drops: Int }

fn mean_drops(gains: [Gain]) -> F64 { F64(gains.sum(gain => gain.drops)) / F64(gains.size) }

test "on average, near vents gain more from a stone than far ones, and wide more than narrow" {
  stone = each(1..=6)
  var gains = List<Gain>()
  for seed in 0..200 {
    var rng = random.new(seed)
    spring = Spring.random(edit rng)
    :fork(left, _) = spring.channel else panic("a spring has six vents")
    side = vents_of(left)
    for vent in 0..6 {
      after = spring.narrowed(vent, stone) else panic("other vents are open")
      for other in 0..6 {
        if other == vent { continue }
        gains.push(Gain {
          is_near: side.has(other) == side.has(vent),
          is_wide: spring.widths[other] >= 13,
          drops: after.flows[other] - spring.flows[other],
        })
      }
    }
  }

  expect mean_drops(gains.filter(gain => gain.is_near))
    > mean_drops(gains.filter(gain => not gain.is_near))
  expect mean_drops(gains.filter(gain => gain.is_wide))
    > mean_drops(gains.filter(gain => not gain.is_wide))
}

// The pressure that one more drop needs to get from the top of the channel out of this vent.
fn way_out(channel: Channel, widths: Widths, flows: [Int], vent: Vent) -> Int {
  vents = vents_of(channel)
  if not vents.has(vent) { return 0 }

  carried = vents.sum(each => flows[each])
  :fork(left, right) = channel else return (2 * carried + 1) * 360_360 / widths[vent]
  below = way_out(left, widths, flows, vent) + way_out(right, widths, flows, vent)
  below + (2 * carried + 1) * 12_012
}

// A plain model, which tries every open vent for each drop.
fn drop_by_drop(channel: Channel, widths: Widths) -> [Int; 6] {
  var flows = [0; 6]
  open = vents_of(channel).filter(vent => widths[vent] > 0)
  for _ in 0..36 {
    easiest = open.min_by(vent => way_out(channel, widths, flows, vent)) else panic("all sealed")
    flows[easiest] += 1
  }

  flows
}

test "stones move the water as the plain model says, and never weaken another vent" (
  seed: u32,
  stones: List<(Vent, Width)>,
) {
  var rng = random.new(seed)
  var spring = Spring.random(edit rng)
  for (vent, stone) in stones {
    after = spring.narrowed(vent, stone) else continue
    expect after.flows == drop_by_drop(after.channel, after.widths)
    expect after.flows.sum() == 36
    for other in 0..6 {
      expect other == vent or after.flows[other] >= spring.flows[other]
    }

    spring = after
  }
}
