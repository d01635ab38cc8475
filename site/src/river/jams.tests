import ../rules/arch { packed }
import ../rules/footings { Footings }
import ../rules/grid { columns }

// A still river, with one line of packed ice across the bend.
type Narrows { valley: Valley, ice: Ice, water: Water, jams: Jams = Jams(), rng: Rng }

fn Narrows.new(seed: Int) -> Narrows {
  valley = Valley()
  var ice = Ice(Footings(cell => valley.footing_at(cell))), water = Water()
  current.fill(edit water, valley)
  for row in -2..=2 { ice.admit(valley.midstream[44] + row * columns, packed) }
  Narrows { valley, ice, water, rng: random.new(seed) }
}

// Returns the first step, from `start` on, after which the bend is jammed or free, as is wanted.
fn Narrows.first_step(edit self, start: Int, is_jammed: Bool) -> Int {
  for now in start..start + 100 * steps_per_second by 6 {
    @jams.step(edit @ice, @water, @valley, now, edit @rng)
    if @ice.arches.is_empty() != is_jammed { return now }
  }

  panic("the bend stays as it is")
}

test "ice won't lock near a crack for 22 seconds, but will farther off" {
  var near = Narrows(each(1..=3))
  var far = copy near
  near.jams.crack(near.valley.midstream[44 - 12], :bend, 0)
  far.jams.crack(far.valley.midstream[44 - 13], :bend, 0)
  expect near.first_step(0, is_jammed: true) / steps_per_second == 22
  expect far.first_step(0, is_jammed: true) / steps_per_second == 0
}

test "an arch bursts with age, and sooner for the water that it holds back" {
  (head, seconds) = each((0, 80), (1100, 40), (2200, 0))
  var narrows = Narrows(1)
  locked_at = narrows.first_step(0, is_jammed: true)
  (above, below) =
    (stage(narrows.water, narrows.valley, 34), stage(narrows.water, narrows.valley, 48))
  narrows.water.admit(narrows.valley.midstream[34], head + below - above)
  burst_at = narrows.first_step(locked_at + 6, is_jammed: false)
  expect (burst_at - locked_at) / steps_per_second == seconds
  expect not narrows.jams.held.has(true) and narrows.jams.cracks.size == 1
}
