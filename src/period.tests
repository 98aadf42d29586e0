const roomy = Capacity { forward: 1000, reverse: 1000 }
const ramp = Ramp { up: 100, down: 60 }

// Settles a day's first period.
fn settle_first(positions: [Position], capacity: Capacity) -> Outcome {
  var odd_counts = List.filled(positions.size, 0)
  settle(positions, capacity, ramp, edit odd_counts)
}

// Settles traders with equal shares, each given as a previous and a requested flow. The link has
// to be within a step of the capacity.
fn settled(moves: [(Flow, Flow)], capacity: Capacity = roomy) -> (List<Flow>, Limit?) {
  positions = moves.map(((previous, requested)) => Position { previous, requested, share: 1 })
  link_before = positions.sum(p => Int(p.previous))
  expect -capacity.reverse - ramp.up <= link_before <= capacity.forward + ramp.down
  outcome = settle_first(positions, capacity)
  expect outcome.link == outcome.flows.sum(flow => Int(flow))
  (outcome.flows, outcome.breached)
}

test "opposing changes cancel, however large they are" {
  expect settled([(0, 900), (0, -800)]) == ([900, -800], none)
  expect settled([(900, 0), (-800, 40)]) == ([0, 40], none)
  expect settled([]) == ([], none)
}

test "an easing change is kept whole, and makes room for the others" {
  expect settled([(0, 300), (0, 300), (200, 150)]) == ([75, 75, 150], :ramp_up)
  expect settled([(300, 0), (300, 0), (0, 40)]) == ([250, 250, 40], :ramp_down)
}

test "capacity is shared by flow, so being there first doesn't help" {
  capacity = Capacity { forward: 600, reverse: 400 }
  expect settled([(600, 600), (0, 600)], capacity) == ([300, 300], :forward_capacity)
  expect settled([(-400, -400), (0, -400)], capacity) == ([-200, -200], :reverse_capacity)
}

test "a counterflow makes room under the capacity" {
  capacity = Capacity { forward: 600, reverse: 0 }
  expect settled([(600, 900), (0, -200)], capacity) == ([800, -200], :forward_capacity)
}

test "the tighter of two breached limits is named, and the ramp wins a tie" {
  moves: [(Flow, Flow); 2] = [(500, 450), (0, 900)]
  expect settled(moves, Capacity { forward: 601, reverse: 0 }) == ([450, 150], :ramp_up)
  expect settled(moves, Capacity { forward: 600, reverse: 0 }) == ([450, 150], :ramp_up)
  expect settled(moves, Capacity { forward: 599, reverse: 0 }) == ([300, 299], :forward_capacity)
}

test "a capacity that's more than a step away is shared out at once" {
  positions = [
    Position { previous: -500, requested: -450, share: 1 },
    Position { previous: -300, requested: -300, share: 3 },
    Position { previous: 60, requested: 60, share: 1 },
  ]

  expect settle_first(positions, Capacity { forward: 0, reverse: 40 })
    == Outcome { link: -40, flows: [-25, -75, 60], breached: :reverse_capacity }
}
