// Decides every trader's flow in one period, given their flows in the period before.
//
// Here and in the other modules, `f_spec` is the claims' twin of `f`, and comes straight after it.
// They're written separately so that one slip can't change both, so don't merge them.
part proofs/period

import ./sharing { Bid, Share, covers_share }

// Megawatts, which are positive in the link's forward direction and negative in reverse.
pub type Flow = Int where -100_000 <= it <= 100_000
pub type Megawatts = Int where 0 <= it <= 100_000

pub data Capacity { forward: Megawatts, reverse: Megawatts }

// How far the signed flow may rise or fall from one period to the next.
pub data Ramp { up: Megawatts, down: Megawatts }

pub type Limit = ramp_up | ramp_down | forward_capacity | reverse_capacity

// A trader's return is the part of their requested change that brings them back toward
// `return_target` from beyond it. One who has no target has no return.
pub data Position { previous: Flow, requested: Flow, share: Share, return_target: Capacity? = none }

// `flows` is in the order of the positions. `breached` is the reason for every cut in the period.
pub data Outcome { link: Flow, flows: List<Flow>, breached: Limit? }

pub fn Capacity.holds(self, flow: Int) -> Bool { -@reverse <= flow <= @forward }
pub spec fn Capacity.holds_spec(self, flow: Int) -> Bool { -@reverse <= flow <= @forward }

// Returns whether `flow` is between 0 and `full`, inclusive, whichever direction that's in.
pub fn is_up_to(flow: Int, full: Int) -> Bool { min(full, 0) <= flow <= max(full, 0) }
pub spec fn is_up_to_spec(flow: Int, full: Int) -> Bool { 0 <= flow <= full or full <= flow <= 0 }

pub table Limit.megawatts(self, capacity: Capacity, ramp: Ramp) -> Megawatts {
  :ramp_up          | _ | _ => ramp.up
  :ramp_down        | _ | _ => ramp.down
  :forward_capacity | _ | _ => capacity.forward
  :reverse_capacity | _ | _ => capacity.reverse
}

pub spec fn Limit.megawatts_spec(self, capacity: Capacity, ramp: Ramp) -> Int {
  match self {
    :ramp_up => ramp.up
    :ramp_down => ramp.down
    :forward_capacity => capacity.forward
    :reverse_capacity => capacity.reverse
  }
}

// How much of this limit a flow uses. It's negative for one that makes room for others.
fn Limit.load(self, previous: Flow, flow: Flow) -> Int {
  match self {
    :ramp_up => flow - previous
    :ramp_down => previous - flow
    :forward_capacity => flow
    :reverse_capacity => -flow
  }
}

pub spec fn Limit.load_spec(self, previous: Int, flow: Int) -> Int {
  start = if self is :ramp_up | :ramp_down { previous } else { 0 }
  if self is :ramp_up | :forward_capacity { flow - start } else { start - flow }
}

// How much of this limit a trader's return would use.
fn Limit.return_load(self, p: Position) -> Size {
  claim result == @return_load_spec(p)

  target = p.return_target else return 0
  beyond = match self {
    :ramp_up => -target.reverse - p.previous
    :ramp_down => p.previous - target.forward
    :forward_capacity | :reverse_capacity => return 0
  }

  max(min(beyond, @load(p.previous, p.requested)), 0)
}

pub spec fn Limit.return_load_spec(self, p: Position) -> Int {
  target = p.return_target else return 0
  match self {
    :ramp_up => max(min(p.requested, -target.reverse) - p.previous, 0)
    :ramp_down => max(p.previous - max(p.requested, target.forward), 0)
    :forward_capacity | :reverse_capacity => 0
  }
}

pub spec fn is_within_limits(previous: Int, flow: Int, capacity: Capacity, ramp: Ramp) -> Bool {
  -capacity.reverse <= flow <= capacity.forward and -ramp.down <= flow - previous <= ramp.up
}

// Says that the link comes from outside its capacity to exactly that capacity.
pub spec fn is_drop(previous: Int, flow: Int, capacity: Capacity) -> Bool {
  (flow == capacity.forward and flow < previous) or (flow == -capacity.reverse and flow > previous)
}

// Says that the ramp limit would hold the link beyond both its capacity and the net request.
// Neither clearing nor revising gets into that position.
pub spec fn is_stranded(previous: Int, requested: Int, capacity: Capacity, ramp: Ramp) -> Bool {
  previous - ramp.down > max(capacity.forward, requested)
    or previous + ramp.up < min(-capacity.reverse, requested)
}

// Returns the link's allowed flow, and the limit that kept it from `requested`. If that breaks two
// limits, only the tighter is named, since keeping to it keeps to both. The ramp wins a tie.
fn limit_link(previous: Int, requested: Int, capacity: Capacity, ramp: Ramp) -> (Int, Limit?) {
  (highest, lowest) = (previous + ramp.up, previous - ramp.down)
  if requested > highest and highest <= capacity.forward { return (highest, :ramp_up) }
  if requested < lowest and lowest >= -capacity.reverse { return (lowest, :ramp_down) }
  if requested > capacity.forward { return (capacity.forward, :forward_capacity) }
  if requested < -capacity.reverse { return (-capacity.reverse, :reverse_capacity) }
  (requested, none)
}

// What the traders who push against a limit have to share: the limit, and what the others free.
pub spec fn room_under(limit: Limit, megawatts: Int, positions: [Position]) -> Int {
  megawatts + positions.sum(p => max(-limit.load_spec(p.previous, p.requested), 0))
}

// Says that a trader who eases the limit isn't cut, and that anyone else loses only what pushes
// against it. If the returns don't all fit, they divide the room equally, and nothing else gets
// any. Otherwise a trader keeps their return, and at least their share of what's left.
pub spec fn is_fair(
  limit: Limit,
  p: Position,
  flow: Int,
  room: Int,
  positions: [Position],
) -> Bool {
  (asked, kept) = (limit.load_spec(p.previous, p.requested), limit.load_spec(p.previous, flow))
  if asked <= 0 { return flow == p.requested }

  own_return = limit.return_load_spec(p)
  left = room - positions.sum(other => limit.return_load_spec(other))
  returners = positions.count(other => limit.return_load_spec(other) > 0)
  all_shares = positions.sum(other => other.share)
  0 <= kept <= asked
    and if left < 0 {
      // An equal part is one share, out of one for each returner.
      kept == own_return or (kept < own_return and covers_share(kept, room, 1, returners))
    } else {
      kept == asked
        or (kept >= own_return and covers_share(kept - own_return, left, p.share, all_shares))
    }
}

// Says all that's promised of one period.
pub spec fn is_settled(
  outcome: Outcome,
  positions: [Position],
  capacity: Capacity,
  ramp: Ramp,
) -> Bool {
  (previous, requested) = (positions.sum(p => p.previous), positions.sum(p => p.requested))
  outcome.flows.size == positions.size
    and outcome.flows.sum() == outcome.link
    and (if not is_stranded(previous, requested, capacity, ramp) {
      is_within_limits(previous, outcome.link, capacity, ramp)
        or is_drop(previous, outcome.link, capacity)
    })
    and match outcome.breached {
      none => every i, p in positions { outcome.flows[i] == p.requested }
      some(limit) => {
        megawatts = limit.megawatts_spec(capacity, ramp)
        room = room_under(limit, megawatts, positions)
        limit.load_spec(previous, requested) > megawatts
          and limit.load_spec(previous, outcome.link) == megawatts
          and every i, p in positions { is_fair(limit, p, outcome.flows[i], room, positions) }
      }
    }
}

// The link's flow follows from the traders' totals alone, however its room is divided among them.
pub proof fn link_follows_the_totals(
  outcome: Outcome,
  positions: [Position],
  capacity: Capacity,
  ramp: Ramp,
) {
  spec (previous, requested) = (positions.sum(p => p.previous), positions.sum(p => p.requested))
  spec ramped = min(max(requested, previous - ramp.down), previous + ramp.up)

  require is_settled(outcome, positions, capacity, ramp)
  require not is_stranded(previous, requested, capacity, ramp)

  claim outcome.link == min(max(ramped, -capacity.reverse), capacity.forward)
}

// If the capacity is more than a step away, as in an outage, a request that's over it drops the
// link to it at once. `odd_counts` has how many odd megawatts each trader has had under either ramp
// limit so far that day.
pub fn settle(
  positions: [Position],
  capacity: Capacity,
  ramp: Ramp,
  edit odd_counts: [Int],
) -> Outcome {
  spec before = positions.sum(p => p.previous)
  claim is_settled(result, positions, capacity, ramp)
  claim if -capacity.reverse - ramp.up <= before <= capacity.forward + ramp.down {
    is_within_limits(before, result.link, capacity, ramp)
  }

  // A change that eases the breached ramp limit is never trimmed on account of that limit.
  claim every i, p in positions {
    if result.breached == :ramp_up and p.requested <= p.previous { result.flows[i] == p.requested }
  }

  claim every i, p in positions {
    if result.breached == :ramp_down and p.requested >= p.previous {
      result.flows[i] == p.requested
    }
  }

  // While the ramp limit holds back a return, no other kind of change gets any of its room.
  claim every i, p in positions {
    if result.breached is some(limit)
        and 0 <= limit.load_spec(p.previous, result.flows[i]) < limit.return_load_spec(p) {
      every j, other in positions {
        limit.load_spec(other.previous, result.flows[j]) <= limit.return_load_spec(other)
      }
    }
  }

  // Nobody is given a flow that they neither had nor asked for, except to bring it toward 0.
  claim every i, p in positions {
    min(0, min(p.previous, p.requested)) <= result.flows[i] <= max(0, max(p.previous, p.requested))
  }

  (previous, requested) =
    (positions.sum(p => Int(p.previous)), positions.sum(p => Int(p.requested)))
  (link, breached) = limit_link(previous, requested, capacity, ramp)
  flows = match breached {
    none => positions.map(p => p.requested)
    some(limit) => trim(positions, limit, limit.megawatts(capacity, ramp), edit odd_counts)
  }

  Outcome { link, flows, breached }
}

// Cuts the traders who push against `limit`, until together with the others they use exactly
// `megawatts` of it.
fn trim(
  positions: [Position],
  limit: Limit,
  megawatts: Megawatts,
  edit odd_counts: [Int],
) -> List<Flow> {
  spec previous = positions.sum(p => p.previous)
  proved require limit.load_spec(previous, positions.sum(p => p.requested)) > megawatts
  claim result.size == positions.size and limit.load_spec(previous, result.sum()) == megawatts
  claim every i, p in positions {
    is_fair(limit, p, result[i], room_under(limit, megawatts, positions), positions)
  }

  bids = positions.map(p => limit.bid_of(p))
  return_loads = positions.map(p => limit.return_load(p))
  room = megawatts + positions.sum(p => limit.freed_by(p))
  proof bids_add_up(positions, limit, megawatts, bids, return_loads, room)
  granted = match limit {
    :ramp_up | :ramp_down => serve_returns_first(room, bids, return_loads, edit odd_counts)

    // A capacity has no returns. Its odd megawatts don't take turns, so steady flows stay steady.
    :forward_capacity | :reverse_capacity => sharing.share_out_without_turns(room, bids)
  }

  flows = List.filled_by(positions.size, i => limit.cut(positions[i], bids[i].wanted - granted[i]))
  proof cuts_add_up(positions, limit, bids, granted, flows)
  flows
}

// A trader who pushes against a limit bids for its room, and one who eases it frees some.
fn Limit.bid_of(self, p: Position) -> Bid {
  Bid { wanted: max(@load(p.previous, p.requested), 0), share: p.share }
}

fn Limit.freed_by(self, p: Position) -> Int { max(-@load(p.previous, p.requested), 0) }

// Returns the flow that uses so many megawatts less of this limit than the trader's request does.
fn Limit.cut(self, p: Position, megawatts: Int) -> Flow {
  Flow(match self {
    :ramp_up | :forward_capacity => p.requested - megawatts
    :ramp_down | :reverse_capacity => p.requested + megawatts
  })
}

// Returns what each bid is granted. `returns` has the part of each that's a return.
fn serve_returns_first(
  room: Int,
  bids: [Bid],
  returns: [Size],
  edit odd_counts: [Int],
) -> List<Int> {
  spec returning = returns.sum()
  spec returners = returns.count(size => size > 0)
  proved require returns.size == bids.size and every i, bid in bids { returns[i] <= bid.wanted }
  proved require 0 <= room < bids.sum(bid => bid.wanted)
  claim result.size == bids.size and result.sum() == room
  claim every i, bid in bids { 0 <= result[i] <= bid.wanted }
  claim every i, bid in bids {
    own = returns[i]
    if room < returning {
      result[i] == own or (result[i] < own and covers_share(result[i], room, 1, returners))
    } else {
      result[i] == bid.wanted
        or (result[i] >= own
          and covers_share(result[i] - own, room - returning, bid.share, bids.sum(b => b.share)))
    }
  }

  left = room - returns.sum(size => Int(size))
  if left < 0 {
    // The returns divide the room equally, so each has one share, and nobody else has any.
    equals = returns.map(wanted => Bid { wanted, share: if wanted > 0 { 1 } else { 0 } })
    return sharing.share_out(room, equals, edit odd_counts)
  }

  rest = List.filled_by(bids.size, i => Bid { ..bids[i], wanted: bids[i].wanted - returns[i] })
  granted = sharing.share_out(left, rest, edit odd_counts)
  List.filled_by(bids.size, i => returns[i] + granted[i])
}
