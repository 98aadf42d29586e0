// The lemmas behind the claims of `trim` in period.stet.
part of period

// What `trim` gathers has the totals that the claims speak of. The bids are over the room by as
// much as the net request is over the limit.
proof fn bids_add_up(
  positions: [Position],
  limit: Limit,
  megawatts: Int,
  bids: [Bid],
  return_loads: [Size],
  room: Int,
) {
  require bids.size == positions.size, return_loads.size == positions.size
  require every i, p in positions {
    bids[i] == limit.bid_of(p) and return_loads[i] == limit.return_load_spec(p)
  }

  require room == megawatts + positions.sum(p => limit.freed_by(p))

  spec (previous, requested) = (positions.sum(p => p.previous), positions.sum(p => p.requested))
  claim room == room_under(limit, megawatts, positions)
  claim bids.sum(bid => bid.wanted) - room == limit.load_spec(previous, requested) - megawatts
  claim bids.sum(bid => bid.share) == positions.sum(p => p.share)
  claim return_loads.sum() == positions.sum(p => limit.return_load_spec(p))
  claim return_loads.count(size => size > 0) == positions.count(p => limit.return_load_spec(p) > 0)
  claim if limit is :forward_capacity | :reverse_capacity { return_loads.sum() == 0 }
}

// Together, the traders are cut by as much as wasn't granted.
proof fn cuts_add_up(
  positions: [Position],
  limit: Limit,
  bids: [Bid],
  granted: [Int],
  flows: [Flow],
) {
  require bids.size == positions.size, granted.size == positions.size, flows.size == positions.size
  require every i, p in positions {
    cut = bids[i].wanted - granted[i]
    flows[i]
      == if limit is :ramp_up | :forward_capacity { p.requested - cut } else { p.requested + cut }
  }

  spec requested = positions.sum(p => p.requested)
  spec total_cut = bids.sum(bid => bid.wanted) - granted.sum()
  claim if limit is :ramp_up | :forward_capacity { flows.sum() == requested - total_cut }
  claim if limit is :ramp_down | :reverse_capacity { flows.sum() == requested + total_cut }
}
