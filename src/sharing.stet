// Divides scarce whole megawatts by share. What one bidder doesn't need goes to the others.

// A weight, which only has meaning beside the other traders' shares.
pub type Share = Int where 0 <= it <= 1_000_000

pub data Bid { wanted: Size, share: Share }

// Returns whether `granted` is at least `share / all_shares` of `room`, rounded down.
pub spec fn covers_share(granted: Int, room: Int, share: Int, all_shares: Int) -> Bool {
  share == 0 or (granted + 1) * all_shares > room * share
}

// Returns what each bid is granted. Those with no share divide equally what the others leave.
// `odd_counts` has how many odd megawatts each bidder has had, and this adds those that it gives.
pub fn share_out(room: Int, bids: [Bid], edit odd_counts: [Int]) -> List<Int> {
  proved require 0 <= room < bids.sum(bid => bid.wanted)
  claim result.size == bids.size and result.sum() == room
  claim every i, bid in bids { 0 <= result[i] <= bid.wanted }
  claim every i, bid in bids {
    result[i] == bid.wanted or covers_share(result[i], room, bid.share, bids.sum(b => b.share))
  }

  holders = bids.map(bid => Bid { ..bid, wanted: if bid.share > 0 { bid.wanted } else { 0 } })
  held = holders.sum(bid => bid.wanted)
  if room < held { return divide(room, holders, edit odd_counts) }

  others = bids.map(bid => Bid { wanted: if bid.share > 0 { 0 } else { bid.wanted }, share: 1 })
  leftovers = divide(room - held, others, edit odd_counts)
  List.filled_by(bids.size, i => holders[i].wanted + leftovers[i])
}

// The same, as if nobody had had an odd megawatt yet. So among equal remainders, the first gets it.
pub fn share_out_without_turns(room: Int, bids: [Bid]) -> List<Int> {
  proved require 0 <= room < bids.sum(bid => bid.wanted)

  var odd_counts = List.filled(bids.size, 0)
  share_out(room, bids, edit odd_counts)
}

fn divide(room: Int, bids: [Bid], edit odd_counts: [Int]) -> List<Int> {
  proved require 0 <= room < bids.sum(bid => bid.wanted)
  proved require every bid in bids { bid.share > 0 or bid.wanted == 0 }
  claim result.size == bids.size and result.sum() == room
  claim every i, bid in bids { 0 <= result[i] <= bid.wanted }
  claim every i, bid in bids {
    result[i] == bid.wanted or covers_share(result[i], room, bid.share, bids.sum(b => b.share))
  }

  rate = clearing_rate(room, bids)
  round_to_total(bids.map(bid => rate.numerator_for(bid)), rate.shares, room, edit odd_counts)
}

// So many megawatts for every so many shares. It's a fraction so that nothing is rounded early.
data Rate { megawatts: Int, shares: Int }

// What the bid gets at this rate, times `@shares`.
fn Rate.numerator_for(self, bid: Bid) -> Int { min(bid.wanted * @shares, @megawatts * bid.share) }

// Returns the rate that uses up exactly `room`, if nobody takes more than they want.
fn clearing_rate(room: Int, bids: [Bid]) -> Rate {
  proved require 0 <= room < bids.sum(bid => bid.wanted)
  proved require every bid in bids { bid.share > 0 or bid.wanted == 0 }
  claim result.megawatts >= 0 and result.shares > 0
  claim result.megawatts * bids.sum(bid => bid.share) >= room * result.shares
  claim bids.sum(bid => min(bid.wanted * result.shares, result.megawatts * bid.share))
    == room * result.shares

  // Meet a bid that's within its share of what's left. That raises the rate for the rest, so look
  // again until there's none.
  var unmet = copy bids, rate = Rate { megawatts: room, shares: bids.sum(bid => bid.share) }
  spec var met_bids = List<Bid>()
  loop {
    invariant every bid in unmet { bid.share > 0 or bid.wanted == 0 }
    invariant 0 <= rate.megawatts < unmet.sum(bid => bid.wanted)
    invariant rate.shares == unmet.sum(bid => bid.share) and rate.shares > 0
    invariant rate.megawatts * bids.sum(bid => bid.share) >= room * rate.shares
    invariant is_permutation(bids, met_bids + unmet)
    invariant room == rate.megawatts + met_bids.sum(bid => bid.wanted)
    invariant every bid in met_bids { bid.wanted * rate.shares <= rate.megawatts * bid.share }

    at = unmet.find_where(bid => bid.wanted * rate.shares <= rate.megawatts * bid.share) else break
    met = unmet.remove(at)
    raised = Rate { megawatts: rate.megawatts - met.wanted, shares: rate.shares - met.share }
    spec met_bids = met_bids + [met]
    prove raised.megawatts * rate.shares >= rate.megawatts * raised.shares
    proof stays_within(rate, raised, room, bids.sum(bid => bid.share))
    prove every bid in met_bids { bid.wanted * raised.shares <= raised.megawatts * bid.share } by {
      stays_within(rate, raised, bid.wanted, bid.share)
    }

    rate = raised
  }

  spec (megawatts, shares) = (rate.megawatts, rate.shares)
  proof permutation_sum(
    bids,
    met_bids + unmet,
    bid => min(bid.wanted * shares, megawatts * bid.share),
  )
  proof sum_scaled(
    met_bids,
    shares,
    bid => bid.wanted,
    bid => min(bid.wanted * shares, megawatts * bid.share),
  )
  proof sum_scaled(
    unmet,
    megawatts,
    bid => bid.share,
    bid => min(bid.wanted * shares, megawatts * bid.share),
  )
  rate
}

// An amount that's within a share at one rate is still within it at a higher one.
proof fn stays_within(rate: Rate, raised: Rate, amount: Int, share: Int) {
  require rate.shares > 0, raised.shares >= 0, share >= 0
  require raised.megawatts * rate.shares >= rate.megawatts * raised.shares
  require amount * rate.shares <= rate.megawatts * share
  claim amount * raised.shares <= raised.megawatts * share
}

// Rounds each fraction up or down, so that they still add up to `total`.
fn round_to_total(
  numerators: [Int],
  denominator: Int,
  total: Int,
  edit odd_counts: [Int],
) -> List<Int> {
  proved require denominator > 0 and numerators.sum() == total * denominator
  proved require every numerator in numerators { numerator >= 0 }
  claim result.size == numerators.size and result.sum() == total
  claim every i, numerator in numerators {
    numerator - denominator < result[i] * denominator < numerator + denominator
  }

  var wholes = numerators.map(numerator => numerator / denominator)
  var remainders = numerators.map(numerator => numerator % denominator)
  var missing = total - wholes.sum()
  proof sum_scaled(
    numerators,
    denominator,
    n => n / denominator,
    n => n / denominator * denominator,
  )
  while missing > 0 {
    invariant missing >= 0 and missing == total - wholes.sum()
    invariant remainders.sum() == missing * denominator
    invariant every i, numerator in numerators {
      wholes[i] * denominator + remainders[i] == numerator
        and -denominator < remainders[i] < denominator
    }

    largest = next_in_line(remainders, odd_counts)
    wholes[largest] += 1
    remainders[largest] -= denominator
    odd_counts[largest] += 1
    missing -= 1
  }

  wholes
}

// Returns the position of the largest remainder. Among equal ones, it's whoever has had the fewest
// odd megawatts, and then the first.
fn next_in_line(remainders: [Int], odd_counts: [Int]) -> Int {
  claim every remainder in remainders { remainder <= remainders[result] }

  var next = 0
  for i, remainder in remainders {
    if remainder < remainders[next] { continue }
    if remainder > remainders[next] or odd_counts[i] < odd_counts[next] { next = i }
  }

  next
}
