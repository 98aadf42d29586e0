fn bids_of(pairs: [(Size, Share)]) -> List<Bid> {
  pairs.map(((wanted, share)) => Bid { wanted, share })
}

test "room is divided by share" {
  expect share_out_without_turns(100, bids_of([(500, 3), (500, 1)])) == [75, 25]
}

test "an unused share goes to the others, by their shares" {
  expect share_out_without_turns(100, bids_of([(10, 4), (500, 2), (500, 1)])) == [10, 60, 30]

  // The second bid is only within its share once the first has left some.
  expect share_out_without_turns(90, bids_of([(0, 1), (40, 1), (500, 1)])) == [0, 40, 50]
}

test "an odd megawatt goes to the largest remainder, and then to the first" {
  expect share_out_without_turns(10, bids_of([(50, 1), (50, 2)])) == [3, 7]
  expect share_out_without_turns(11, bids_of([(50, 1), (50, 1), (50, 1)])) == [4, 4, 3]
}

test "every odd megawatt is counted, but the count only decides among equal remainders" {
  var odd_counts: List<Int> = [0, 1]
  expect share_out(10, bids_of([(50, 1), (50, 2)]), edit odd_counts) == [3, 7]
  for expected in [[2, 1], [2, 1], [2, 1], [1, 2]] {
    expect share_out(3, bids_of([(50, 1), (50, 1)]), edit odd_counts) == expected
  }

  expect odd_counts == [3, 3]
}

test "bids with no share get only what the others leave" {
  expect share_out_without_turns(30, bids_of([(50, 0), (30, 1)])) == [0, 30]
  expect share_out_without_turns(40, bids_of([(50, 0), (30, 1), (50, 0)])) == [5, 30, 5]
}

type Small = Int where 0 <= it <= 12

test "nobody who is left short has over a megawatt less for their share than another" (
  pairs: List<(Small, Small)>,
  room: Small,
) {
  bids = pairs.map(((wanted, share)) => Bid { wanted, share })
  if room >= bids.sum(bid => bid.wanted) { return }

  granted = share_out_without_turns(room, bids)
  expect granted.sum() == room
  for i, short in bids {
    if granted[i] == short.wanted or short.share == 0 { continue }
    for j, other in bids {
      expect (granted[j] - 1) * short.share < (granted[i] + 1) * other.share
    }
  }
}
