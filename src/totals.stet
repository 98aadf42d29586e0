// For proofs about what all the traders' flows add up to. None of this runs.

// Says that the names are in alphabetical order, and that none comes twice.
pub spec fn is_alphabetical(names: [Text]) -> Bool {
  every i in 0..names.size {
    every earlier in 0..i { names[earlier] < names[i] }
  }
}

// Says that `names` has every trader who has a flow, and has nobody twice.
pub spec fn lists_every_flow(names: [Text], flow_of: fn(Text) -> Int) -> Bool {
  is_alphabetical(names) and every name: Text { names.has(name) or flow_of(name) == 0 }
}

// Says that everyone's flows add up to `total`.
pub spec fn is_total(total: Int, flow_of: fn(Text) -> Int) -> Bool {
  every names: List<Text> {
    if lists_every_flow(names, flow_of) { names.sum(flow_of) == total }
  }
}

// Traders who have no flow make no difference to the total.
pub proof fn same_total(a: [Text], b: [Text], flow_of: fn(Text) -> Int) {
  require lists_every_flow(a, flow_of), lists_every_flow(b, flow_of)
  claim a.sum(flow_of) == b.sum(flow_of)

  filter_sum(a, name => flow_of(name) != 0, flow_of)
  filter_sum(b, name => flow_of(name) != 0, flow_of)
  same_members_sorted(
    a.filter(name => flow_of(name) != 0),
    b.filter(name => flow_of(name) != 0),
    (x, y) => x < y,
  )
}

// So it's enough to add up any one such list.
pub proof fn total_of(names: List<Text>, flow_of: fn(Text) -> Int, total: Int) {
  require lists_every_flow(names, flow_of), names.size <= 1 << 48
  claim is_total(total, flow_of) == (names.sum(flow_of) == total)

  prove every others: List<Text> {
    if lists_every_flow(others, flow_of) { others.sum(flow_of) == names.sum(flow_of) }
  } by {
    same_total(others, names, flow_of)
  }
}

pub proof fn same_flows(total: Int, a: fn(Text) -> Int, b: fn(Text) -> Int) {
  require is_total(total, a), every name: Text { a(name) == b(name) }
  claim is_total(total, b)
}
