// An index over a list of sizes, which finds the largest without a pass over them all. The list
// itself is the caller's, so each change has to say what the size was.
must only panic explicitly

import sorted { SortedMap }

pub type Ranking {
  pub readonly sizes: ProofOnly<List<Size>> = proof_only([]),
  order: SortedMap<(Int, Int), ()> = SortedMap.new(),  // each size, negated, and its position
}
  claim @order.is_valid() and @order.size == @sizes.size
  claim every at, size in @sizes { @order.has((-size, at)) }
  claim every entry in @order.entries() {
    0 <= entry.key.1 < @sizes.size and @sizes[entry.key.1] == -entry.key.0
  }
  claim every level: Int {
    @order.entries().sum(entry => max(-entry.key.0 - level, 0)) == @excess_over(level)
  }

// What would be taken off in cutting each size down to `level`.
pub spec fn Ranking.excess_over(self, level: Int) -> Int {
  @sizes.sum(size => max(size - level, 0))
}

pub fn Ranking.new() -> Ranking {
  claim result.sizes.is_empty()

  Ranking {}
}

pub fn Ranking.push(edit self, size: Size) {
  proved require @sizes.size < Size.max_items()
  claim never panics
  claim @sizes == old @sizes + [size]

  add_key(edit @order, size, @order.size)
  @sizes = proof_only(@sizes + [size])
}

pub fn Ranking.resize(edit self, at: Size, was: Size, size: Size) {
  proved require at < @sizes.size and @sizes[at] == was
  claim never panics
  claim @sizes == (old @sizes).with_item_at(at, size)

  _ = @order.remove((-was, at))
  prove not @order.has((-size, at))
  prove every level: Int {
    @order.entries().sum(entry => max(-entry.key.0 - level, 0))
      == (old self).excess_over(level) - max(was - level, 0)
  }

  add_key(edit @order, size, at)
  @sizes = proof_only(@sizes.with_item_at(at, size))
}

// The last size moves into the gap, as a Map's last entry does.
pub fn Ranking.swap_remove(edit self, at: Size, was: Size, last_size: Size) {
  proved require at < @sizes.size and @sizes[at] == was and @sizes[@sizes.size - 1] == last_size
  claim never panics
  claim @sizes == (old @sizes).swap_removed(at)

  last = @order.size - 1
  _ = @order.remove((-last_size, last))
  @sizes = proof_only(@sizes[..last])
  if at < last { @resize(at, was, last_size) }
}

// A SortedMap only panics at 2^48 entries. The prover can rule that out from a plain `require`, but
// not from a `proved` one. Each caller's `never panics` shows that it's met.
fn add_key(edit order: SortedMap<(Int, Int), ()>, size: Size, at: Size) {
  require order.size < Size.max_items()
  proved require order.is_valid()
  claim never panics

  _ = order.put((-size, at), ())
}

// The position of the largest size, or of the first if several tie.
pub fn Ranking.largest(self) -> Size? {
  claim if result is some(at) {
    at < @sizes.size and every size in @sizes { size <= @sizes[at] }
  } else {
    @sizes.is_empty()
  }

  (try @order.first()).key.1
}

// It looks at no more than `wanted` sizes, since each that's above the level adds at least 1.
pub fn Ranking.has_excess(self, level: Size, wanted: Int) -> Bool {
  claim never panics
  claim result == (@excess_over(level) >= wanted)

  var left = wanted
  for entry in @order.iter() {
    spec unseen = _rest.entries()

    invariant every each in unseen { 0 <= -each.key.0 <= 1 << 56 }
    invariant wanted - left + unseen.sum(each => max(-each.key.0 - level, 0)) == @excess_over(level)

    size = -entry.key.0
    if left <= 0 { return true }
    if size <= level { return false }  // The rest are no larger.
    left -= size - level
  }

  left <= 0
}
