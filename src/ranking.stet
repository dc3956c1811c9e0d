// A list of sizes, which can find its largest ones without a pass over them all.
must only panic explicitly

import sorted { SortedMap }

pub type Ranking {
  pub readonly sizes: List<Size> = [],
  order: SortedMap<(Int, Int), ()> = SortedMap.new(),  // each size, negated, and its position
}
  claim @order.is_valid()
  claim every at, size in @sizes { @order.has((-size, at)) }
  claim every entry in @order.entries() {
    0 <= entry.key.1 < @sizes.size and @sizes[entry.key.1] == -entry.key.0
  }
  claim every level: Int {
    @order.entries().sum(entry => max(-entry.key.0 - level, 0)) == @excess_over(level)
  }

// What would be taken off in cutting each size down to `level`.
pub spec fn Ranking.excess_over(self, level: Int) -> Int {
  @sizes.sum(size => max(size - level, 0))
}

pub fn Ranking.new() -> Ranking {
  claim result.sizes.is_empty()

  Ranking {}
}

pub fn Ranking.push(edit self, size: Size) {
  claim @sizes == old @sizes + [size]

  _ = @order.put((-size, @sizes.size), ())
  @sizes.push(size)
}

pub fn Ranking.set(edit self, at: Size, size: Size) {
  proved require at < @sizes.size
  claim @sizes == (old @sizes).with_item_at(at, size)

  _ = @order.remove((-@sizes[at], at))
  _ = @order.put((-size, at), ())
  @sizes[at] = size
}

// The last size moves into the gap, as a Map's last entry does.
pub fn Ranking.swap_remove(edit self, at: Size) {
  proved require at < @sizes.size
  claim @sizes == (old @sizes).swap_removed(at)

  last = @sizes.size - 1
  size = @sizes[last]
  _ = @order.remove((-size, last))
  @sizes.truncate(last)
  if at < last { @set(at, size) }
}

// The position of the largest size, or of the first if several tie.
pub fn Ranking.largest(self) -> Size? {
  claim if result is some(at) {
    at < @sizes.size and every size in @sizes { size <= @sizes[at] }
  } else {
    @sizes.is_empty()
  }

  (try @order.first()).key.1
}

// It looks at no more than `wanted` sizes, since each that's above the level adds at least 1.
pub fn Ranking.has_excess(self, level: Size, wanted: Int) -> Bool {
  claim never panics
  claim result == (@excess_over(level) >= wanted)

  var left = wanted
  for entry in @order.iter() {
    spec unseen = _rest.entries()

    invariant every each in unseen { 0 <= -each.key.0 <= 1 << 56 }
    invariant wanted - left + unseen.sum(each => max(-each.key.0 - level, 0)) == @excess_over(level)

    size = -entry.key.0
    if left <= 0 { return true }
    if size <= level { return false }  // The rest are no larger.
    left -= size - level
  }

  left <= 0
}
