// The stored count for each two hubs.

// Hubs are numbered from 0 and are usually few, so pairs of the first ones are in a triangle of at
// most 8 MB. A low threshold can make far more, most of whose pairs share nothing.
pub const max_dense_hubs = 2048

pub type PairCounts {
  dense: List<u32> = [],
  sparse: Map<(u32, u32), u32> = Map(),
  pub readonly size: Size = 0,  // How many aren't 0.
}

pub data PairCount { low: u32, high: u32, count: u32 }

// The count that's stored for two different hubs, in either order.
pub spec fn PairCounts.between(self, a: u32, b: u32) -> Int {
  opaque

  (low, high) = (min(a, b), max(a, b))
  if high < max_dense_hubs {
    @dense.get(place(low, high)) else 0
  } else {
    @sparse.get((low, high)) else 0
  }
}

// No two pairs share a place in the triangle.
spec fn place(low: Int, high: Int) -> Int { high * (high - 1) / 2 + low }

pub fn PairCounts.new() -> PairCounts {
  claim every x: u32 {
    every y: u32 { result.between(x, y) == 0 }
  }

  PairCounts {}
}

inline fn triangle(rows: Int) -> Int { rows * (rows - 1) / 2 }

// Call this before a hub's first count.
pub fn PairCounts.make_room(edit self, hub: u32) {
  claim every x: u32 {
    every y: u32 { @between(x, y) == (old self).between(x, y) }
  }

  if hub < max_dense_hubs { @dense.grow_to(triangle(Int(hub) + 1), 0) }
}

pub inline fn PairCounts.prefetch(self, a: u32, b: u32) {
  @dense.prefetch(triangle(min(max(a, b), max_dense_hubs)) + min(a, b))
}

pub inline fn PairCounts.get(self, a: u32, b: u32) -> u32 {
  claim result == @between(a, b) and result == @between(b, a)

  (low, high) = (min(a, b), max(a, b))
  if high < max_dense_hubs { return @dense[triangle(high) + low] }
  if @sparse.get((low, high)) is some(count) { count } else { 0 }
}

pub inline fn PairCounts.add(edit self, a: u32, b: u32, change: Int) {
  claim if a != b {
    every x: u32 {
      every y: u32 {
        x == y
          or @between(x, y)
            == (old self).between(x, y)
              + if (x == a and y == b) or (x == b and y == a) { change } else { 0 }
      }
    }
  }

  (low, high) = (min(a, b), max(a, b))

  if high >= max_dense_hubs { return @add_sparse(low, high, change) }
  edit count = @dense[triangle(high) + low]
  was = Int(count)
  count = u32(was + change)
  @size += Int(was == 0) - Int(count == 0)
}

fn PairCounts.add_sparse(edit self, low: u32, high: u32, change: Int) {
  before = @sparse.size
  edit count = @sparse.get_or_insert((low, high), 0)
  count = u32(Int(count) + change)
  if count == 0 { @sparse.swap_remove((low, high)) }
  @size += @sparse.size - before
}

pub fn PairCounts.list(self) -> List<PairCount> {
  var counts = @sparse.map((pair, count) => PairCount { low: pair.0, high: pair.1, count })
  for high in 1..max_dense_hubs {
    row = @dense.slice(triangle(high), triangle(high + 1)) else break
    for low, count in row {
      if count != 0 {
        counts.push(PairCount { low: u32(low), high: u32(high), count })
      }
    }
  }

  counts
}

test "counts rise and fall on both sides of the triangle's edge" {
  hubs = [u32(0), 1, 40, max_dense_hubs, u32.max_value()]
  (a, b) = (hubs[each(0..4)], hubs[each(1..5)])
  if a >= b { return }

  var counts = PairCounts()
  for hub in hubs { counts.make_room(hub) }
  counts.add(a, b, 1)
  counts.add(b, a, 2)
  expect counts.get(b, a) == 3 and counts.size == 1
  expect counts.list() == [PairCount { low: a, high: b, count: 3 }]

  counts.add(a, b, -3)
  expect counts.get(a, b) == 0 and counts.size == 0 and counts.list().is_empty()
}
