import random
import ./audit
import ./comparison { two_stars, with_parts }

// Grows a row to about `peak` contacts and drains it again, beside two Sets that do the same.
fn fill_and_drain(edit rows: Rows, account: Number, peak: Int, edit rng: random.Rng) {
  var loose = Set<Number>(), holders = Set<Number>(), is_growing = true
  while is_growing or not loose.is_empty() {
    var contact = u32(1 + rng.below(1 << 20))
    if (rng.below(8) > 0) != is_growing and not loose.is_empty() {
      contact = loose.key_at(rng.below(loose.size))
      expect rows.remove_loose(account, contact) and not rows.remove_loose(account, contact)
      loose.swap_remove(contact)
      holders.swap_remove(contact)
    } else if loose.add(contact) {
      is_holder = rng.below(1 + peak / 20) == 0
      rows.add_loose(account, contact, is_holder)
      if is_holder { holders.add(contact) }
    }

    expect rows.has_loose(account, contact) == loose.has(contact)
    expect rows.has_holder(account, contact) == holders.has(contact)
    expect rows.heads[account].degree() == loose.size
    if loose.size < 40 or rng.below(40) == 0 {
      expect rows.loose(account) == loose.keys()
      expect rows.holders(account).sorted() == holders.keys().sorted()
    }

    if loose.size >= peak { is_growing = false }
  }
}

fn Rows.is_all_free(self) -> Bool {
  var free = 0
  for class, blocks in @pool.free_lines { free += blocks.size * capacity(u32(class)) }
  free == @pool.words.size
    and @positions.is_empty()
    and @more_holders.is_empty()
    and @heads.all(head => head.words == [0; 16])
}

type Peak = Int where 1 <= it <= 70

test "a row keeps a Set's order as it spills and comes back" (seed: u16, peak: Peak) {
  var rows = Rows(), rng = random.new(seed)
  rows.grow_to(3)
  for account in [u32(1), 2] { fill_and_drain(edit rows, account, peak, edit rng) }
  expect rows.is_all_free()
}

test "so does a row that's too long to scan, and its room is used again" {
  var rows = Rows(), rng = random.new(each(0..3))
  rows.grow_to(3)
  fill_and_drain(edit rows, 1, 1600, edit rng)
  pool_size = rows.pool.words.size
  fill_and_drain(edit rows, 2, 1600, edit rng)
  expect rows.is_all_free() and rows.pool.words.size == pool_size
}

test "a contact that goes to the hub and back stays a holder" {
  var rows = Rows()
  rows.grow_to(2)
  for contact in 10..13 { rows.add_loose(1, u32(contact), contact == 12) }
  rows.set_hub(1, 0, true)
  expect rows.give_to_hub(1) == 12 and rows.give_to_hub(1) == 11
  expect rows.heads[1].stored_size() == 2 and rows.holders(1) == [12]

  rows.take_from_hub(1, 12)
  rows.remove_stored(1, 11, false)
  rows.clear_hub(1)
  expect rows.loose(1) == [10, 12] and rows.holders(1) == [12] and not rows.heads[1].is_spilled()
}

test "rows of any two lengths overlap as sets do" {
  sizes = [0, 1, 14, 15, 33, 1030]
  (a_size, b_size) = (sizes[each(0..6)], sizes[each(0..6)])
  var rows = Rows()
  rows.grow_to(4000)
  for i in 0..a_size { rows.add_loose(1, u32(6 + 2 * i), false) }

  // The contact that's removed leaves a stale copy just past the end of a spilled row.
  for i in 0..=b_size { rows.add_loose(2, u32(6 + 3 * i), false) }
  expect rows.remove_loose(2, u32(6 + 3 * b_size))

  shared = rows.loose(1).count(contact => contact % 3 == 0 and contact < 6 + 3 * b_size)
  expect rows.overlap(1, 2) == shared and rows.overlap(2, 1) == shared
}

test "verify finds a position that's wrong, missing or extra, and a spare lane that isn't empty" {
  state = two_stars(5000, 1100, 1)
  var rows = copy state.graph.rows
  audit.check(with_parts(state, rows, []))
  match each(0..4) {
    0 => rows.positions[(1, 3)] = 7
    1 => rows.positions.swap_remove((1, 3))
    2 => rows.positions[(1, 2)] = 0
    else => rows.heads[3].words[5] = 4
  }

  expect audit.check(with_parts(state, rows, [])) fails audit.Flaw.positions
}
