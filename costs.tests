// What searches and listings cost, counted in comparisons, links and stamps. test/large.stet times
// them. This file is here because the tests in tests/ can't name those private calls.

import ./mvmap { Bound, Snapshot, VersionedMap, natural_order, search_lengths, storage_sizes }
import ./key_order { KeyOrder }
import ./nodes

fn even_keys(count: Size, seed: Int) -> VersionedMap<Int, Int> {
  var map = VersionedMap<Int, Int>.new(natural_order, seed)
  map.apply(List.filled_by(count, n => :put(2 * n, 0)))
  map
}

test "the seed decides the skip list's heights" {
  seed = each(0..3)
  other = each(0..3)
  expect (search_lengths(seed) == search_lengths(other)) == (seed == other)
}

type Search = get | get_at | scan | put | edit_value | delete

// Searches for each key once for each snapshot, where snapshot n gives every key the value n.
fn search_all(edit map: VersionedMap<Int, Int>, search: Search, snapshots: [Snapshot], limit: Int) {
  tested claim KeyOrder.compare.calls.size <= limit

  // Counting links too catches a walk through a key's versions that compares no keys.
  tested claim nodes.Nodes.link.calls.size + nodes.Nodes.lowest_link.calls.size <= 2 * limit

  key_count = map.size
  for n, snapshot in snapshots {
    for key in 0..key_count {
      match search {
        :get => expect map.get(key) == snapshots.size - 1
        :get_at => expect map.get_at(snapshot, key) == n
        :scan => {
          var cursor = map.scan(snapshots[snapshots.size - 1], low: :exclusive(key - 1))
          expect cursor.next(map)?.key == key
        }
        :put => map.apply([:put(key, -1)])
        :edit_value => expect map.edit_value(key, value => value = -1) is not none
        :delete => map.apply([:delete(key)])
      }
    }
  }
}

// Theory gives about 1.5 * log2(values) comparisons for a search. Stepping through a key's versions
// would take hundreds, from either end.
test "finding a key takes a logarithmic number of comparisons, however many versions are kept" {
  bits = 10
  key_count = each(1, 4, 256)
  var map = VersionedMap<Int, Int>.new(natural_order, seed: each(0..2))
  snapshots = List.filled_by((1 << bits) / key_count, n => {
    map.apply(List.filled_by(key_count, key => :put(key, n)))
    map.snapshot()
  })

  expect map.stored_count() == 1 << bits
  search_all(edit map, each(Search.all), snapshots, limit: (1 << bits) * 2 * bits)
}

fn put_edit_and_delete(edit map: VersionedMap<Int, Int>, key: Int, limit: Int) {
  tested claim KeyOrder.compare.calls.size <= limit
  tested claim nodes.Nodes.link.calls.size + nodes.Nodes.lowest_link.calls.size <= 2 * limit

  map.apply([:put(key, 0)])
  expect map.edit_value(key, value => value += 1) is not none
  map.apply([:delete(key)])
}

test "a write at either end doesn't pay for the old values that are kept there" {
  var map = even_keys(1000, seed: each(0..2))
  for n in 0..500 {
    _ = map.snapshot()
    map.apply([:put(0, n), :put(1998, n)])
  }

  map.apply(List.filled_by(998, n => :delete(2 * if n < 500 { n } else { n + 2 })))
  expect map.size == 2 and map.stored_count() == 1998
  put_edit_and_delete(edit map, each(0, 1000, 1002, 1998), limit: 120)
}

// Counts a listing's rows, and checks how many links and stamps it reads. It only gets to a
// stored value by a link.
fn count_rows(
  map: VersionedMap<Int, Int>,
  first: Snapshot,
  second: Snapshot,
  limit: Int,
  high: Bound<Int> = :unbounded,
) -> Int {
  tested claim nodes.Nodes.link.calls.size
      + nodes.Nodes.lowest_link.calls.size
      + nodes.Nodes.stamp.calls.size
    <= limit

  var cursor = map.changes(first, second, high: high), count = 0
  while cursor.next(map) is not none { count += 1 }
  count
}

test "listing 10 changes among a million keys reads no more than 2,000 links and stamps" {
  set_time_limit(120s)
  key_count = 1_000_000
  var map = even_keys(key_count, seed: 1), flushed = map.snapshot()
  for round in 0..1000 {
    map.apply(List.filled_by(10, n => {
      key = (10 * round + n) * 618_031 % key_count * 2
      if n < 5 { :put(key, 1) } else if n < 8 { :delete(key) } else { :put(key + 1, 1) }
    }))

    snapshot = map.snapshot()
    expect count_rows(map, flushed, snapshot, limit: 2000) == 10
    map.release(flushed)
    flushed = snapshot
  }
}

test "a listing doesn't pay for older history, for pruning or for deleting absent keys" {
  var map = even_keys(4096, seed: each(0..3))
  oldest = map.snapshot()
  map.apply(List.filled_by(4096, n => :put(2 * n, 1)))
  earlier = map.snapshot()
  if each(true, false) { map.release(oldest) }
  map.apply(List.filled_by(4096, n => :delete(2 * n + 1)))
  map.apply([:put(4000, 2)])
  later = map.snapshot()

  (first, second) = each((earlier, later), (later, earlier))
  expect count_rows(map, first, second, limit: 250) == 1
}

test "a listing finds a few edits among many keys, and doesn't pay for the others" {
  var map = even_keys(4096, seed: each(0..3))
  first = map.snapshot()
  for key in [1000, 4000, 7000, 4000] { _ = map.edit_value(key, value => value += 1) }
  second = map.snapshot()
  expect count_rows(map, first, second, limit: 750) == 3
}

test "a listing doesn't pay for writes beyond its range" {
  var map = even_keys(4096, seed: 1)
  snapshot = map.snapshot()
  map.apply(List.filled_by(4096, n => :put(2 * n, 1)))
  expect count_rows(map, snapshot, snapshot, limit: 250, high: :exclusive(20)) == 0
}

test "keys that come and go between two snapshots leave nothing behind" {
  var map = even_keys(100, seed: 1), sizes = List<(Size, Size)>()
  first = map.snapshot()
  for n in 0..10_000 {
    map.apply([:put(2 * (n % 100), n), :put(1001 + n, n), :delete(1000 + n)])
    if n + 1 is 1000 | 10_000 { sizes.push(storage_sizes(map)) }
  }

  map.apply([:delete(11_000)])
  second = map.snapshot()
  expect sizes[0] == sizes[1] and map.stored_count() == 200
  expect count_rows(map, first, second, limit: 5000) == 100
}
