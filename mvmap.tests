import ./tests/helpers { by_hand, new_map, scanned }

// The real capacity would take hundreds of gigabytes to reach.
fn small_map(capacity: Size) -> VersionedMap<Text, Int> {
  require capacity <= nodes.max_items

  VersionedMap { ..new_map(), capacity }
}

test "a batch that just fits is made, and one with another put is refused whole" {
  var map = small_map(3)
  map.apply([:put("ant", 1)])
  expect map.apply([:delete("ant"), :put("bee", 2), :put("cat", 3), :put("dog", 4)]) fails Full {}
  expect map.version == 1 and map.size == 1 and map.get("ant") == 1 and map.get("bee") is none

  expect map.apply([:put("bee", 2), :put("cat", 3)]) == 2
  expect map.apply([:put("dog", 4)]) fails Full {}
  snapshot = map.snapshot()
  expect scanned(map.scan(snapshot), map) == "ant=1 bee=2 cat=3"
}

test "a full map still takes deletes, which make room" {
  var map = small_map(2)
  map.apply([:put("ant", 1), :put("bee", 2)])
  expect map.apply([:put("ant", 3)]) fails Full {}
  map.apply([:delete("bee")])
  map.apply([:put("ant", 3)])
  expect map.get("ant") == 3
}

test "old values take up room until they're pruned, and a refused batch prunes none" {
  var map = small_map(2)
  map.apply([:put("ant", 1)])
  snapshot = map.snapshot()
  map.apply([:put("ant", 2)])
  expect map.apply([:put("bee", 3)]) fails Full {}
  expect map.get_at(snapshot, "ant") == 1

  map.release(snapshot)
  expect map.apply([:put("bee", 3)]) fails Full {}
  expect map.prune(0) == 1
  map.prune()
  expect map.apply([:put("bee", 3)]) == 3
}

test "a full map refuses an edit only if a snapshot sees the value, and then changes nothing" {
  var map = small_map(2), calls = 0
  map.apply([:put("ant", 1)])
  snapshot = map.snapshot()
  map.apply([:put("bee", 2)])

  expect map.edit_value("ant", _ => calls += 1) fails Full {}
  expect map.edit_value("cat", _ => calls += 1) is none
  expect calls == 0 and map.version == 2 and map.get("ant") == 1

  expect map.edit_value("bee", value => value += 10) == 3
  expect map.get_at(snapshot, "ant") == 1
  map.release(snapshot)
  expect map.edit_value("ant", value => value += 10) == 4
  expect map.get("ant") == 11 and map.get("bee") == 12 and map.stored_count() == 2
}

test "a full map says the same of an edit and of a batch" {
  var map = small_map(2), said = List<Text>()
  map.apply([:put("a", 1)])
  _ = map.snapshot()
  map.apply([:put("b", 2)])

  _ = map.edit_value("a", value => value += 1) catch e { said.push("{e}") }
  _ = map.apply([:put("c", 3)]) catch e { said.push("{e}") }
  expect said == ["the map has no room for this write", "the map has no room for this write"]
}

test "an edit's copy can take the last room" {
  var map = small_map(2)
  map.apply([:put("ant", 1)])
  snapshot = map.snapshot()
  for version in 2..=3 { expect map.edit_value("ant", value => value += 1) == version }
  expect map.get("ant") == 3 and map.get_at(snapshot, "ant") == 1
}

test "a refused edit prunes nothing" {
  var map = small_map(2)
  map.apply([:put("ant", 1)])
  released = map.snapshot()
  map.apply([:put("ant", 2)])
  map.release(released)
  _ = map.snapshot()

  expect map.edit_value("ant", value => value += 1) fails Full {}
  expect map.prune(0) == 1
  map.prune()
  expect map.edit_value("ant", value => value += 1) == 3
}

test "a full map reports lack of room before a NaN, but an edit of one needs no room" {
  nan = 0.0 / 0.0
  var map = VersionedMap { ..VersionedMap<F64, Int>.new(by_hand, seed: 1), capacity: 2 }
  map.apply([:put(1.0, 1), :put(2.0, 2)])
  _ = map.snapshot()
  expect map.apply([:put(nan, 3)]) fails Full {}
  expect map.apply([:delete(nan)]) fails UnorderedKey {}
  expect map.edit_value(nan, value => value += 1) is none
}

test "the last version is read like any other" {
  var map = VersionedMap { ..new_map(), version: Int.max_value() - 3 }
  map.apply([:put("ant", 1), :put("bee", 2)])
  earlier = map.snapshot()
  expect map.apply([:put("ant", 3)]) == Int.max_value() - 1
  last = map.snapshot()
  expect scanned(map.scan(earlier), map) == "ant=1 bee=2"
  expect scanned(map.scan(last), map) == "ant=3 bee=2"
}

// The number of revisions that a search for each key tests, which depends on the nodes' heights.
fn search_lengths(seed: Int) -> List<Int> {
  var map = VersionedMap<Int, Int>.new(natural_order, seed)
  map.apply(List.filled_by(100, key => :put(key, 0)))
  List.filled_by(map.size, key => {
    var length = 0
    _ = map.revisions.find_gap(revision => {
      length += 1
      revision.key < key
    })

    length
  })
}

test "the seed decides the skip list's heights" {
  seed = each(0..3)
  other = each(0..3)
  expect (search_lengths(seed) == search_lengths(other)) == (seed == other)
}

type Search = get | get_at | scan | put | edit_value | delete

// Searches for each key once for each snapshot, where snapshot n gives every key the value n.
fn search_all(edit map: VersionedMap<Int, Int>, search: Search, snapshots: [Snapshot], limit: Int) {
  tested claim KeyOrder.compare.calls.size <= limit

  // Counting links too catches a walk through a key's versions that compares no keys.
  tested claim nodes.Nodes.link.calls.size + nodes.Nodes.lowest_link.calls.size <= 2 * limit

  key_count = map.size
  for n, snapshot in snapshots {
    for key in 0..key_count {
      match search {
        :get => expect map.get(key) == snapshots.size - 1
        :get_at => expect map.get_at(snapshot, key) == n
        :scan => {
          var cursor = map.scan(snapshots[snapshots.size - 1], low: :exclusive(key - 1))
          expect cursor.next(map)?.key == key
        }
        :put => map.apply([:put(key, -1)])
        :edit_value => expect map.edit_value(key, value => value = -1) is not none
        :delete => map.apply([:delete(key)])
      }
    }
  }
}

// Theory gives about 1.5 * log2(values) comparisons for a search. Stepping through a key's versions
// would take hundreds, from either end.
test "finding a key takes a logarithmic number of comparisons, however many versions are kept" {
  bits = 10
  key_count = each(1, 4, 256)
  var map = VersionedMap<Int, Int>.new(natural_order, seed: each(0..2))
  snapshots = List.filled_by((1 << bits) / key_count, n => {
    map.apply(List.filled_by(key_count, key => :put(key, n)))
    map.snapshot()
  })

  expect map.stored_count() == 1 << bits
  search_all(edit map, each(Search.all), snapshots, limit: (1 << bits) * 2 * bits)
}

fn put_edit_and_delete(edit map: VersionedMap<Int, Int>, key: Int, limit: Int) {
  tested claim KeyOrder.compare.calls.size <= limit
  tested claim nodes.Nodes.link.calls.size + nodes.Nodes.lowest_link.calls.size <= 2 * limit

  map.apply([:put(key, 0)])
  expect map.edit_value(key, value => value += 1) is not none
  map.apply([:delete(key)])
}

test "a write at either end doesn't pay for the old values that are kept there" {
  var map = even_keys(1000, seed: each(0..2))
  for n in 0..500 {
    _ = map.snapshot()
    map.apply([:put(0, n), :put(1998, n)])
  }

  map.apply(List.filled_by(998, n => :delete(2 * if n < 500 { n } else { n + 2 })))
  expect map.size == 2 and map.stored_count() == 1998
  put_edit_and_delete(edit map, each(0, 1000, 1002, 1998), limit: 120)
}

// Counts a listing's changes, and checks how many links and stamps it reads. It only gets to a
// stored value by a link.
fn count_changes(
  map: VersionedMap<Int, Int>,
  first: Snapshot,
  second: Snapshot,
  limit: Int,
  high: Bound<Int> = :unbounded,
) -> Int {
  tested claim nodes.Nodes.link.calls.size
      + nodes.Nodes.lowest_link.calls.size
      + nodes.Nodes.stamp.calls.size
    <= limit

  var cursor = map.changes(first, second, high: high), count = 0
  while cursor.next(map) is not none { count += 1 }
  count
}

fn even_keys(count: Size, seed: Int) -> VersionedMap<Int, Int> {
  var map = VersionedMap<Int, Int>.new(natural_order, seed)
  map.apply(List.filled_by(count, n => :put(2 * n, 0)))
  map
}

test "listing 10 changes among a million keys reads no more than 2,000 links and stamps" {
  set_time_limit(120s)
  key_count = 1_000_000
  var map = even_keys(key_count, seed: 1), flushed = map.snapshot()
  for round in 0..1000 {
    map.apply(List.filled_by(10, n => {
      key = (10 * round + n) * 618_031 % key_count * 2
      if n < 5 { :put(key, 1) } else if n < 8 { :delete(key) } else { :put(key + 1, 1) }
    }))

    snapshot = map.snapshot()
    expect count_changes(map, flushed, snapshot, limit: 2000) == 10
    map.release(flushed)
    flushed = snapshot
  }
}

test "a listing doesn't pay for older history, for pruning or for deleting absent keys" {
  var map = even_keys(4096, seed: each(0..3))
  oldest = map.snapshot()
  map.apply(List.filled_by(4096, n => :put(2 * n, 1)))
  earlier = map.snapshot()
  if each(true, false) { map.release(oldest) }
  map.apply(List.filled_by(4096, n => :delete(2 * n + 1)))
  map.apply([:put(4000, 2)])
  later = map.snapshot()

  (first, second) = each((earlier, later), (later, earlier))
  expect count_changes(map, first, second, limit: 250) == 1
}

test "a listing finds a few edits among many keys, and doesn't pay for the others" {
  var map = even_keys(4096, seed: each(0..3))
  first = map.snapshot()
  for key in [1000, 4000, 7000, 4000] { _ = map.edit_value(key, value => value += 1) }
  second = map.snapshot()
  expect count_changes(map, first, second, limit: 750) == 3
}

test "a listing doesn't pay for writes beyond its range" {
  var map = even_keys(4096, seed: 1)
  snapshot = map.snapshot()
  map.apply(List.filled_by(4096, n => :put(2 * n, 1)))
  expect count_changes(map, snapshot, snapshot, limit: 250, high: :exclusive(20)) == 0
}

test "keys that come and go between two snapshots leave nothing behind" {
  var map = even_keys(100, seed: 1), sizes = List<(Size, Size)>()
  first = map.snapshot()
  for n in 0..10_000 {
    map.apply([:put(2 * (n % 100), n), :put(1001 + n, n), :delete(1000 + n)])
    if n + 1 is 1000 | 10_000 { sizes.push(skip_list.storage_sizes(map.revisions)) }
  }

  map.apply([:delete(11_000)])
  second = map.snapshot()
  expect sizes[0] == sizes[1] and map.stored_count() == 200
  expect count_changes(map, first, second, limit: 5000) == 100
}
