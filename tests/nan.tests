// Floats as keys, where a NaN has no place in the order.

import mvmap { Change, Full, Snapshot, UnorderedKey, VersionedMap, natural_order, with_capacity }
import random
import ./helpers { by_hand, scanned, scanned_now }

type Readings = VersionedMap<F64, Text>

const nan = 0.0 / 0.0

fn three_keys(take compare: fn(F64, F64) -> Int, seed: Int) -> Readings {
  var map = Readings.new(compare, seed)
  map.apply([:put(1.0, "a"), :put(2.0, "b"), :put(3.0, "c")])
  map
}

// Under natural_order, a NaN is neither less than, equal to nor greater than anything.

test "putting a NaN hides no key from a snapshot or from the present" {
  var map = VersionedMap<F64, Int>.new(natural_order, seed: each(0..4))
  map.apply(List.filled_by(10, n => :put(F64(n), n)))
  snapshot = map.snapshot()
  _ = map.apply([:put(nan, 99)]) catch _ {}
  for n in 0..10 {
    expect map.get_at(snapshot, F64(n)) == n and map.get(F64(n)) == n
  }
}

test "a batch that puts a NaN is refused whole, even by an empty map" {
  var map = VersionedMap<F64, Int>.new(natural_order, seed: 1)
  expect map.apply([:put(nan, 1)]) fails UnorderedKey {}
  expect map.apply([:put(1.0, 1), :put(nan, 2)]) fails UnorderedKey {}
  expect map.version == 0 and map.stored_count() == 0
}

test "a NaN as a scan's bound comes before every key" {
  var map = VersionedMap<F64, Int>.new(natural_order, seed: 1)
  map.apply([:put(-F64.infinity(), 1), :put(0.0, 2)])
  snapshot = map.snapshot()
  var above = map.scan(snapshot, low: :exclusive(nan))
  var below = map.scan(snapshot, high: :inclusive(nan))
  expect above.next(map)?.value == 1 and below.next(map) is none
}

test "a NaN as a listing's bound comes before every key" {
  var map = VersionedMap<F64, Int>.new(natural_order, seed: 1)
  empty = map.snapshot()
  map.apply([:put(-F64.infinity(), 1), :put(0.0, 2)])
  snapshot = map.snapshot()
  var above = map.changes(empty, snapshot, low: :exclusive(nan))
  var below = map.changes(empty, snapshot, high: :inclusive(nan))
  expect above.next(map)?.after == 1 and below.next(map) is none
}

test "editing a NaN finds nothing" {
  var map = VersionedMap<F64, Int>.new(natural_order, seed: 1)
  map.apply([:put(1.5, 1)])
  expect map.edit_value(nan, value => value += 1) is none
  expect map.version == 1 and map.get(1.5) == 1
}

test "the natural order accepts deleting a NaN, and refuses putting one" (seed: Int) {
  var map = three_keys(natural_order, seed)
  expect map.apply([:delete(nan)]) == 2
  expect map.apply([:put(nan, "x")]) fails UnorderedKey {}
  expect scanned_now(map) == "1=a 2=b 3=c"
}

fn descending(a: F64, b: F64) -> Int { natural_order(b, a) }

test "a comparison that's built from the natural order refuses a NaN even in an empty map" {
  var map = Readings.new(descending, seed: 1)
  expect map.apply([:put(nan, "x")]) fails UnorderedKey {}
}

table Score     | number: F64 {
  lowest        | -F64.infinity()
  negative_zero | -0.0
  zero          | 0.0
  one           | 1.0
  highest       | F64.infinity()
  missing       | nan
}

// A key has two scores, so a NaN can be in the part that decides or the part that breaks a tie.
type Scores = (Score, Score)
type Pair = (F64, F64)
type Entries = List<(Pair, Int)>

fn key_of(scores: Scores) -> Pair { (scores.0.number, scores.1.number) }

// What a batch makes of a plain list of entries.
fn entries_after(take entries: Entries, batch: [Change<Pair, Int>]) -> Entries {
  for change in batch {
    match change {
      :put(key, value) => {
        entries.retain(entry => entry.0 != key)
        entries.push((key, value))
      }
      :delete(key) => entries.retain(entry => entry.0 != key)
    }
  }

  entries
}

fn expect_entries(map: VersionedMap<Pair, Int>, snapshot: Snapshot, entries: Entries) {
  for first in Score.all {
    for second in Score.all {
      key = key_of((first, second))
      expected = entries.first_where(entry => entry.0 == key).map(entry => entry.1)
      expect map.get_at(snapshot, key) == expected
    }
  }

  var cursor = map.scan(snapshot), scanned = Entries()
  while cursor.next(map) is some(entry) { scanned.push((entry.key, entry.value)) }
  expect scanned == entries.sorted()
}

// What a listing's rows make of a plain list of entries.
fn replayed(
  map: VersionedMap<Pair, Int>,
  first: Snapshot,
  second: Snapshot,
  entries: Entries,
) -> Entries {
  var cursor = map.changes(first, second), batch = List<Change<Pair, Int>>()
  while cursor.next(map) is some(row) {
    batch.push(if row.after is some(value) { :put(row.key, value) } else { :delete(row.key) })
  }

  entries_after(entries, batch)
}

test "every version reads back as the batches that were accepted, whatever floats are in them" (
  seed: Int,
  batches: List<List<Change<Scores, Int>>>,
) {
  var map = VersionedMap<Pair, Int>.new(natural_order, seed)
  var present = Entries(), copies = List<(Snapshot, Entries)>()
  for changes in batches {
    batch: List<Change<Pair, Int>> = changes.map(change => match change {
      :put(scores, value) => :put(key_of(scores), value)
      :delete(scores) => :delete(key_of(scores))
    })

    is_accepted = (map.apply(batch) > 0) catch _ { false }
    expect is_accepted or changes.any(change => change is :put((:missing, _) | (_, :missing), _))
    if is_accepted { present = entries_after(present, batch) }
    expect map.size == present.size
    copies.push((map.snapshot(), present))
  }

  for (snapshot, entries) in copies { expect_entries(map, snapshot, entries) }
  for (first, before) in copies {
    for (second, after) in copies {
      expect replayed(map, first, second, before).sorted() == after.sorted()
    }
  }
}

// Under the usual hand-written comparison, a NaN is equal to every key.

fn by_hand_reversed(a: F64, b: F64) -> Int { by_hand(b, a) }

test "a batch that puts a NaN is refused whole, whichever way the keys go" (seed: Int) {
  is_reversed = each(false, true)
  var map = if is_reversed { three_keys(by_hand_reversed, seed) } else { three_keys(by_hand, seed) }
  expect map.apply([:put(4.0, "d"), :put(nan, "x")]) fails UnorderedKey {}
  expect map.version == 1
  expect scanned_now(map) == if is_reversed { "3=c 2=b 1=a" } else { "1=a 2=b 3=c" }
}

test "a batch is refused if it deletes a NaN, or empties the map and then puts one" (seed: Int) {
  var map = three_keys(by_hand, seed)
  expect map.apply([:delete(nan)]) fails UnorderedKey {}
  expect map.apply([:delete(1.0), :delete(2.0), :delete(3.0), :put(nan, "x")]) fails UnorderedKey {}
  expect map.version == 1 and map.get(1.0) == "a" and map.get(2.0) == "b" and map.get(3.0) == "c"
}

test "an edit of a NaN finds nothing" (seed: Int) {
  var map = three_keys(by_hand, seed), calls = 0
  expect map.edit_value(nan, _ => calls += 1) is none
  expect calls == 0 and map.version == 1 and map.get(1.0) == "a"
}

test "two keys are enough to refuse a NaN, though a deleted one comes first" (seed: Int) {
  var map = three_keys(by_hand, seed)
  snapshot = map.snapshot()
  expect map.apply([:delete(1.0)]) == 2
  expect map.apply([:put(nan, "x")]) fails UnorderedKey {}
  expect scanned(map.scan(snapshot), map) == "1=a 2=b 3=c" and scanned_now(map) == "2=b 3=c"
}

test "the keys at both ends, and beyond them, are accepted" (seed: Int) {
  var map = three_keys(by_hand, seed)
  far = F64.infinity()
  expect map.apply([:put(1.0, "p"), :put(3.0, "q"), :put(-far, "r"), :put(far, "s"), :delete(2.0)])
    == 2
  expect scanned_now(map) == "{-far}=r 1=p 3=q {far}=s"
}

test "an old NaN that a snapshot keeps lets no other in, and keeps no number out" (seed: Int) {
  var map = Readings.new(by_hand, seed)
  map.apply([:put(nan, "x")])
  _ = map.snapshot()
  map.apply([:delete(nan), :put(1.0, "a"), :put(2.0, "b")])
  expect map.apply([:put(nan, "y")]) fails UnorderedKey {}
  expect map.apply([:put(1.0, "p"), :put(2.0, "q")]) == 3
  expect scanned_now(map) == "1=p 2=q"
}

// All that a caller can see of a map.
fn observed(take map: Readings, snapshots: [Snapshot]) -> Text {
  scans = snapshots.map(snapshot => scanned(map.scan(snapshot), map))
  waiting = map.prune(0)
  "{map.version} {map.size} {map.stored_count()} {waiting} {scans} {scanned_now(map)}"
}

// Whether the present has a key that's less or greater than this one.
fn has_other_key(take map: Readings, key: F64) -> Bool {
  snapshot = map.snapshot()
  var cursor = map.scan(snapshot)
  while cursor.next(map) is some(entry) {
    if entry.key < key or entry.key > key { return true }
  }

  false
}

// These maps are often small enough to let a NaN in, and a snapshot may then keep it at either end.
test "whatever came before, a NaN changes nothing among two keys, and numbers are accepted" (
  seed: Int,
  is_reversed: Bool,
) {
  var map = if is_reversed { Readings(by_hand_reversed, seed) } else { Readings(by_hand, seed) }
  var rng = random.stream(seed, 1), snapshots = List<Snapshot>()
  key_count = 2 + rng.below(5)
  for step in 0..100 {
    keys = List.filled_by(1 + rng.below(3), _ => {
      if rng.chance(0.15) { nan } else { F64(rng.below(key_count)) }
    })

    batch: List<Change<F64, Text>> = keys.map(key => {
      if rng.chance(0.6) { :put(key, "{step}") } else { :delete(key) }
    })

    if map.size >= 2 and keys.any(key => key.is_nan()) {
      before = observed(map, snapshots)
      expect map.apply(batch) fails UnorderedKey {}
      expect map.edit_value(nan, value => value.add("!")) is none
      expect observed(map, snapshots) == before
    } else if map.size < 2 or keys.all(key => has_other_key(map, key)) {
      version = map.version
      expect map.apply(batch) == version + 1
    }

    if rng.chance(0.3) { snapshots.push(map.snapshot()) }
    if snapshots.size > rng.below(8) {
      map.release(snapshots.swap_remove(rng.below(snapshots.size)))
    }
  }
}

test "a full map reports lack of room before a NaN, but an edit of one needs no room" {
  var map = with_capacity(VersionedMap<F64, Int>.new(by_hand, seed: 1), 2)
  map.apply([:put(1.0, 1), :put(2.0, 2)])
  _ = map.snapshot()
  expect map.apply([:put(nan, 3)]) fails Full {}
  expect map.apply([:delete(nan)]) fails UnorderedKey {}
  expect map.edit_value(nan, value => value += 1) is none
}
