// The usual hand-written comparison of floats calls a NaN equal to every key.

import mvmap { Change, Snapshot, UnorderedKey, VersionedMap, natural_order }
import random
import ./helpers { by_hand, scanned, scanned_now }

type Readings = VersionedMap<F64, Text>

const nan = 0.0 / 0.0

fn by_hand_reversed(a: F64, b: F64) -> Int { by_hand(b, a) }

fn three_keys(take compare: fn(F64, F64) -> Int, seed: Int) -> Readings {
  var map = Readings.new(compare, seed)
  map.apply([:put(1.0, "a"), :put(2.0, "b"), :put(3.0, "c")])
  map
}

test "a batch that puts a NaN is refused whole, whichever way the keys go" (seed: Int) {
  is_reversed = each(false, true)
  var map = if is_reversed { three_keys(by_hand_reversed, seed) } else { three_keys(by_hand, seed) }
  expect map.apply([:put(4.0, "d"), :put(nan, "x")]) fails UnorderedKey {}
  expect map.version == 1
  expect scanned_now(map) == if is_reversed { "3=c 2=b 1=a" } else { "1=a 2=b 3=c" }
}

test "a batch is refused if it deletes a NaN, or empties the map and then puts one" (seed: Int) {
  var map = three_keys(by_hand, seed)
  expect map.apply([:delete(nan)]) fails UnorderedKey {}
  expect map.apply([:delete(1.0), :delete(2.0), :delete(3.0), :put(nan, "x")]) fails UnorderedKey {}
  expect map.version == 1 and map.get(1.0) == "a" and map.get(2.0) == "b" and map.get(3.0) == "c"
}

test "an edit of a NaN finds nothing" (seed: Int) {
  var map = three_keys(by_hand, seed), calls = 0
  expect map.edit_value(nan, _ => calls += 1) is none
  expect calls == 0 and map.version == 1 and map.get(1.0) == "a"
}

test "two keys are enough to refuse a NaN, though a deleted one comes first" (seed: Int) {
  var map = three_keys(by_hand, seed)
  snapshot = map.snapshot()
  expect map.apply([:delete(1.0)]) == 2
  expect map.apply([:put(nan, "x")]) fails UnorderedKey {}
  expect scanned(map.scan(snapshot), map) == "1=a 2=b 3=c" and scanned_now(map) == "2=b 3=c"
}

test "the keys at both ends, and beyond them, are accepted" (seed: Int) {
  var map = three_keys(by_hand, seed)
  far = F64.infinity()
  expect map.apply([:put(1.0, "p"), :put(3.0, "q"), :put(-far, "r"), :put(far, "s"), :delete(2.0)])
    == 2
  expect scanned_now(map) == "{-far}=r 1=p 3=q {far}=s"
}

test "the natural order accepts deleting a NaN, and refuses putting one" (seed: Int) {
  var map = three_keys(natural_order, seed)
  expect map.apply([:delete(nan)]) == 2
  expect map.apply([:put(nan, "x")]) fails UnorderedKey {}
  expect scanned_now(map) == "1=a 2=b 3=c"
}

fn descending(a: F64, b: F64) -> Int { natural_order(b, a) }

test "a comparison that's built from the natural order refuses a NaN even in an empty map" {
  var map = Readings.new(descending, seed: 1)
  expect map.apply([:put(nan, "x")]) fails UnorderedKey {}
}

test "an old NaN that a snapshot keeps lets no other in, and keeps no number out" (seed: Int) {
  var map = Readings.new(by_hand, seed)
  map.apply([:put(nan, "x")])
  _ = map.snapshot()
  map.apply([:delete(nan), :put(1.0, "a"), :put(2.0, "b")])
  expect map.apply([:put(nan, "y")]) fails UnorderedKey {}
  expect map.apply([:put(1.0, "p"), :put(2.0, "q")]) == 3
  expect scanned_now(map) == "1=p 2=q"
}

// All that a caller can see of a map.
fn observed(take map: Readings, snapshots: [Snapshot]) -> Text {
  scans = snapshots.map(snapshot => scanned(map.scan(snapshot), map))
  waiting = map.prune(0)
  "{map.version} {map.size} {map.stored_count()} {waiting} {scans} {scanned_now(map)}"
}

// Whether the present has a key that's less or greater than this one.
fn has_other_key(take map: Readings, key: F64) -> Bool {
  snapshot = map.snapshot()
  var cursor = map.scan(snapshot)
  while cursor.next(map) is some(entry) {
    if entry.key < key or entry.key > key { return true }
  }

  false
}

// These maps are often small enough to let a NaN in, and a snapshot may then keep it at either end.
test "whatever came before, a NaN changes nothing among two keys, and numbers are accepted" (
  seed: Int,
  is_reversed: Bool,
) {
  var map = if is_reversed { Readings(by_hand_reversed, seed) } else { Readings(by_hand, seed) }
  var rng = random.stream(seed, 1), snapshots = List<Snapshot>()
  key_count = 2 + rng.below(5)
  for step in 0..100 {
    keys = List.filled_by(1 + rng.below(3), _ => {
      if rng.chance(0.15) { nan } else { F64(rng.below(key_count)) }
    })

    batch: List<Change<F64, Text>> = keys.map(key => {
      if rng.chance(0.6) { :put(key, "{step}") } else { :delete(key) }
    })

    if map.size >= 2 and keys.any(key => key.is_nan()) {
      before = observed(map, snapshots)
      expect map.apply(batch) fails UnorderedKey {}
      expect map.edit_value(nan, value => value.add("!")) is none
      expect observed(map, snapshots) == before
    } else if map.size < 2 or keys.all(key => has_other_key(map, key)) {
      version = map.version
      expect map.apply(batch) == version + 1
    }

    if rng.chance(0.3) { snapshots.push(map.snapshot()) }
    if snapshots.size > rng.below(8) {
      map.release(snapshots.swap_remove(rng.below(snapshots.size)))
    }
  }
}
