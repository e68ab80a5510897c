// Floats are the only keys that natural_order doesn't put in a total order, since a NaN is neither
// less than, equal to nor greater than anything.

import mvmap { Change, Snapshot, UnorderedKey, VersionedMap, natural_order }

const nan = 0.0 / 0.0

test "putting a NaN hides no key from a snapshot or from the present" {
  var map = VersionedMap<F64, Int>.new(natural_order, seed: each(0..4))
  map.apply(List.filled_by(10, n => :put(F64(n), n)))
  snapshot = map.snapshot()
  _ = map.apply([:put(nan, 99)]) catch _ {}
  for n in 0..10 {
    expect map.get_at(snapshot, F64(n)) == n and map.get(F64(n)) == n
  }
}

test "a batch that puts a NaN is refused whole, even by an empty map" {
  var map = VersionedMap<F64, Int>.new(natural_order, seed: 1)
  expect map.apply([:put(nan, 1)]) fails UnorderedKey {}
  expect map.apply([:put(1.0, 1), :put(nan, 2)]) fails UnorderedKey {}
  expect map.version == 0 and map.stored_count() == 0
}

test "a NaN as a scan's bound comes before every key" {
  var map = VersionedMap<F64, Int>.new(natural_order, seed: 1)
  map.apply([:put(-F64.infinity(), 1), :put(0.0, 2)])
  snapshot = map.snapshot()
  var above = map.scan(snapshot, low: :exclusive(nan))
  var below = map.scan(snapshot, high: :inclusive(nan))
  expect above.next(map)?.value == 1 and below.next(map) is none
}

test "a NaN as a listing's bound comes before every key" {
  var map = VersionedMap<F64, Int>.new(natural_order, seed: 1)
  empty = map.snapshot()
  map.apply([:put(-F64.infinity(), 1), :put(0.0, 2)])
  snapshot = map.snapshot()
  var above = map.changes(empty, snapshot, low: :exclusive(nan))
  var below = map.changes(empty, snapshot, high: :inclusive(nan))
  expect above.next(map)?.after == 1 and below.next(map) is none
}

table Score     | number: F64 {
  lowest        | -F64.infinity()
  negative_zero | -0.0
  zero          | 0.0
  one           | 1.0
  highest       | F64.infinity()
  missing       | nan
}

// A key has two scores, so a NaN can be in the part that decides or the part that breaks a tie.
type Scores = (Score, Score)
type Pair = (F64, F64)
type Entries = List<(Pair, Int)>

fn key_of(scores: Scores) -> Pair { (scores.0.number, scores.1.number) }

// What a batch makes of a plain list of entries.
fn entries_after(take entries: Entries, batch: [Change<Pair, Int>]) -> Entries {
  for change in batch {
    match change {
      :put(key, value) => {
        entries.retain(entry => entry.0 != key)
        entries.push((key, value))
      }
      :delete(key) => entries.retain(entry => entry.0 != key)
    }
  }

  entries
}

fn expect_entries(map: VersionedMap<Pair, Int>, snapshot: Snapshot, entries: Entries) {
  for first in Score.all {
    for second in Score.all {
      key = key_of((first, second))
      expected = entries.first_where(entry => entry.0 == key).map(entry => entry.1)
      expect map.get_at(snapshot, key) == expected
    }
  }

  var cursor = map.scan(snapshot), scanned = Entries()
  while cursor.next(map) is some(entry) { scanned.push((entry.key, entry.value)) }
  expect scanned == entries.sorted()
}

// What a listing's changes make of a plain list of entries.
fn replayed(
  map: VersionedMap<Pair, Int>,
  first: Snapshot,
  second: Snapshot,
  entries: Entries,
) -> Entries {
  var cursor = map.changes(first, second), batch = List<Change<Pair, Int>>()
  while cursor.next(map) is some(change) {
    batch.push(
      if change.after is some(value) { :put(change.key, value) } else { :delete(change.key) }
    )
  }

  entries_after(entries, batch)
}

test "every version reads back as the batches that were accepted, whatever floats are in them" (
  seed: Int,
  batches: List<List<Change<Scores, Int>>>,
) {
  var map = VersionedMap<Pair, Int>.new(natural_order, seed)
  var present = Entries(), copies = List<(Snapshot, Entries)>()
  for changes in batches {
    batch: List<Change<Pair, Int>> = changes.map(change => match change {
      :put(scores, value) => :put(key_of(scores), value)
      :delete(scores) => :delete(key_of(scores))
    })

    is_accepted = (map.apply(batch) > 0) catch _ { false }
    expect is_accepted or changes.any(change => change is :put((:missing, _) | (_, :missing), _))
    if is_accepted { present = entries_after(present, batch) }
    expect map.size == present.size
    copies.push((map.snapshot(), present))
  }

  for (snapshot, entries) in copies { expect_entries(map, snapshot, entries) }
  for (first, before) in copies {
    for (second, after) in copies {
      expect replayed(map, first, second, before).sorted() == after.sorted()
    }
  }
}
