// Laws about any number of calls. This file is only here for its proofs, and users can't import it.

import ./mvmap {
  Bound, Change, Cursor, Snapshot, VersionedMap, kept_version_reads_the_same, natural_order,
}

pub type Numbers = VersionedMap<Int, Int>

// Every call that changes a map.
pub type Call = apply(List<Change<Int, Int>>) | snapshot | release(Snapshot) | prune(Size)

fn make_call(edit map: Numbers, call: Call) {
  match call {
    :apply(batch) => _ = map.apply(batch) catch _ { return }
    :snapshot => _ = map.snapshot()
    :release(snapshot) => map.release(snapshot) catch _ {}
    :prune(limit) => map.prune(limit)
  }
}

// A released snapshot never becomes readable again.
pub fn release_then_call(edit map: Numbers, snapshot: Snapshot, calls: [Call]) {
  claim if (old map).is_live(snapshot) { map.is_released(snapshot) and not map.is_live(snapshot) }

  map.release(snapshot) catch _ { return }
  for call in calls { make_call(edit map, call) }
}

// A snapshot sees the same keys and values, whatever is done to the map short of releasing it.
pub fn call_while_pinned(edit map: Numbers, snapshot: Snapshot, calls: [Call]) {
  proved require map.is_live(snapshot)
  claim map.is_live(snapshot) and map.keeps_version(old map, snapshot.version)
  claim map.has_same_order(old map)

  for call in calls {
    if call is :release(other) and other == snapshot { continue }
    make_call(edit map, call)
  }
}

// A lookup in a snapshot gives what a copy of the map would, whatever has been done since.
pub fn look_up_later(edit map: Numbers, calls: [Call], key: Int) -> Int? {
  claim succeeds
    and if (old map).is_ordered() { result == (old map).value_in(old map.version, key) }

  snapshot = map.snapshot()
  call_while_pinned(edit map, snapshot, calls)
  proof kept_version_reads_the_same(map, old map, snapshot.version)
  map.get_at(snapshot, key)
}

// A cursor yields what a copy of the map would, whatever is done before it starts and between its
// steps: each of the copy's entries that's in its range, once and in order, and nothing else.
pub fn scan_while_calling(
  edit map: Numbers,
  low: Bound<Int>,
  high: Bound<Int>,
  first_calls: [Call],
  later_calls: [List<Call>],
) -> List<(Int, Int)> {
  spec original = old map

  proved require original.is_ordered()
  claim succeeds and is_ascending(original, result)
  claim succeeds and every entry in result {
    original.is_within(entry.0, low, high) and original.entry_in(original.version, entry.0) == entry
  }

  claim succeeds and every key: Int {
    if original.is_within(key, low, high)
        and original.entry_in(original.version, key) is some(entry) {
      result.has(entry)
    }
  }

  snapshot = map.snapshot()
  call_while_pinned(edit map, snapshot, first_calls)
  proof kept_version_reads_the_same(map, original, snapshot.version)
  var cursor = map.scan(snapshot, low, high), entries = List<(Int, Int)>()
  loop {
    invariant cursor.snapshot == snapshot and map.is_live(snapshot) and cursor.rests_on(map)
    invariant map.has_same_order(original)
      and map.has_same_entries(snapshot.version, original, original.version)

    // The entries so far are in order.
    invariant is_ascending(original, entries)

    // Each is one of the copy's, and in the range.
    invariant every entry in entries {
      original.is_within(entry.0, low, high)
        and original.entry_in(original.version, entry.0) == entry
    }

    // The cursor is past all of them, and past no other that it has to yield.
    invariant every key: Int {
      if cursor.is_ahead(map, key) {
        original.is_within(key, low, high)
          and every entry in entries { original.compare(entry.0, key) < 0 }
      } else if original.is_within(key, low, high)
          and original.entry_in(original.version, key) is some(entry) {
        entries.has(entry)
      } else {
        true
      }
    }

    spec before = map
    if later_calls.get(entries.size) is some(calls) { call_while_pinned(edit map, snapshot, calls) }
    proof kept_version_reads_the_same(map, before, snapshot.version)
    entry = cursor.next(map) else return entries
    entries.push((entry.key, entry.value))
  }
}

// A cursor's step doesn't panic on the map that the cursor came from, even once its snapshot has
// been released and its node freed.
pub fn take_step(edit cursor: Cursor<Int>, map: Numbers) {
  proved require if map.is_live(cursor.snapshot) { cursor.rests_on(map) }
  claim never panics

  _ = cursor.next(map)
}

spec fn is_ascending(map: Numbers, entries: [(Int, Int)]) -> Bool {
  every j in 0..entries.size {
    every i in 0..j { map.compare(entries[i].0, entries[j].0) < 0 }
  }
}

// Pruning doesn't change what a lookup in the present gives.
pub fn prune_then_look_up(edit map: Numbers, limit: Size, key: Int) -> Int? {
  claim if (old map).is_ordered() { result == (old map).value_in(old map.version, key) }

  map.prune(limit)
  proof kept_version_reads_the_same(map, old map, map.version)
  map.get(key)
}

// With no limit, pruning always catches up.
pub fn prune_everything(edit map: Numbers) -> Size {
  claim result == 0

  map.prune()
}

// The laws above ask for a total order, and natural_order is one.
pub fn natural_maps(seed: i128) -> (Numbers, VersionedMap<Text, Int>) {
  claim result.0.is_ordered() and result.1.is_ordered()

  (Numbers.new(natural_order, seed), VersionedMap<Text, Int>.new(natural_order, seed))
}
