// Laws about any number of calls. This file is only here for its proofs, and users can't import it.

import ./mvmap {
  Bound, Change, ChangeCursor, Cursor, Snapshot, VersionedMap, kept_version_reads_the_same,
  kept_versions_list_the_same, natural_order, unchanged_keys_read_the_same,
}
import ./nodes

pub type Numbers = VersionedMap<Int, Int>

// Any calls, and what they leave of a snapshot.

// Every call that changes a map.
pub type Call =
  | apply(List<Change<Int, Int>>)
  | edit_value(Int, Int)
  | snapshot
  | release(Snapshot)
  | prune(Size)

fn make_call(edit map: Numbers, call: Call) {
  match call {
    :apply(batch) => _ = map.apply(batch) catch _ { return }
    :edit_value(key, made) => _ = map.edit_value(key, value => value = made) catch _ { return }
    :snapshot => _ = map.snapshot()
    :release(snapshot) => map.release(snapshot) catch _ {}
    :prune(limit) => map.prune(limit)
  }
}

// A released snapshot never becomes readable again.
pub fn release_then_call(edit map: Numbers, snapshot: Snapshot, calls: [Call]) {
  claim if (old map).is_live(snapshot) { map.is_released(snapshot) and not map.is_live(snapshot) }

  map.release(snapshot) catch _ { return }
  for call in calls { make_call(edit map, call) }
}

// Snapshots see the same keys and values, whatever is done to the map short of releasing them.
pub fn call_while_pinned(edit map: Numbers, pinned: [Snapshot], calls: [Call]) {
  proved require every snapshot in pinned { map.is_live(snapshot) }
  claim every snapshot in pinned {
    map.is_live(snapshot) and map.keeps_version(old map, snapshot.version)
  }

  claim map.has_same_order(old map)

  for call in calls {
    if call is :release(snapshot) and pinned.has(snapshot) { continue }
    make_call(edit map, call)
  }
}

// A lookup in a snapshot gives what a copy of the map would, whatever has been done since.
pub fn look_up_later(edit map: Numbers, calls: [Call], key: Int) -> Int? {
  claim succeeds
    and if (old map).is_ordered() { result == (old map).value_in(old map.version, key) }

  snapshot = map.snapshot()
  call_while_pinned(edit map, [snapshot], calls)
  proof kept_version_reads_the_same(map, old map, snapshot.version)
  map.get_at(snapshot, key)
}

// Scans.

spec fn is_ascending(map: Numbers, keys: [Int]) -> Bool {
  every j in 0..keys.size {
    every i in 0..j { map.compare(keys[i], keys[j]) < 0 }
  }
}

// A cursor yields what a copy of the map would, whatever is done before it starts and between its
// steps: each of the copy's entries that's in its range, once and in order, and nothing else.
pub fn scan_while_calling(
  edit map: Numbers,
  low: Bound<Int>,
  high: Bound<Int>,
  first_calls: [Call],
  later_calls: [List<Call>],
) -> List<(Int, Int)> {
  spec original = old map

  proved require original.is_ordered()
  claim succeeds and is_ascending(original, result.map(entry => entry.0))
  claim succeeds and every entry in result {
    original.is_within(entry.0, low, high) and original.entry_in(original.version, entry.0) == entry
  }

  claim succeeds and every key: Int {
    if original.is_within(key, low, high)
        and original.entry_in(original.version, key) is some(entry) {
      result.has(entry)
    }
  }

  snapshot = map.snapshot()
  call_while_pinned(edit map, [snapshot], first_calls)
  proof kept_version_reads_the_same(map, original, snapshot.version)
  var cursor = map.scan(snapshot, low, high), entries = List<(Int, Int)>()
  loop {
    invariant cursor.snapshot == snapshot and map.is_live(snapshot) and cursor.rests_on(map)
    invariant map.has_same_order(original)
      and map.has_same_entries(snapshot.version, original, original.version)

    // The entries so far are in order.
    invariant is_ascending(original, entries.map(entry => entry.0))

    // Each is one of the copy's, and in the range.
    invariant every entry in entries {
      original.is_within(entry.0, low, high)
        and original.entry_in(original.version, entry.0) == entry
    }

    // The cursor is past all of them, and past no other that it has to yield.
    invariant every key: Int {
      if cursor.is_ahead(map, key) {
        original.is_within(key, low, high)
          and every entry in entries { original.compare(entry.0, key) < 0 }
      } else if original.is_within(key, low, high)
          and original.entry_in(original.version, key) is some(entry) {
        entries.has(entry)
      } else {
        true
      }
    }

    spec before = map
    if later_calls.get(entries.size) is some(calls) {
      call_while_pinned(edit map, [snapshot], calls)
    }

    proof kept_version_reads_the_same(map, before, snapshot.version)
    entry = cursor.next(map) else return entries
    entries.push((entry.key, entry.value))
  }
}

// A cursor's step doesn't panic on the map that the cursor came from, even once its snapshot has
// been released and its node freed.
pub fn take_step(edit cursor: Cursor<Int>, map: Numbers) {
  proved require if map.is_live(cursor.snapshot) { cursor.rests_on(map) }
  claim never panics

  _ = cursor.next(map)
}

// Listings.

// A copy of a Difference that a listing yielded.
pub data Row { key: Int, before: Int?, after: Int? }

// Whether a row gives a changed key's two values, spelled as in the second version if that has it.
spec fn is_right_row(map: Numbers, first: Snapshot, second: Snapshot, row: Row) -> Bool {
  map.has_changed(first.version, second.version, row.key)
    and row.before == map.value_in(first.version, row.key)
    and row.after == map.value_in(second.version, row.key)
    and (map.entry_in(second.version, row.key) else map.entry_in(first.version, row.key))
      is some(entry)
    and entry.0 == row.key
}

spec fn is_listed(map: Numbers, rows: [Row], key: Int) -> Bool {
  any row in rows { map.compare(row.key, key) == 0 }
}

// A listing yields each key in its range that differs between its two versions, once and in order,
// and nothing else, whatever is done before it starts and between its steps.
pub fn list_while_calling(
  edit map: Numbers,
  first: Snapshot,
  second: Snapshot,
  low: Bound<Int>,
  high: Bound<Int>,
  first_calls: [Call],
  later_calls: [List<Call>],
) -> List<Row> {
  spec original = old map

  proved require original.is_ordered() and original.is_live(first) and original.is_live(second)
  claim succeeds and is_ascending(original, result.map(row => row.key))
  claim succeeds and every row in result {
    original.is_within(row.key, low, high) and is_right_row(original, first, second, row)
  }

  claim succeeds and every key: Int {
    if original.is_within(key, low, high)
        and original.has_changed(first.version, second.version, key) {
      is_listed(original, result, key)
    }
  }

  // Replaying it on a copy of the first snapshot gives the second: each row leaves its key as the
  // second has it, and every other key in the range was that way already.
  claim succeeds and every row in result {
    original.entry_in(second.version, row.key)
      == if row.after is some(value) { some((row.key, value)) } else { none }
  }

  claim succeeds and every key: Int {
    if original.is_within(key, low, high) and not is_listed(original, result, key) {
      original.entry_in(first.version, key) == original.entry_in(second.version, key)
    }
  } by {
    unchanged_keys_read_the_same(original, first.version, second.version)
  }

  call_while_pinned(edit map, [first, second], first_calls)
  proof kept_versions_list_the_same(map, original, first.version, second.version)
  var cursor = map.changes(first, second, low, high), rows = List<Row>()
  loop {
    invariant cursor.first == first and cursor.second == second and cursor.rests_on(map)
    invariant map.is_live(first) and map.is_live(second) and map.has_same_order(original)
    invariant map.has_same_entries(first.version, original, first.version)
      and map.has_same_entries(second.version, original, second.version)
    invariant map.has_same_puts(first.version, original, first.version)
      and map.has_same_puts(second.version, original, second.version)
    invariant is_ascending(original, rows.map(row => row.key))
    invariant every row in rows {
      original.is_within(row.key, low, high) and is_right_row(original, first, second, row)
    }

    // The cursor is past all of those rows, and past no other that it has to yield.
    invariant every key: Int {
      if cursor.is_ahead(map, key) {
        original.is_within(key, low, high)
          and every row in rows { original.compare(row.key, key) < 0 }
      } else if original.is_within(key, low, high)
          and original.has_changed(first.version, second.version, key) {
        is_listed(original, rows, key)
      } else {
        true
      }
    }

    spec before = map
    if later_calls.get(rows.size) is some(calls) {
      call_while_pinned(edit map, [first, second], calls)
    }

    proof kept_versions_list_the_same(map, before, first.version, second.version)
    found = cursor.next(map) else return rows
    rows.push(Row { key: found.key, before: found.before, after: found.after })
  }
}

// A listing's step doesn't panic on the map that it came from, even once a snapshot is released.
pub fn take_listing_step(edit cursor: ChangeCursor<Int>, map: Numbers) {
  proved require if map.is_live(cursor.first) and map.is_live(cursor.second) {
    cursor.rests_on(map)
  }

  claim never panics

  _ = cursor.next(map)
}

// Which keys a listing yields. A key that a batch names has changed since an earlier snapshot
// unless neither version has it. Any other key has changed only if it had before the batch.
pub fn apply_after_snapshot(
  edit map: Numbers,
  snapshot: Snapshot,
  batch: List<Change<Int, Int>>,
  key: Int,
) {
  spec since = snapshot.version

  proved require map.is_ordered() and map.is_live(snapshot)
  claim if succeeds {
    map.has_changed(since, map.version, key)
      == if is_named(old map, batch, key) {
        map.entry_in(since, key) is not none or map.entry_in(map.version, key) is not none
      } else {
        (old map).has_changed(since, old map.version, key)
      }
  }

  proof named_keys_are_put_anew(map, batch, key)
  map.apply(batch)
  proof kept_versions_list_the_same(map, old map, since, since)
}

spec fn is_named(map: Numbers, batch: [Change<Int, Int>], key: Int) -> Bool {
  any change in batch {
    match change {
      :put(named, _) | :delete(named) => map.compare(named, key) == 0
    }
  }
}

proof fn named_keys_are_put_anew(map: Numbers, batch: [Change<Int, Int>], key: Int) {
  spec after = map.put_version_after(batch, key)
  claim if is_named(map, batch, key) {
    after is none or after == map.version + 1
  } else {
    after == map.put_version(map.version, key)
  }

  if batch.size > 0 { named_keys_are_put_anew(map, batch[..batch.size - 1], key) }
}

// Edits.

// An edit calls its function once if it makes a version, and otherwise never. The function is
// handed the key's value, and the key then has what it left, which here can be anything at all.
// Returns each value that the function was handed.
pub fn edit_to(edit map: Numbers, key: Int, made: Int) -> List<Int> {
  claim never panics except [mvmap.out_of_versions, nodes.out_of_upper_links]
  claim terminates
  claim result.size == map.version - old map.version and result.size <= 1
  claim if map.is_ordered() and result is [handed] {
    (old map).value_in(old map.version, key) == handed and map.value_in(map.version, key) == made
  }

  var handed = List<Int>()
  _ = map.edit_value(key, value => {
    handed.push(value)
    value = made
  }) catch _ {
    return handed
  }

  handed
}

// Pruning.

// Pruning doesn't change what a lookup in the present gives.
pub fn prune_then_look_up(edit map: Numbers, limit: Size, key: Int) -> Int? {
  claim if (old map).is_ordered() { result == (old map).value_in(old map.version, key) }

  map.prune(limit)
  proof kept_version_reads_the_same(map, old map, map.version)
  map.get(key)
}

// With no limit, pruning always catches up.
pub fn prune_everything(edit map: Numbers) -> Size {
  claim result == 0

  map.prune()
}

// The natural order.

// The laws above ask for a total order, and natural_order is one.
pub fn natural_maps(seed: i128) -> (Numbers, VersionedMap<Text, Int>) {
  claim result.0.is_ordered() and result.1.is_ordered()

  (Numbers.new(natural_order, seed), VersionedMap<Text, Int>.new(natural_order, seed))
}
