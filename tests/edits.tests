// Editing a value in place, as a user sees it.

import mvmap { VersionedMap, natural_order }
import ./helpers { Letters, ignoring_case, new_map, scanned, scanned_now }

fn one_key() -> Letters {
  var map = new_map()
  map.apply([:put("a", 1)])
  map
}

test "an edit changes one key, and stores no more values" {
  var map = new_map()
  expect map.apply([:put("a", 1), :put("b", 2)]) == 1
  expect map.edit_value("a", value => value += 10) == 2
  expect map.get("a") == 11 and map.get("b") == 2
  expect map.size == 2 and map.stored_count() == 2
}

test "editing a key that isn't there calls nothing, and makes no version" {
  var map = one_key(), calls = 0
  expect map.edit_value("z", _ => calls += 1) is none
  expect calls == 0 and map.version == 1

  // A snapshot keeps the deleted value in the map.
  if each(false, true) { _ = map.snapshot() }
  expect map.apply([:delete("a")]) == 2
  expect map.edit_value("a", _ => calls += 1) is none
  expect calls == 0 and map.version == 2
}

test "each edit makes one version, even if it changes nothing" {
  var map = one_key()
  expect map.edit_value("a", _ => {}) == 2
  expect map.edit_value("a", value => value *= 3) == 3
  expect map.edit_value("a", value => value += 4) == 4
  expect map.apply([:put("b", 5)]) == 5
  snapshot = map.snapshot()
  expect snapshot.version == 5 and scanned(map.scan(snapshot), map) == "a=7 b=5"
}

test "an edited key keeps its stored spelling, whether or not it's copied" {
  var map = Letters.new(ignoring_case, seed: 1)
  map.apply([:put("Ash", 1)])
  if each(false, true) { _ = map.snapshot() }
  expect map.edit_value("ASH", value => value += 1) == 2
  snapshot = map.snapshot()
  expect scanned(map.scan(snapshot), map) == "Ash=2"
}

test "an edit keeps the sign of a zero key, and a put replaces it" (seed: Int) {
  var map = VersionedMap<F64, Int>.new(natural_order, seed)
  map.apply([:put(-0.0, 1)])
  _ = map.edit_value(0.0, value => value += 1)
  first = map.snapshot()
  map.apply([:put(0.0, 5)])
  second = map.snapshot()
  expect map.size == 1

  // The two zeros are equal, so only their bits tell them apart.
  (snapshot, key, value) = each((first, -0.0, 2), (second, 0.0, 5))
  var cursor = map.scan(snapshot)
  entry = try cursor.next(map)
  expect entry.key.bits() == key.bits() and entry.value == value
  expect cursor.next(map) is none
}

test "editing and deleting in a copy of a map leaves the original alone" (seed: Int) {
  var original = Letters.new(natural_order, seed)
  original.apply([:put("a", 1), :put("b", 2)])
  var map = copy original
  _ = map.edit_value("a", value => value += 10)
  map.apply([:delete("b")])
  expect map.version == 3 and scanned_now(map) == "a=11"
  expect original.version == 1 and scanned_now(original) == "a=1 b=2"
}

test "a snapshot keeps its value, which is copied just once for a run of edits" {
  var map = VersionedMap<Text, List<Int>>.new(natural_order, seed: 1)
  map.apply([:put("log", [0])])
  snapshot = map.snapshot()
  var cursor = map.scan(snapshot)
  for n in 1..=3 { expect map.edit_value("log", log => log.push(n)) == n + 1 }

  expect (try map.get("log")) == [0, 1, 2, 3]
  expect (try map.get_at(snapshot, "log")) == [0] and (try cursor.next(map)).value == [0]
  expect map.size == 1 and map.stored_count() == 2
}

test "a listing counts an edit as a change, even if it changed nothing" {
  var map = one_key()
  map.apply([:put("b", 2)])
  first = map.snapshot()
  added = each(0, 10)
  for _ in 0..each(1, 2) { _ = map.edit_value("b", value => value = 2 + added) }
  second = map.snapshot()

  var cursor = map.changes(first, second)
  row = try cursor.next(map)
  expect row.key == "b" and row.before == 2 and row.after == 2 + added
  expect cursor.next(map) is none
}

test "the function may edit another map, such as the value itself" {
  var maps = VersionedMap<Int, Letters>.new(natural_order, seed: 2)
  maps.apply([:put(0, one_key())])
  snapshot = maps.snapshot()
  expect maps.edit_value(0, inner => _ = inner.edit_value("a", value => value += 1)) == 2
  expect (try maps.get(0)).get("a") == 2 and (try maps.get_at(snapshot, 0)).get("a") == 1
}

// test/large.stet times this.
test "a million appends leave one list" {
  set_time_limit(120s)
  var map = VersionedMap<Text, List<Int>>.new(natural_order, seed: 1)
  map.apply([:put("log", [])])
  for n in 0..1_000_000 { _ = map.edit_value("log", log => log.push(n)) }
  expect (try map.get("log")) == List.filled_by(1_000_000, n => n)
  expect map.version == 1_000_001 and map.stored_count() == 1
}

test "an edit prunes two waiting values, unless it finds no key" {
  var map = new_map()
  map.apply(List.filled_by(10, n => :put("{n}", n)))
  snapshot = map.snapshot()
  map.apply(List.filled_by(10, n => :put("{n}", 0)))
  map.release(snapshot)

  expect map.edit_value("ant", _ => {}) is none and map.prune(0) == 10
  expect map.edit_value("0", _ => {}) == 3 and map.prune(0) == 8
}

test "an edit frees another key's old value, unless a call of prune has already done so" {
  var map = new_map()
  map.apply([:put("large", 1), :put("small", 2)])
  snapshot = map.snapshot()
  _ = map.edit_value("large", value => value += 1)
  map.release(snapshot)

  is_pruned = each(false, true)
  if is_pruned { map.prune() }
  before = map.stored_count()
  _ = map.edit_value("small", value => value += 1)
  expect before - map.stored_count() == if is_pruned { 0 } else { 1 }
}

test "memory stays bounded for a caller who only edits, and never prunes" {
  var map = new_map()
  map.apply([:put("ant", 0)])
  for tick in 0..100 {
    snapshot = map.snapshot()
    _ = map.edit_value("ant", value => value += 1)
    expect map.get_at(snapshot, "ant") == tick and map.stored_count() == 2
    map.release(snapshot)
  }
}
