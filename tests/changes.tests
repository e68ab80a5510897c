// Listing the changes between two snapshots, as a user sees it.

import mvmap { Change, Snapshot, VersionedMap, natural_order }
import ./helpers {
  Letters, Ticket, by_number, ignoring_case, listed, new_map, next_row, scanned_now,
}

fn four_keys() -> Letters {
  var map = new_map()
  map.apply([:put("a", 1), :put("b", 2), :put("c", 3), :put("d", 4)])
  map
}

// Overwrites one of the four keys, deletes another and adds a fifth, between two snapshots.
fn make_three_changes(edit map: Letters) -> (Snapshot, Snapshot) {
  earlier = map.snapshot()
  map.apply([:put("b", 20), :delete("c"), :put("e", 5)])
  (earlier, map.snapshot())
}

test "a listing says how to make the changes, or from the newer snapshot how to undo them" {
  var map = four_keys()
  (s, t) = make_three_changes(edit map)
  expect listed(map.changes(s, t), map) == "(b, 2, 20) (c, 3, none) (e, none, 5)"
  expect listed(map.changes(t, s), map) == "(b, 20, 2) (c, none, 3) (e, 5, none)"
}

test "a reversed listing undoes the changes, if each row is applied as it's yielded" (seed: Int) {
  var map = Letters.new(natural_order, seed)
  map.apply([:put("a", 1), :put("b", 2), :put("c", 3)])
  s = map.snapshot()
  map.apply([:delete("a"), :put("d", 4)])
  _ = map.edit_value("c", value => value *= 10)
  t = map.snapshot()

  var cursor = map.changes(t, s)
  while cursor.next(map) is some(row) {
    map.apply([if row.after is some(value) { :put(row.key, value) } else { :delete(row.key) }])
  }

  expect map.version == 6 and scanned_now(map) == "a=1 b=2 c=3"
  u = map.snapshot()
  expect listed(map.changes(s, u), map) == "(a, 1, 1) (c, 3, 3)"
}

test "a listing keeps to its bounds" {
  var map = four_keys()
  (s, t) = make_three_changes(edit map)
  expect listed(map.changes(s, t, :exclusive("b"), :inclusive("e")), map)
    == "(c, 3, none) (e, none, 5)"
  expect listed(map.changes(s, t, :inclusive("d"), :exclusive("e")), map) == ""
  expect listed(map.changes(s, t, :inclusive("e"), :inclusive("b")), map) == ""
}

test "there are no changes within one version, or across an empty batch" {
  var map = four_keys()
  (s, t) = make_three_changes(edit map)
  twin = map.snapshot()
  map.apply([])
  u = map.snapshot()
  (first, second) = each((s, s), (t, twin), (t, u))
  expect listed(map.changes(first, second), map) == ""
}

type Between = not_taken | kept | released | pruned

test "putting an equal value is a change, and what happened in between doesn't show" {
  var map = four_keys(), others = List<Snapshot>()
  s = map.snapshot()
  between = each(Between.all)
  batches: List<List<Change<Text, Int>>> = [
    [:put("a", 1)],
    [:delete("b")],
    [:put("b", 2)],
    [:put("x", 9)],
    [:delete("x")],
    [:delete("z")],
    [:put("c", 30), :put("c", 31)],
  ]

  for batch in batches {
    map.apply(batch)
    if between != :not_taken { others.push(map.snapshot()) }
  }

  t = map.snapshot()
  if between is :released | :pruned {
    for other in others { map.release(other) }
  }

  if between == :pruned { map.prune() }
  expect listed(map.changes(s, t), map) == "(a, 1, 1) (b, 2, 2) (c, 3, 31)"
}

test "a key is spelled as in the second snapshot, or as in the first if the second lacks it" {
  var map = Letters.new(ignoring_case, seed: 1)
  map.apply([:put("Ash", 1), :put("Elm", 2)])
  s = map.snapshot()
  map.apply([:put("ASH", 5), :delete("ELM")])
  t = map.snapshot()
  expect listed(map.changes(s, t), map) == "(ASH, 1, 5) (Elm, 2, none)"
  expect listed(map.changes(t, s), map) == "(Ash, 5, 1) (Elm, none, 2)"
}

test "a cursor and its copy each go on, whatever is written or pruned" {
  var map = four_keys()
  (s, t) = make_three_changes(edit map)
  var cursor = map.changes(s, t)
  expect next_row(edit cursor, map) == "(b, 2, 20)"

  var cursors = [cursor, cursor]
  map.apply([:delete("a"), :delete("b"), :delete("d"), :delete("e"), :put("bb", 8), :put("c", 7)])
  map.prune()
  for edit going in cursors {
    expect next_row(edit going, map) == "(c, 3, none)"
    expect next_row(edit going, map) == "(e, none, 5)"
    expect next_row(edit going, map) is none
    expect next_row(edit going, map) is none
  }
}

test "a listing is refused once either snapshot is released, however far it has got" {
  var map = four_keys()
  (s, t) = make_three_changes(edit map)
  (first, second) = each((s, t), (t, s), (s, s))
  var cursor = map.changes(first, second)
  for _ in 0..each(0..=4) { _ = cursor.next(map) }

  map.release(s)
  expect cursor.next(map) fails :released
  expect map.changes(first, second) fails :released
  expect map.get_at(t, "b") == 20

  // The cursor pins nothing.
  expect map.prune() == 0 and map.stored_count() == map.size
}

test "another map's snapshot is refused, and the first snapshot's refusal comes first" {
  var map = four_keys(), other = Letters.new(natural_order, seed: 2)
  (s, t) = make_three_changes(edit map)
  f = other.snapshot()
  var cursor = map.changes(s, t)
  expect cursor.next(other) fails :other_map

  map.release(s)
  expect map.changes(t, f) fails :other_map
  expect map.changes(f, s) fails :other_map
  expect map.changes(s, f) fails :released
}

test "listed keys and values needn't be copyable or comparable" {
  var map = VersionedMap<Ticket, Ticket>.new(by_number, seed: 1)
  map.apply([:put(Ticket { number: 1 }, Ticket { number: 10 })])
  s = map.snapshot()
  map.apply([:put(Ticket { number: 1 }, Ticket { number: 11 })])
  t = map.snapshot()

  var cursor = map.changes(s, t, :inclusive(Ticket { number: 1 }))
  row = try cursor.next(map)
  expect row.key.number == 1 and row.before?.number == 10 and row.after?.number == 11
}

test "a value that's none is told apart from a key that isn't there" (seed: Int) {
  var map = VersionedMap<Text, Int?>.new(natural_order, seed)
  s = map.snapshot()
  map.apply([:put("a", none)])
  t = map.snapshot()
  expect map.size == 1 and map.get("a") is some(none) and map.get("b") is none

  var cursor = map.changes(s, t)
  row = try cursor.next(map)
  expect row.key == "a" and row.before is none and row.after is some(none)
  expect cursor.next(map) is none
}
