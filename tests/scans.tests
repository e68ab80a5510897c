// Scanning a snapshot with a cursor.

import mvmap { VersionedMap, natural_order }
import ./helpers { new_map, scanned }

test "a scan keeps to its bounds" {
  var map = new_map()
  map.apply([:put("d", 3), :put("b", 1), :put("c", 2)])
  snapshot = map.snapshot()
  expect scanned(map.scan(snapshot), map) == "b=1 c=2 d=3"
  expect scanned(map.scan(snapshot, :inclusive("b"), :exclusive("d")), map) == "b=1 c=2"
  expect scanned(map.scan(snapshot, :exclusive("b"), :inclusive("d")), map) == "c=2 d=3"
  expect scanned(map.scan(snapshot, high: :inclusive("a")), map) == ""
  expect scanned(map.scan(snapshot, :inclusive("c"), :inclusive("c")), map) == "c=2"
  expect scanned(map.scan(snapshot, :inclusive("d"), :inclusive("b")), map) == ""
}

fn by_extremes(a: Text, b: Text) -> Int {
  if a < b { Int.min_value() } else if a > b { Int.max_value() } else { 0 }
}

test "only the sign of a comparison matters, even at the ends of Int" (seed: Int) {
  var map = VersionedMap<Text, Int>.new(by_extremes, seed)
  map.apply([:put("c", 3), :put("a", 1), :put("b", 2)])
  expect map.get("b") == 2
  snapshot = map.snapshot()
  expect scanned(map.scan(snapshot, :exclusive("a"), :inclusive("c")), map) == "b=2 c=3"
}

test "a cursor doesn't see what's written behind it, under it or ahead of it" {
  var map = new_map()
  map.apply([:put("b", 1), :put("d", 2), :put("f", 3)])
  snapshot = map.snapshot()
  var cursor = map.scan(snapshot)
  expect cursor.next(map)?.key == "b"

  map.apply([:put("a", 9), :delete("b"), :put("c", 9), :put("d", 9), :delete("f"), :put("g", 9)])
  map.apply([:put("b", 9)])
  expect scanned(cursor, map) == "d=2 f=3"

  // That ran a copy of the cursor, so this one hasn't moved.
  expect cursor.next(map)?.key == "d"
}

test "a cursor is refused once its snapshot is released, however far it has got" {
  var map = new_map()
  map.apply([:put("ant", 1)])
  snapshot = map.snapshot()
  var cursor = map.scan(snapshot)
  for _ in 0..each(0..4) { _ = cursor.next(map) }

  other = VersionedMap<Text, Int>.new(natural_order, seed: 2)
  expect cursor.next(other) fails :other_map

  map.release(snapshot)
  expect cursor.next(map) fails :released
  expect map.scan(snapshot) fails :released
}

test "a cursor goes on after its neighbors have been pruned and their nodes reused" {
  var map = new_map()
  map.apply([:put("a", 1), :put("b", 2), :put("c", 3), :put("d", 4)])
  older = map.snapshot()
  map.apply([:delete("a"), :delete("c")])
  snapshot = map.snapshot()
  var cursor = map.scan(snapshot)
  expect cursor.next(map)?.key == "b"

  map.release(older)
  map.apply([:delete("b")])
  map.prune()
  map.apply([:put("x", 9), :put("y", 9), :put("z", 9)])
  expect scanned(cursor, map) == "d=4"
}
