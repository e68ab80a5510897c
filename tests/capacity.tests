// A map that's running out of room, or out of versions.

import mvmap { Full, at_version, natural_order, with_capacity }
import ./helpers { Letters, new_map, scanned }

test "a batch that just fits is made, and one with another put is refused whole" {
  var map = with_capacity(new_map(), 3)
  map.apply([:put("ant", 1)])
  expect map.apply([:delete("ant"), :put("bee", 2), :put("cat", 3), :put("dog", 4)]) fails Full {}
  expect map.version == 1 and map.size == 1 and map.get("ant") == 1 and map.get("bee") is none

  expect map.apply([:put("bee", 2), :put("cat", 3)]) == 2
  expect map.apply([:put("dog", 4)]) fails Full {}
  snapshot = map.snapshot()
  expect scanned(map.scan(snapshot), map) == "ant=1 bee=2 cat=3"
}

test "each put in a batch needs room, even if they all have one key" (seed: Int) {
  var map = with_capacity(Letters.new(natural_order, seed), 3)
  map.apply([:put("a", 1)])
  expect map.apply([:put("b", 2), :put("b", 3), :put("b", 4)]) fails Full {}
  expect map.version == 1
  expect map.apply([:put("b", 2), :put("b", 3)]) == 2
  expect map.get("b") == 3 and map.stored_count() == 2
}

test "a full map still takes deletes, which make room" {
  var map = with_capacity(new_map(), 2)
  map.apply([:put("ant", 1), :put("bee", 2)])
  expect map.apply([:put("ant", 3)]) fails Full {}
  map.apply([:delete("bee")])
  map.apply([:put("ant", 3)])
  expect map.get("ant") == 3
}

test "old values take up room until they're pruned, and a refused batch prunes none" {
  var map = with_capacity(new_map(), 2)
  map.apply([:put("ant", 1)])
  snapshot = map.snapshot()
  map.apply([:put("ant", 2)])
  expect map.apply([:put("bee", 3)]) fails Full {}
  expect map.get_at(snapshot, "ant") == 1

  map.release(snapshot)
  expect map.apply([:put("bee", 3)]) fails Full {}
  expect map.prune(0) == 1
  map.prune()
  expect map.apply([:put("bee", 3)]) == 3
}

test "a full map refuses an edit only if a snapshot sees the value, and then changes nothing" {
  var map = with_capacity(new_map(), 2), calls = 0
  map.apply([:put("ant", 1)])
  snapshot = map.snapshot()
  map.apply([:put("bee", 2)])

  expect map.edit_value("ant", _ => calls += 1) fails Full {}
  expect map.edit_value("cat", _ => calls += 1) is none
  expect calls == 0 and map.version == 2 and map.get("ant") == 1

  expect map.edit_value("bee", value => value += 10) == 3
  expect map.get_at(snapshot, "ant") == 1
  map.release(snapshot)
  expect map.edit_value("ant", value => value += 10) == 4
  expect map.get("ant") == 11 and map.get("bee") == 12 and map.stored_count() == 2
}

test "a full map says the same of an edit and of a batch" {
  var map = with_capacity(new_map(), 2), said = List<Text>()
  map.apply([:put("a", 1)])
  _ = map.snapshot()
  map.apply([:put("b", 2)])

  _ = map.edit_value("a", value => value += 1) catch e { said.push("{e}") }
  _ = map.apply([:put("c", 3)]) catch e { said.push("{e}") }
  expect said == ["the map has no room for this write", "the map has no room for this write"]
}

test "an edit's copy can take the last room" {
  var map = with_capacity(new_map(), 2)
  map.apply([:put("ant", 1)])
  snapshot = map.snapshot()
  for version in 2..=3 { expect map.edit_value("ant", value => value += 1) == version }
  expect map.get("ant") == 3 and map.get_at(snapshot, "ant") == 1
}

test "a refused edit prunes nothing" {
  var map = with_capacity(new_map(), 2)
  map.apply([:put("ant", 1)])
  released = map.snapshot()
  map.apply([:put("ant", 2)])
  map.release(released)
  _ = map.snapshot()

  expect map.edit_value("ant", value => value += 1) fails Full {}
  expect map.prune(0) == 1
  map.prune()
  expect map.edit_value("ant", value => value += 1) == 3
}

test "the last version is read like any other" {
  var map = at_version(new_map(), Int.max_value() - 3)
  map.apply([:put("ant", 1), :put("bee", 2)])
  earlier = map.snapshot()
  expect map.apply([:put("ant", 3)]) == Int.max_value() - 1
  last = map.snapshot()
  expect scanned(map.scan(earlier), map) == "ant=1 bee=2"
  expect scanned(map.scan(last), map) == "ant=3 bee=2"
}
